import server/scenarios { anonymous, as_user }
import ./scenes { member, with_server }

with scenarios

test "someone who joins sees nothing until the admin gives them a role" {
  with_server(() => {
    joined = anonymous().post("/join", "name=bea&password=bea+password", :form)
    (bea, admin) = (as_user("bea").with_login(joined), scenes.log_in("root"))
    role_path = "/members/{joined.text_at("id")}/role"
    expect anonymous().get("/models").status() == 401
    expect bea.get("/models").status() == 403
    expect bea.put(role_path, `{"role":"buyer"}`).status() == 403
    expect member("lee", :lead).put(role_path, `{"role":"buyer"}`).status() == 403

    expect admin.put(role_path, `{"role":"buyer"}`).status() == 204
    expect admin.get("/members").text_at("members.1.role") == "buyer"
    expect bea.get("/models").status() == 200

    expect admin.put(role_path, `{"role":"visitor"}`).status() == 204
    expect bea.get("/models").status() == 403
  })
}

test "a new password ends the old sessions" {
  with_server(() => {
    (bea, stolen) = (member("bea", :buyer), scenes.log_in("bea"))
    body = `{"old_password":"bea password","new_password":"a better password"}`
    expect as_user("bea").with_login(bea.post("/password", body)).get("/models").status() == 200
    expect stolen.get("/models").status() == 401
  })
}
