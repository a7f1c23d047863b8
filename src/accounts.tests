import json
import server/scenarios { anonymous, as_user, start, TestClient }
import ./scenes { member, with_server }

with scenarios

test "someone who joins sees nothing until the admin gives them a role" {
  with_server(() => {
    joined = anonymous().post("/join", "name=bea&password=bea+password", :form)
    (bea, admin) = (as_user("bea").with_login(joined), scenes.log_in("root"))
    role_path = "/members/{joined.text_at("id")}/role"
    expect anonymous().get("/models").status() == 401
    expect bea.get("/models").status() == 403
    expect bea.put(role_path, `{"role":"buyer"}`).status() == 403
    expect member("lee", :lead).put(role_path, `{"role":"buyer"}`).status() == 403

    expect admin.put(role_path, `{"role":"buyer"}`).status() == 204
    expect admin.get("/members").text_at("members.1.role") == "buyer"
    expect bea.get("/models").status() == 200

    expect admin.put(role_path, `{"role":"visitor"}`).status() == 204
    expect bea.get("/models").status() == 403
  })
}

test "a new password ends the old sessions" {
  with_server(() => {
    (bea, stolen) = (member("bea", :buyer), scenes.log_in("bea"))
    body = `{"old_password":"bea password","new_password":"a better password"}`
    expect as_user("bea").with_login(bea.post("/password", body)).get("/models").status() == 200
    expect stolen.get("/models").status() == 401
  })
}

fn id_of(name: Str) -> Text {
  anonymous().post("/login", "name={name}&password={name}+password", :form).text_at("id")
}

fn give_role(admin: TestClient, id: Str, role: Role) -> Int {
  admin.put("/members/{id}/role", json.encode(NewRole { role })).status()
}

fn roles_shown(admin: TestClient) -> List<Text> {
  json.parse(admin.get("/members").body)
    .at("members")
    .items()
    .map(one => "{one.at("name").text()} {one.at("role").text()}")
}

fn restart_with_admin(name: Str) {
  start(["ADMIN_NAME={name}", "ADMIN_PASSWORD={name} password"])
}

test "the admin whom ADMIN_NAME added can end an appointed admin's access" {
  with_server(() => {
    (root, second, _) = (scenes.log_in("root"), member("second", :admin), member("third", :admin))
    for name in ["root", "third", "second"] {
      expect give_role(second, id_of(name), :visitor) == 403
    }

    expect give_role(root, id_of("root"), :visitor) == 403
    expect roles_shown(second) == ["root admin", "second admin", "third admin"]

    expect give_role(root, id_of("second"), :visitor) == 204
    expect second.get("/models").status() == 403
  })
}

test "a new ADMIN_NAME can end an earlier one's access, and naming them again doesn't restore it" {
  with_server(() => {
    restart_with_admin("boss")
    (root, boss) = (scenes.log_in("root"), scenes.log_in("boss"))
    expect give_role(root, id_of("boss"), :visitor) == 403
    expect give_role(boss, id_of("root"), :visitor) == 204

    restart_with_admin("root")
    expect roles_shown(boss) == ["root visitor", "boss admin"]
    expect root.get("/models").status() == 403
  })
}
