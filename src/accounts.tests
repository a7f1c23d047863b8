import json
import random
import server/saved_state
import server/scenarios { anonymous, as_user, start, TestClient }
import ./main
import ./scenes { member, with_server }

with scenarios

test "someone who joins sees nothing until the admin gives them a role" {
  with_server(() => {
    joined = anonymous().post("/join", "name=bea&password=bea+password", :form)
    (bea, admin) = (as_user("bea").with_login(joined), scenes.log_in("root"))
    role_path = "/members/{joined.text_at("id")}/role"
    expect anonymous().get("/models").status() == 401
    expect bea.get("/models").status() == 403
    expect bea.put(role_path, `{"role":"buyer"}`).status() == 403
    expect member("lee", :lead).put(role_path, `{"role":"buyer"}`).status() == 403

    expect admin.put(role_path, `{"role":"buyer"}`).status() == 204
    expect admin.get("/members").text_at("members.1.role") == "buyer"
    expect bea.get("/models").status() == 200

    expect admin.put(role_path, `{"role":"visitor"}`).status() == 204
    expect bea.get("/models").status() == 403
  })
}

test "a new password ends the old sessions" {
  with_server(() => {
    (bea, stolen) = (member("bea", :buyer), scenes.log_in("bea"))
    body = `{"old_password":"bea password","new_password":"a better password"}`
    expect as_user("bea").with_login(bea.post("/password", body)).get("/models").status() == 200
    expect stolen.get("/models").status() == 401
  })
}

fn id_of(name: Str) -> Text {
  anonymous().post("/login", "name={name}&password={name}+password", :form).text_at("id")
}

fn give_role(admin: TestClient, id: Str, role: Role) -> Int {
  admin.put("/members/{id}/role", json.encode(NewRole { role })).status()
}

fn roles_shown(admin: TestClient) -> List<Text> {
  json.parse(admin.get("/members").body)
    .at("members")
    .items()
    .map(one => "{one.at("name").text()} {one.at("role").text()}")
}

fn restart_with_admin(name: Str) {
  start(["ADMIN_NAME={name}", "ADMIN_PASSWORD={name} password"])
}

test "the admin whom ADMIN_NAME added can end an appointed admin's access" {
  with_server(() => {
    (root, second, _) = (scenes.log_in("root"), member("second", :admin), member("third", :admin))
    for name in ["root", "third", "second"] {
      expect give_role(second, id_of(name), :visitor) == 403
    }

    expect give_role(root, id_of("root"), :visitor) == 403
    expect roles_shown(second) == ["root admin", "second admin", "third admin"]

    expect give_role(root, id_of("second"), :visitor) == 204
    expect second.get("/models").status() == 403
  })
}

test "a new ADMIN_NAME can end an earlier one's access, and naming them again doesn't restore it" {
  with_server(() => {
    restart_with_admin("boss")
    (root, boss) = (scenes.log_in("root"), scenes.log_in("boss"))
    expect give_role(root, id_of("boss"), :visitor) == 403
    expect give_role(boss, id_of("root"), :visitor) == 204

    restart_with_admin("root")
    expect roles_shown(boss) == ["root visitor", "boss admin"]
    expect root.get("/models").status() == 403
  })
}

// `added` counts the starts before the one whose ADMIN_NAME added them. It's none for anyone else,
// and once they've stopped being an admin.
data Person { name: Text, id: Text, client: TestClient, role: Role, added: Int? }

fn signed_in(name: Str, role: Role, added: Int?) -> Person {
  Person { name, id: id_of(name), client: scenes.log_in(name), role, added }
}

fn Person.may_change(self, other: Person) -> Bool {
  if @role is not :admin { return false }
  if other.role is not :admin { return true }
  @added is some(own) and own > (other.added else -1)
}

test "only a later ADMIN_NAME changes an admin's role, and a new one can shut out everyone" (
  seed: u64,
) {
  set_time_limit(120s)
  with_server(() => {
    var rng = random.new(seed), people: List<Person> = [signed_in("root", :admin, 0)]
    for name in ["ann", "bo"] {
      _ = member(name, :admin)
      people.push(signed_in(name, :admin, none))
    }

    for step in 1..=60 {
      if rng.below(8) == 0 {
        name = ["root", "ann", "boss", "chief", "owner"][rng.below(5)]
        restart_with_admin(name)
        if not people.any(one => one.name == name) { people.push(signed_in(name, :admin, step)) }
      } else {
        (by, at) = (copy people[rng.below(people.size)], rng.below(people.size))
        role = if rng.below(3) > 0 { Role.admin } else { Role.all[rng.below(Role.all.size)] }
        is_allowed = by.may_change(people[at])
        expect give_role(by.client, people[at].id, role) == if is_allowed { 204 } else { 403 }
        if is_allowed { people[at].role = role }
        if people[at].role is not :admin { people[at].added = none }
      }
    }

    restart_with_admin("last")
    last = scenes.log_in("last")
    expect roles_shown(last) == people.map(one => "{one.name} {one.role.name}") + ["last admin"]
    for one in people {
      expect give_role(last, one.id, :visitor) == 204
      expect one.client.get("/models").status() == 403
    }
  })
}

// Starts on data in which root has an appointed admin's rank, as earlier releases gave them.
fn main_after_upgrade() -> u8 {
  with saved_state.Store = database.open() {
    members.add_admin_from_env("OLD_ADMIN", "OLD_PASSWORD", database, Role.admin.rank)
  }

  main.main()
}

test "an admin whom an earlier release added counts as appointed" {
  settings: [Str] = ["OLD_ADMIN=root", "OLD_PASSWORD=root password"]
  scenarios.run(() => main_after_upgrade() catch _ { 1 }, settings: settings, () => {
    _ = member("second", :admin)
    restart_with_admin("root")
    expect give_role(scenes.log_in("root"), id_of("second"), :visitor) == 403

    restart_with_admin("boss")
    for name in ["root", "second"] {
      expect give_role(scenes.log_in("boss"), id_of(name), :visitor) == 204
    }
  })
}
