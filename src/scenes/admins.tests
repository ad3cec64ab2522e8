// Administrators: their sessions, their passwords, and who may add or remove whom.
import json
import random
import tasks
import server/members
import server/saved_state
import server/scenarios { TestClient, anonymous, as_user, day, move_clock, start, wait }
import /src/accounts
import /src/main
import /src/state { database }
import ./lines { ann_line }
import ./steps { admin_json, enroll, log_in, report, try_login, with_server }

test "logging out ends just that session, and it stays ended after a restart" with scenarios {
  with_server(() => {
    (ended, other) = (log_in("boss"), log_in("boss"))
    agent = enroll(ended, "x")
    expect ended.post("/logout", "").status() == 204
    for is_restarted in [false, true] {
      if is_restarted { start([]) }
      expect ended.get("/hosts").status() == 401 and other.get("/hosts").status() == 200
      report(agent, ann_line)
    }
  })
}

test "an old session needs the password to make a key" with scenarios {
  with_server(() => {
    boss = log_in("boss")
    wait(day)
    expect boss.post("/hosts", `{"name":"node1"}`).status() == 403
    expect boss.post("/hosts", `{"name":"node1","password":"boss password"}`).status() == 201
  })
}

test "an old session needs its own password to add an administrator" with scenarios {
  with_server(() => {
    boss = log_in("boss")
    expect boss.post("/admins", admin_json("eve")).status() == 201

    wait(11m)
    as_for_a_key = boss.post("/hosts", `{"name":"node1"}`)
    for body in [admin_json("fay"), admin_json("fay", "fay password"), admin_json("boss")] {
      refused = boss.post("/admins", body)
      expect refused.status() == 403 and refused.contains("bad_password")
      expect refused.body == as_for_a_key.body
    }

    expect not boss.get("/admins").contains("fay")
    expect boss.post("/admins", admin_json("fay", "boss password")).status() == 201
    expect log_in("fay").get("/hosts").status() == 200
  })
}

test "each way to lasting access needs the password from ten minutes after logging in"
    with scenarios {
  (path, body, field) = each(
    ("/hosts", `{"name":"node2"}`, "password"),
    ("/hosts/node1/key", "\{\}", "password"),
    ("/admins", `{"name":"fay","password":"fay password"}`, "own_password"),
  )
  age = each(599s, 10m, day)
  sent: Str? = each(none, "", "fay password", "boss password")
  with_server(() => {
    boss = log_in("boss")
    _ = enroll(boss, "node1")
    wait(age)
    _ = log_in("boss")  // This doesn't renew the older session.

    var request = json.parse(body).root().tree()
    if sent is some(password) { _ = request.put(field, :text(password)) }
    reply = boss.post(path, json.encode(request))
    if age < 10m or sent == "boss password" {
      expect reply.status() == 201
    } else {
      expect reply.status() == 403 and reply.contains("bad_password")
    }
  })
}

test "the first administrator adds and removes the others" with scenarios {
  with_server(() => {
    boss = log_in("boss")
    id = boss.post("/admins", `{"name":"ida","password":"a first password"}`).text_at("id")
    first = as_user("ida")
      .with_login(anonymous().post("/login", `{"name":"ida","password":"a first password"}`))
    expect first.post("/password", `{"password":"a first password","new_password":"ida password"}`)
        .status()
      == 200
    expect first.get("/hosts").status() == 401

    ida = log_in("ida")
    agent = enroll(ida, "node1")
    expect ida.post("/admins", `{"name":"jo","password":"a first password"}`).status() == 403
    expect ida.delete("/admins/{id}").status() == 403
    expect boss.get("/admins").int_at("admins.size") == 2

    expect boss.delete("/admins/{id}").status() == 204
    expect ida.get("/hosts").status() == 401
    report(agent, "ann:1:1")  // The key is the host's, so it outlasts whoever made it.
  })
}

fn restart_as(name: Str) {
  start(["ADMIN_NAME={name}", "ADMIN_PASSWORD={name} password"])
}

// The path by which this administrator is removed.
fn path_of(name: Str) -> Text { "/admins/{try_login(name).text_at("id")}" }

test "an administrator from new settings locks out the last one, and so can the next"
    with scenarios {
  with_server(() => {
    agent = enroll(log_in("boss"), "x")
    for (former, next) in [("boss", "chief"), ("chief", "head")] {
      (session, path) = (log_in(former), path_of(former))
      restart_as(next)
      expect session.delete(path_of(next)).status() == 403
      expect log_in(next).delete(path).status() == 204
      expect session.get("/hosts").status() == 401 and try_login(former).status() == 401

      restart_as(each(former, former.upper_ascii()))
      expect session.get("/hosts").status() == 401 and try_login(former).status() == 401
      expect log_in(next).get("/admins").int_at("admins.size") == 1
      report(agent, ann_line)
    }
  })
}

data Joined { name: Text, path: Text, session: TestClient, is_from_settings: Bool }

fn joined(name: Str, is_from_settings: Bool) -> Joined {
  Joined { name, path: path_of(name), session: log_in(name), is_from_settings }
}

test "whoever the settings add can remove all but those whom they add later" (seed: u64)
    with scenarios {
  var rng = random.new(seed)
  with_server(() => {
    var all: List<Joined> = [joined("boss", true)], removed = Set<Int>()
    for step in 0..3 {
      name = "{["a", "z"][rng.below(2)]}{step}"
      if rng.below(3) == 0 {
        expect all[0].session.post("/admins", admin_json(name, "boss password")).status() == 201
        all.push(joined(name, false))
      } else {
        move_clock((rng.below(3) - 1) * 1h)
        restart_as(name)
        all.push(joined(name, true))
      }
    }

    for _ in 0..8 {
      (by, of) = (rng.below(all.size), rng.below(all.size))
      if rng.below(4) == 0 and all[of].is_from_settings { restart_as(all[of].name) }
      status = all[by].session.delete(all[of].path).status()
      if removed.has(by) {
        expect status == 401 and try_login(all[by].name).status() == 401
      } else if not all[by].is_from_settings {
        expect status == 403
      } else if removed.has(of) {
        expect status == 404
      } else {
        expect status == if of < by or not all[of].is_from_settings { 204 } else { 403 }
        if status == 204 { removed.add(of) }
      }
    }
  })
}

test "an administrator who's being removed can't strike back, or leave a way in that's unlisted"
    with scenarios {
  with_server(() => {
    boss = joined("boss", true)
    restart_as("chief")
    chief = joined("chief", true)
    (removal, revenge, (added, enrolled)) = simulate(
      only: [],
      () => tasks.all(
        () => chief.session.delete(boss.path),
        () => boss.session.delete(chief.path),
        () => tasks.all(
          () => boss.session.post("/admins", admin_json("eve")),
          () => boss.session.post("/hosts", `{"name":"x"}`),
        ),
      ),
    )
    expect removal.status() == 204 and revenge.status() is 401 | 403
    expect chief.session.get("/admins").contains("eve") == (added.status() == 201)
    expect (chief.session.get("/hosts").int_at("hosts.size") == 1) == (enrolled.status() == 201)
    expect boss.session.post("/hosts", `{"name":"y"}`).status() == 401
  })
}

// Adds OLD_NAME as older builds added every administrator from the settings, and then runs `main`.
fn main_with_one_role() -> u8 {
  {
    with saved_state.Store = database.open() {
      members.add_admin_from_env("OLD_NAME", "OLD_PASSWORD", database, accounts.staff_role)
      database.close()
    }
  } catch _ {
    return 1
  }

  main.main()
}

test "of two administrators whom an older build added, the later removes the earlier"
    with scenarios {
  settings: [Str] = ["OLD_NAME=boss", "OLD_PASSWORD=boss password"]
  scenarios.run(main_with_one_role, settings: settings, () => {
    for name in ["chief", "aide"] { start(["OLD_NAME={name}", "OLD_PASSWORD={name} password"]) }
    restart_as("aide")
    [boss, chief, aide] =
      ["boss", "chief", "aide"].map(name => joined(name, true)) else panic("there are three")
    for (by, of) in [(boss, chief), (chief, chief), (chief, aide)] {
      expect by.session.delete(of.path).status() == 403
    }

    expect chief.session.delete(boss.path).status() == 204
    expect chief.session.delete(boss.path).status() == 404 and try_login("boss").status() == 401

    restart_as("head")
    expect aide.session.delete(path_of("head")).status() == 403
    expect log_in("head").delete(aide.path).status() == 204
  })
}

test "a new password in the settings does nothing by itself" with scenarios {
  with_server(() => {
    start(["ADMIN_NAME=boss", "ADMIN_PASSWORD=another password"])
    expect anonymous().post("/login", "name=boss&password=another+password", :form).status() == 401
    expect try_login("boss").status() == 200
  })
}
