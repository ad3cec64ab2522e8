// These scenes go through every route. Those about one subject are in scenes/.
import json
import server/access_test { Customer }
import server/request_search
import server/scenarios { anonymous }
import server/two_worlds
import ./scenes/steps { admin_json, enroll, log_in, report, report_json, set_home, with_server }

test "neither a stranger nor an agent can use an administrator's route" with scenarios {
  with_server(() => {
    boss = log_in("boss")
    agent = enroll(boss, "a")
    set_home(boss, "ann", "nfs")
    for client in [anonymous(), agent] {
      for path in [
        "/hosts", "/hosts/a", "/homes", "/conflicts", "/conflicts.csv", "/fix", "/admins",
      ] {
        expect client.get(path).status() == 401
      }

      expect client.post("/hosts/a/key", "").status() == 401
      expect client.post("/drain", "\{\}").status() == 401
      expect client.put("/homes/ann", `{"volume":"v"}`).status() == 401
      expect client.post("/admins", `{"name":"eve","password":"eve password"}`).status() == 401
      for path in ["/hosts/a", "/homes/ann"] { expect client.delete(path).status() == 401 }
    }

    expect anonymous().put("/report", report_json("")).status() == 401
  })
}

test "neither an agent nor a stranger can tell what another host reported, or where a home is"
    with scenarios {
  set_time_limit(2m)
  is_about_home = each(false, true)
  two_worlds.run(with_server, worlds => {
    boss = log_in("boss")
    (agent, other) = (enroll(boss, "a"), enroll(boss, "b"))
    set_home(boss, "ann", "nfs")
    if is_about_home { report(other, "bo:100005:10\n", ["nfs"]) }
    _ = worlds.secretly(owner: boss, outsiders: [agent, anonymous()], () => {
      if is_about_home {
        boss.put("/homes/bo", `{"volume":"nfs"}`)
      } else {
        other.put("/report", report_json("ann:100005:10\nbo:oops\n", ["nfs"], [100_006]))
      }
    })

    // This conflicts with the secret.
    report(agent, "ann:100000:10\nbo:200000:10\ncy:oops\n", ["nfs"], [100_001])
  })
}

// All administrators share the fleet, so a "customer" here is one of them with a host.
fn set_up_customer(name: Str) -> Customer {
  boss = log_in("boss")
  _ = boss.post("/admins", admin_json(name))
  change = json.object().put("password", "{name} password").put("new_password", "{name} password")
  _ = log_in(name).post("/password", change.finish())
  admin = log_in(name)
  agent = enroll(admin, "{name}-host")
  set_home(admin, name, "nfs")
  report(agent, "{name}:100000:10\n{name}x:100005:10\n{name}:oops\n", ["nfs"], [100_001])
  Customer { people: [boss, admin, agent] }
}

// This finds each route by itself, including any that's added.
test "no route shows the fleet to a stranger, or takes a forged key" with scenarios {
  set_time_limit(5m)
  access_test.run(with_server, set_up_customer, [:shared("/*")])
}

test "no sequence of requests breaks a rule or gets a 500" (seed: request_search.Seed)
    with scenarios {
  request_search.run(with_server, seed, set_up_customer)
}
