// Recording which volume holds each user's home.
import server/scenarios
import ./steps { enroll, log_in, report, set_home, with_server }

test "a home is recorded, moved and forgotten" with scenarios {
  with_server(() => {
    boss = log_in("boss")
    set_home(boss, "ann", "nfs1")
    set_home(boss, "ann", "filer:/home")
    expect boss.get("/homes").json_at("homes") == `[{"user":"ann","volume":"filer:/home"}]`
    expect boss.put("/homes/a:b", `{"volume":"v"}`).status() == 404
    expect boss.put("/homes/bo", `{"volume":""}`).status() == 400
    expect boss.delete("/homes/ann").status() == 204
    expect boss.delete("/homes/ann").status() == 404
    expect boss.get("/homes").int_at("homes.size") == 0
  })
}

test "a user whose name has a slash can have a shared home" with scenarios {
  with_server(() => {
    boss = log_in("boss")
    report(enroll(boss, "a"), "corp/ann:100000:10\n", ["nfs"])
    report(enroll(boss, "b"), "", ["nfs"])
    set_home(boss, "corp%2Fann", "nfs")
    expect boss.get("/fix").text_at("files.0.text") == "corp/ann:100000:10\n"
    expect boss.delete("/homes/corp%2Fann").status() == 204
    expect boss.get("/conflicts").int_at("total") == 0
  })
}
