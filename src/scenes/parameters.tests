// The routes over the whole fleet refuse a parameter that they don't take.
import random
import server/scenarios { TestClient, anonymous }
import ./lines { bo_line }
import ./replies { files_in }
import ./steps { enroll, report, with_homes }

// Bo's line is on host a, and not on b.
fn with_bo_missing(scene: fn(TestClient)) {
  with_homes(["ann", "bo", "cy"], boss => {
    report(enroll(boss, "a"), bo_line, ["v"])
    report(enroll(boss, "b"), "", ["v"])
    scene(boss)
  })
}

test "a misspelled parameter is refused, and named" with scenarios {
  with_bo_missing(boss => {
    for (refused, field) in [
      (boss.get("/fix?retier=bo"), "retier"),
      (boss.get("/fix?retire[]=bo"), "retire[]"),
      (boss.get("/fix?retire=bo&retier=ann"), "retier"),
      (boss.post("/drain?retire=bo", "\{\}"), "retire"),
      (boss.get("/conflicts?hots=a"), "hots"),
      (boss.get("/conflicts.csv?limit=1"), "limit"),
    ] {
      expect refused.status() == 400 and refused.text_at("field") == field
    }

    expect anonymous().get("/fix?retier=bo").status() == 401
  })
}

test "an empty parameter is no misspelling, and nor is an encoded one" with scenarios {
  with_bo_missing(boss => {
    expect files_in(boss.get("/fix?")) == ["b subuid {bo_line}"]
    for query in ["retire=bo&", "&&retire=bo", "r%65tire=bo"] {
      expect files_in(boss.get("/fix?{query}")) == ["a subuid "]
    }

    expect boss.get("/conflicts?user=bo&host=b&offset=0&limit=5").int_at("total") == 1
  })
}

// A parameter of one of the routes, or one with a slip in it, or any text.
fn draw_name(edit rng: random.Rng, any_text: Str) -> Text {
  name = Text(["retire", "user", "host", "offset", "limit", "keep"][rng.below(6)])
  match rng.below(6) {
    0 => name[..rng.below(name.size)]
    1 => name + ["s", " ", "[]", ".0", ";", "=", "&"][rng.below(7)]
    2 => name.upper_ascii()
    3 => any_text.first_bytes(100)
    else => name
  }
}

test "each route over the whole fleet refuses just the names that it doesn't take" (
  seed: u64,
  any_text: Text,
) with scenarios {
  var rng = random.new(seed)
  routes: List<(Text, Text, List<Text>)> = [
    ("GET", "/fix", ["retire"]),
    ("POST", "/drain", []),
    ("GET", "/conflicts", ["user", "host", "offset", "limit"]),
    ("GET", "/conflicts.csv", ["user", "host"]),
  ]

  with_bo_missing(boss => {
    for (method, path, taken) in routes {
      names = Set.of(List.filled_by(rng.below(3), _ => draw_name(edit rng, any_text))).keys()
      query = names.map(it => "{it.percent_encode()}={if it == "retire" { "bo" } else { "1" }}")
      reply =
        boss.call(method, "{path}?{query.join("&")}", if method == "POST" { "\{\}" } else { "" })
      match names.first_where(name => not taken.has(name)) {
        some("") => expect reply.status() == 400 and not reply.body.contains("field")
        some(wrong) => expect reply.status() == 400 and reply.text_at("field") == wrong
        none => expect reply.status() == 200
      }
    }
  })
}
