// Reads the replies to a fix and a drain, and writes parts of them to compare with.
import server/scenarios { Reply }
import /src/ranges { Id }

// Each new file's host, kind and text.
pub fn files_in(fix: Reply) -> List<Text> {
  List.filled_by(fix.int_at("files.size"), at => {
    ["host", "file", "text"].map(field => fix.text_at("files.{at}.{field}")).join(" ")
  })
}

// Each blocked user, with the kind of file, the hosts that they're running on and the reason.
pub fn blocked_in(fix: Reply) -> List<Text> {
  List.filled_by(fix.int_at("blocked.size"), at => {
    entry = "blocked.{at}"
    who = "{fix.text_at("{entry}.user")} {fix.text_at("{entry}.file")}"
    "{who} {fix.json_at("{entry}.running_on")} {fix.text_at("{entry}.reason")}"
  })
}

pub fn size_of(fix: Reply) -> Text {
  changes = List.filled_by(fix.int_at("files.size"), at => fix.int_at("files.{at}.changes.size"))
  "{changes.size} {changes.sum()} {fix.int_at("left_out.size")}"
}

// The entry in `blocked` for an idle user whose subuid file is in doubt.
pub fn held_back(user: Str, host: Str, line: Int, id: Id) -> Text {
  reason = "needs a change on {host}, where line {line} is malformed and a container owns id {id} "
    + "outside every range, so mend the file by hand"
  "\{\"user\":\"{user}\",\"file\":\"subuid\",\"running_on\":[],\"reason\":\"{reason}\"\}"
}

pub fn subuid_on(hosts: [Str]) -> Text {
  "[" + hosts.map(host => "\{\"host\":\"{host}\",\"file\":\"subuid\"\}").join(",") + "]"
}

// Each stop's host, user, file and id.
pub fn stops_in(plan: Reply) -> List<Text> {
  List.filled_by(plan.int_at("stop.size"), at => {
    ["host", "user", "file", "id"].map(field => plan.text_at("stop.{at}.{field}")).join(" ")
  })
}

// The files, changes and left-out files now, and then after.
pub fn totals_in(plan: Reply) -> Text {
  ["now", "after"]
    .map(when => {
      ["files", "changes", "left_out"].map(it => plan.text_at("totals.{when}.{it}")).join(" ")
    })
    .join(" then ")
}

// Each file in `after`, with the range that each of its changes gives.
pub fn changes_in(plan: Reply) -> List<Text> {
  List.filled_by(plan.int_at("after.files.size"), at => {
    file = "after.files.{at}"
    lines = List.filled_by(plan.int_at("{file}.changes.size"), change => {
      ["user", "to.start", "to.count"]
        .map(it => plan.text_at("{file}.changes.{change}.{it}"))
        .join(":")
    })

    "{plan.text_at("{file}.host")} {plan.text_at("{file}.file")} {lines.join(" ")}"
  })
}
