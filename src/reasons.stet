// Says why a user is blocked, in words that follow their name.
import ./blocks { Block }
import ./doubt { Doubt }
import ./fleet { Host }
import ./obstacles { Login, Refusal }
import ./placement { max_extra_lines }
import ./ranges { Range }
import ./reports { max_lines }

pub fn reason_for(refusal: Refusal, hosts: [Host]) -> Text {
  block = refusal.block
  match refusal.obstacle {
    :crowded_by(next) => {
      neighbor = "{next.user}, who has to keep {ids_text(next.core)}"
      "{need_of(block)}, but on {hosts[next.host].name} that runs into {neighbor}"
    }
    :reserved_id(id) => {
      why = "which is below FIRST_FREE_ID or is a container's outside any range"
      "{need_of(block)}, but that would take in {id}, {why}"
    }
    :out_of_ids => "{need_of(block)}, but no run of unused ids is that long"
    :file_full(host) => "needs a line on {hosts[host].name}, whose file would then have over {max_lines.with_commas()}"
    :too_many_lines(own) => {
      (count, most) = (own.with_commas(), max_extra_lines.with_commas())
      "needs {count} new lines for extra ranges, but linked hosts get at most {most} in all"
    }
    :in_doubt(host, Doubt { line, id }) => {
      why = "line {line} is malformed and a container owns id {id} outside every range"
      "needs a change on {hosts[host].name}, where {why}, so mend the file by hand"
    }
    :still_owned(id) => "can't be retired while a running container owns id {id} in their range"
    :login_missing(id) => {
      why = "a host that mounts their home doesn't give it to them"
      "has to keep login id {id}, but {why}, so mend the files by hand"
    }
    :login_shared(Login { user, host, id }) => {
      why = "so does {user} on {hosts[host].name}"
      "has to keep login id {id}, but {why}, so mend the file by hand"
    }
    :login_in_the_way(Login { user, host, id }) => {
      why = "which is {user}'s login id on {hosts[host].name}"
      "{need_of(block)}, but there's no room without {id}, {why}"
    }
  }
}

fn need_of(block: Block) -> Text {
  match block.pin {
    some(pin) =>
      "needs at least {pin.min_count} ids, including {ids_text(pin.core)} for running containers"
    none => "needs a new range of {block.usual_count()} ids"
  }
}

fn ids_text(range: Range) -> Text {
  if range.count == 1 { "id {range.start}" } else { "ids {range.start} to {range.end() - 1}" }
}
