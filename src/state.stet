// The stored data, and the rules that it follows.
import server/saved_state { Tx }
import server/store

const host_letters = ascii_set_where(c => c is 'a'..='z' | '0'..='9' | '.' | '-' | '_')

// Lower case only, so that one host can't be enrolled under two spellings.
pub type HostName = Text
  where is_host_name(it),
    "must be 1 to 253 lower-case letters, digits, dots, dashes or underscores, and not start with a dot"

fn is_host_name(name: Str) -> Bool {
  1 <= name.size <= 253 and name.skip(0, host_letters) == name.size and not name.starts_with(".")
}

pub data Enrollment { at: Moment }

pub type State { pub hosts: store.Table<Text, Enrollment> = store.Table() }
pub State is store.Tables

pub const database = saved_state.Database<State>.new()

pub State is saved_state.Stored {
  keeps_members = true

  fn rules(_before: State, _after: State, edit _tx: Tx) {}
}
