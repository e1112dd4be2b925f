// The stored data, and the rules that every change to it has to pass.
import server/saved_state { Tx }
import server/store

const name_bytes = ascii_set_where(c => c is 'a'..='z' | '0'..='9' | '.' | '_' | '-')

// Names are lower case, so that one host or disk can't be declared twice under two spellings.
pub type Name = Text
  where 1 <= it.size <= 253 and it.skip(0, name_bytes) == it.size,
    "must be 1 to 253 of a-z, 0-9, '.', '_' and '-'"

pub type Limit = Int where 0 <= it <= 1_000_000_000

pub data Resource { limit: Limit }

pub type State { pub resources: store.Table<Text, Resource> = store.Table() }

pub State is store.Tables

pub const database = saved_state.Database<State>.new()

pub State is saved_state.Stored {
  fn rules(_before: State, after: State, edit _tx: Tx) { State { resources: _ } = after }
}
