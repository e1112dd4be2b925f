// The stored data, and the rules that every change to it has to pass.
import server/saved_state { Tx }
import server/store
import ./day { Hours, Length }
import ./load { Limit, Strains }

const name_bytes = ascii_set_where(c => c is 'a'..='z' | '0'..='9' | '.' | '_' | '-')

// Names are lower case, so that one host or disk can't be declared twice under two spellings.
pub type Name = Text
  where 1 <= it.size <= 253 and it.skip(0, name_bytes) == it.size,
    "must be 1 to 253 of a-z, 0-9, '.', '_' and '-'"

pub data Resource { limit: Limit }

// `minutes` is the administrator's estimate. `strains` is how much of each resource a run takes.
pub data Chore { hours: Hours, minutes: Length, strains: Strains }

pub type State {
  pub resources: store.Table<Text, Resource> = store.Table(),
  pub chores: store.Table<Text, Chore> = store.Table(),
}

pub State is store.Tables

pub const database = saved_state.Database<State>.new()

pub State is saved_state.Stored {
  fn rules(before: State, after: State, edit tx: Tx) {
    State { resources, chores } = after

    strains_exist = chores.all_new_values(
      before.chores,
      chore => chore.strains,
      strains => { strains.all((name, _) => resources.has(name)) },
    )

    none_in_use = resources.all_changes(before.resources, (name, _, resource) => {
      resource is not none or after.chore_that_strains(name) is none
    })

    tx.guard_rule("a chore strains only declared resources", strains_exist and none_in_use)
  }
}

pub fn State.chore_that_strains(self, resource: Str) -> Text? {
  for row in @chores.all() {
    if row.value().strains.has(resource) { return row.key() }
  }

  none
}
