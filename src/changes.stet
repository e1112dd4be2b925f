// What a change did to one table, for the store's rules. `before` is the table as that change found
// it. These read only the change's edits, so they cost no more as a table grows.
import server/store { Indexes, Place, SavedKey, Table }

pub fn is_unchanged<K: SavedKey, V: Copy + Owned + Equal, In: Place<V>, By: Indexes<K, V>>(
  before: Table<K, V, In, By>,
  after: Table<K, V, In, By>,
) -> Bool {
  // A test that no row can pass holds for all the changed rows only if there are none.
  after.all_changes(before, (_, _, _) => false)
}

// The keys of the rows that were added, edited or removed.
pub fn changed_keys<K: SavedKey, V: Copy + Owned + Equal, In: Place<V>, By: Indexes<K, V>>(
  before: Table<K, V, In, By>,
  after: Table<K, V, In, By>,
) -> List<K> {
  // The store has no call that lists them, but it visits each one so long as they all pass.
  var keys = List<K>()
  _ = after.all_changes(before, (key, _, _) => {
    keys.push(key)
    true
  })

  keys
}
