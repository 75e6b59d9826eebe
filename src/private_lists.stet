// Saving and opening a student's list or a supervisor's ranking, each of which is a private row.
import server/private_rows { Private }
import ./state { InRound, Lists, Preferences }

// An empty list has no row, so a coordinator can tell who has made one without looking inside.
pub fn save_list(edit lists: Lists, key: InRound, ids: List<Text>) {
  if ids.is_empty() {
    lists.remove(key)
  } else {
    lists.put(key, Private(key.1, Preferences { ids }))
  }
}

// This opens anyone's list, so only the functions that main.stet names can call it. To show people
// their own, use access.stet.
pub fn read_list(lists: Lists, key: InRound) -> List<Text> {
  claim result == saved_list(lists, key)

  stored = lists.get(key) else return []
  stored.read(private_rows.read_as(key.1))?.ids else panic("a list is saved under its owner's id")
}

// What the proofs mean by someone's list. It checks `read_list`, so don't merge the two.
pub spec fn saved_list(lists: Lists, key: InRound) -> List<Text> {
  stored = lists.row(key) else return []
  stored.read(private_rows.read_as(key.1))?.ids else []
}
