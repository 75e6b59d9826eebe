// Changes to a ranked list of ids. The page sends one of these and not the whole list, so that a
// screen that's out of date can't undo what was done on another. It also applies the change itself,
// to show it before the server has answered.

// A move puts an id just before another, or last.
pub type Change = add(id: Text) | remove(id: Text) | move(id: Text, before: Text?)

// Returns none for a move that names an id which isn't on the list.
pub fn changed(ids: [Text], change: Change) -> List<Text>? {
  claim match change {
    :add(id) => result == if ids.has(id) { ids } else { ids + [id] }
    :remove(id) => result is some(list) and not list.has(id)
    :move(id, before) => match result {
      some(list) => ids.has(id) and list.find(id) is some(at) and list.get(at + 1) == before
      none => not ids.has(id) or (before is some(next) and (next == id or not ids.has(next)))
    }
  }

  // The rest of the list stays, in its order.
  claim if result is some(list) { untouched(list, change) == untouched(ids, change) }

  match change {
    :add(id) => if ids.has(id) { ids } else { ids + [id] }
    :remove(id) => ids.filter(other => other != id)
    :move(id, before) => moved(ids, id, before)
  }
}

spec fn untouched(ids: [Text], change: Change) -> [Text] {
  match change {
    :add(id) | :remove(id) | :move(id, _) => ids.filter(other => other != id)
  }
}

fn moved(ids: [Text], id: Str, before: Text?) -> List<Text>? {
  if not ids.has(id) { return none }
  var others = ids.filter(other => other != id)
  at = if before is some(next) { try others.find(next) } else { others.size }
  others.insert(at, id)
  others
}
