// A private list that its owner puts in order. Students and supervisors each have one.
import icons { Icon }
import extra/sortable { Sortable }
import ../../share/ordering { Change }

// A warning says why an entry can't lead to a place as things stand.
pub data Entry { key id: Text, title: Text, detail: Text, warning: Text? = none }

// The list as it will be once the changes that are on their way have been saved.
pub fn with_pending(saved_ids: [Text], pending: [Change]) -> List<Text> {
  var ids: List<Text> = saved_ids
  for change in pending { ids = ordering.changed(ids, change) else continue }
  ids
}

pub fn ordinal(number: Int) -> Text {
  suffix = match (number % 100, number % 10) {
    (11..=13, _) => "th"
    (_, 1) => "st"
    (_, 2) => "nd"
    (_, 3) => "rd"
    else => "th"
  }

  "{number}{suffix}"
}

expect [1, 2, 3, 4, 11, 13, 21, 112].map(ordinal).join(" ")
  == "1st 2nd 3rd 4th 11th 13th 21st 112th"

// `children` says who can see the list, and what leaving something off it means.
pub view RankedList(
  title: Str,
  entries: List<Entry>,
  may_change: Bool,
  is_saving: Bool,
  empty: Str,
  on.change: Change,
  children: view(),
) {
  <div class="card stack ranking">
    <div class="row">
      <h2>{title}</h2>
      <small class="end muted" role="status">
        if not may_change {
          "Locked"
        } else if is_saving {
          "Saving…"
        } else if not entries.is_empty() {
          "Saved"
        }
      </small>
    </div>
    if entries.is_empty() {
      <p class="empty">{empty}</p>
    } else if may_change {
      <Sortable
        class="ranked"
        items={entries}
        id={entry => entry.id}
        name={entry => entry.title}
        label={title}
        on.move={on.change(:move(value.id, value.before))}
      >
        view row(entry) {
          at = entries.find(entry) else 0
          <EntryText entry={entry} at={at}/>
          <EntryButtons entries={entries} entry={entry} at={at} on.change={on.change(value)}/>
        }
      </Sortable>
    } else {
      <ol class="ranked fixed">
        for at, entry in entries { <li><EntryText entry={entry} at={at}/></li> }
      </ol>
    }
    <p class="privacy"><Icon name={icons.lock}/><span>children()</span></p>
  </div>
}

view EntryText(entry: Entry, at: Int) {
  <span class="rank">"{at + 1}"</span>
  <div class="entry">
    <strong>{entry.title}</strong>
    if entry.warning is some(warning) {
      <small class="warning">{warning}</small>
    } else {
      <small class="muted">{entry.detail}</small>
    }
  </div>
}

view EntryButtons(entries: List<Entry>, entry: Entry, at: Int, on.change: Change) {
  <div class="entry-buttons">
    <button
      class="ghost icon small"
      aria-label="Move {entry.title} up"
      disabled={at == 0}
      on.click={on.change(:move(entry.id, entries.get(at - 1)?.id))}
    >
      <Icon name={icons.chevron_up}/>
    </button>
    <button
      class="ghost icon small"
      aria-label="Move {entry.title} down"
      disabled={at == entries.size - 1}
      on.click={on.change(:move(entry.id, entries.get(at + 2)?.id))}
    >
      <Icon name={icons.chevron_down}/>
    </button>
    <button
      class="ghost icon small"
      aria-label="Remove {entry.title}"
      on.click={on.change(:remove(entry.id))}
    >
      <Icon name={icons.x}/>
    </button>
  </div>
}

// Shows where something is on the list, or else offers to add it.
pub view AddButton(id: Str, title: Str, ids: List<Text>, may_add: Bool, on.add) {
  if ids.find(id) is some(at) {
    <span class="badge primary position">"Your {ordinal(at + 1)}"</span>
  } else if may_add {
    <button class="small" aria-label="Add {title}" on.click={on.add()}>
      <Icon name={icons.plus}/>"Add"
    </button>
  }
}
