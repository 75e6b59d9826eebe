// Lemmas that compare two sums or two counts.

pub proof fn sum_gets_smaller<T: Exact>(xs: [T], before: fn(T) -> Int, after: fn(T) -> Int) {
  require every x in xs { 0 <= after(x) <= before(x) }
  require any x in xs { after(x) < before(x) }
  claim 0 <= xs.sum(after) < xs.sum(before)
}

// A map has no more entries of some kind than another map that has each of them.
pub proof fn count_of_part(
  inner: Map<Text, Text>,
  outer: Map<Text, Text>,
  counts: fn(Text, Text) -> Bool,
) {
  require every key, value in inner { not counts(key, value) or outer.get(key) == value }
  claim inner.count(counts) <= outer.count(counts)

  part = inner.entry_list().filter(entry => counts(entry.key, entry.value))
  whole = outer.entry_list().filter(entry => counts(entry.key, entry.value))
  pigeonhole(part, entry => entry.key, whole.map(entry => entry.key))
}

// If a map has no more entries of some kind than another with any one value, it has no more in all.
pub proof fn count_by_value(
  fewer: Map<Text, Text>,
  more: Map<Text, Text>,
  counts: fn(Text, Text) -> Bool,
) {
  require every wanted: Text {
    fewer.count((key, value) => value == wanted and counts(key, value))
      <= more.count((key, value) => value == wanted and counts(key, value))
  }

  claim fewer.count(counts) <= more.count(counts)

  xs = fewer.entry_list().filter(entry => counts(entry.key, entry.value))
  ys = more.entry_list().filter(entry => counts(entry.key, entry.value))
  size_by_group(xs, ys, entry => entry.value)
}

proof fn size_by_group<T: Exact>(xs: [T], ys: [T], group: fn(T) -> Text) {
  require every name: Text {
    xs.count(x => group(x) == name) <= ys.count(x => group(x) == name)
  }

  claim xs.size <= ys.size
  decreases xs.size

  if xs.size == 0 { return }
  first = group(xs[0])
  prove xs.size == xs.count(x => group(x) == first) + xs.count(x => group(x) != first)
  prove ys.size == ys.count(x => group(x) == first) + ys.count(x => group(x) != first)
  prove xs.count(x => group(x) == first) <= ys.count(x => group(x) == first)
  size_by_group(xs.filter(x => group(x) != first), ys.filter(x => group(x) != first), group)
}
