// Lemmas for the proof that a shared step loses just the documents where it's dropped.

part of crossundo

// The rule holds of two calls together if it holds of each.
proof fn losses_add_up<Doc: Key + Copy + Owned, Change: Owned>(
  first: History<Doc, Change>,
  second: History<Doc, Change>,
  third: History<Doc, Change>,
) {
  require first.loses_just_dropped(second), second.loses_just_dropped(third)
  require second.next_action == first.next_action
  require every document: Doc { third.stack(document).is_prefix_of(second.stack(document)) }
  claim first.loses_just_dropped(third)

  prove every action, was in first.links {
    if third.links.get(action) is some(now) { is_left_of(now, was) }
  } by {
    if second.links.get(action) is some(between) and third.links.get(action) is some(now) {
      is_still_left_of(now, between, was)
    }
  }
}

proof fn is_still_left_of<Doc: Key + Copy + Owned>(
  now: Link<Doc>,
  between: Link<Doc>,
  was: Link<Doc>,
) {
  require is_left_of(now, between), is_left_of(between, was)
  claim is_left_of(now, was)

  (earlier, later) = (between.lost[was.lost.size..], now.lost[between.lost.size..])
  prove now.lost[was.lost.size..] == earlier + later
  prove every document in earlier { not later.has(document) }
  prove has_no_repeats(earlier + later)
}
