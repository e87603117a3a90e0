// Where each move has to land, for the claims in talkbook.stet. These look at every id in turn, and
// share no code with the walks that they judge.

import ./document { NodeId }
import ./moves { Spot }
import ./rules { is_enabled, is_target, past_all }
import ./walk { Target, View }

// The first such target whose id is `from` or more.
pub spec fn first_target(view: View, target: Target, from: Int) -> NodeId? {
  opaque

  decreases max(past_all() - from, 0)
  claim if result is some(found) { found >= from and is_target(view, target, found) }
  claim every other: NodeId {
    if other >= from and is_target(view, target, other) { result is some(found) and found <= other }
  }

  if from >= past_all() { return none }
  if from >= 0 and is_target(view, target, u64(from)) { return u64(from) }
  first_target(view, target, from + 1)
}

// The last such target whose id is `to` or less.
pub spec fn last_target(view: View, target: Target, to: Int) -> NodeId? {
  opaque

  decreases max(to + 1, 0)
  claim if result is some(found) { found <= to and is_target(view, target, found) }
  claim every other: NodeId {
    if other <= to and is_target(view, target, other) { result is some(found) and found >= other }
  }

  if to < 0 { return none }
  if to < past_all() and is_target(view, target, u64(to)) { return u64(to) }
  last_target(view, target, to - 1)
}

// Play stays at the very spot if it's enabled. Otherwise it goes on at the next enabled phrase of
// the same text or note, and if there's none, the note is over and returns to its entry.
pub spec fn resumed(view: View, trail: [Spot]) -> [Spot] {
  spot = trail.last() else return []
  if is_enabled(view, spot) { return trail }

  outer = trail[..trail.size - 1]
  node = first_target(view.under(spot.scope), :phrase, spot.node) else return resumed(view, outer)
  outer + [Spot { scope: spot.scope, node }]
}

// The start of the next enabled phrase, or if this one ends a note, that note's entry.
pub spec fn after_phrase(view: View, trail: [Spot]) -> [Spot] {
  spot = trail.last() else return []
  outer = trail[..trail.size - 1]
  node =
    first_target(view.under(spot.scope), :phrase, spot.node + 1) else return resumed(view, outer)
  outer + [Spot { scope: spot.scope, node }]
}

// The start of the previous enabled phrase. At the end of the book, that's the last one.
pub spec fn before_phrase(view: View, trail: [Spot]) -> [Spot] {
  spot = trail.last() else return in_text(view, last_target(view, :phrase, past_all()))
  outer = trail[..trail.size - 1]
  node =
    last_target(view.under(spot.scope), :phrase, spot.node - 1) else return before_note(view, outer)
  outer + [Spot { scope: spot.scope, node }]
}

// What comes before a note is the phrase that it was entered from. The book's start stops the way
// back.
pub spec fn before_note(view: View, entries: [Spot]) -> [Spot] {
  spot = entries.last() else return in_text(view, first_target(view, :phrase, 0))
  outer = entries[..entries.size - 1]
  node =
    last_target(view.under(spot.scope), :phrase, spot.node) else return before_note(view, outer)
  outer + [Spot { scope: spot.scope, node }]
}

// The start of a phrase in the book's own text, with no note open, or else the end of the book.
pub spec fn in_text(view: View, phrase: NodeId?) -> [Spot] {
  node = phrase else return []
  [Spot { scope: view.top, node }]
}
