// Where each move has to land, for the claims in talkbook.stet. These look at every id in turn, and
// share no code with the walks that they judge.

import ./document { BookId, Document, NodeId }
import ./moves { Spot }
import ./rules { is_enabled, is_shown, is_target, is_under, links_of, parent_of, past_all }
import ./walk { Target, View }

// The first such target whose id is `from` or more.
pub spec fn first_target(view: View, target: Target, from: Int) -> NodeId? {
  opaque

  decreases max(past_all() - from, 0)
  claim if result is some(found) { found >= from and is_target(view, target, found) }
  claim every other: NodeId {
    if other >= from and is_target(view, target, other) { result is some(found) and found <= other }
  }

  if from >= past_all() { return none }
  if from >= 0 and is_target(view, target, u64(from)) { return u64(from) }
  first_target(view, target, from + 1)
}

// The last such target whose id is `to` or less.
pub spec fn last_target(view: View, target: Target, to: Int) -> NodeId? {
  opaque

  decreases max(to + 1, 0)
  claim if result is some(found) { found <= to and is_target(view, target, found) }
  claim every other: NodeId {
    if other <= to and is_target(view, target, other) { result is some(found) and found >= other }
  }

  if to < 0 { return none }
  if to < past_all() and is_target(view, target, u64(to)) { return u64(to) }
  last_target(view, target, to - 1)
}

// Play stays at the very spot if it's enabled. Otherwise it goes on at the next enabled phrase of
// the same text or note, and if there's none, the note is over and returns to its entry.
pub spec fn resumed(view: View, trail: [Spot]) -> [Spot] {
  spot = trail.last() else return []
  if is_enabled(view, spot) { return trail }

  outer = trail[..trail.size - 1]
  node = first_target(view.under(spot.scope), :phrase, spot.node) else return resumed(view, outer)
  outer + [Spot { scope: spot.scope, node }]
}

// The start of the next enabled phrase, or if this one ends a note, that note's entry.
pub spec fn after_phrase(view: View, trail: [Spot]) -> [Spot] {
  spot = trail.last() else return []
  outer = trail[..trail.size - 1]
  node =
    first_target(view.under(spot.scope), :phrase, spot.node + 1) else return resumed(view, outer)
  outer + [Spot { scope: spot.scope, node }]
}

// The start of the previous enabled phrase. At the end of the book, that's the last one.
pub spec fn before_phrase(view: View, trail: [Spot]) -> [Spot] {
  spot = trail.last() else return in_text(view, last_target(view, :phrase, past_all()))
  outer = trail[..trail.size - 1]
  node =
    last_target(view.under(spot.scope), :phrase, spot.node - 1) else return before_note(view, outer)
  outer + [Spot { scope: spot.scope, node }]
}

// What comes before a note is the phrase that it was entered from. The book's start stops the way
// back.
pub spec fn before_note(view: View, entries: [Spot]) -> [Spot] {
  spot = entries.last() else return book_start(view)
  outer = entries[..entries.size - 1]
  node =
    last_target(view.under(spot.scope), :phrase, spot.node) else return before_note(view, outer)
  outer + [Spot { scope: spot.scope, node }]
}

// The start of a phrase in the book's own text, with no note open, or else the end of the book.
pub spec fn in_text(view: View, phrase: NodeId?) -> [Spot] {
  node = phrase else return []
  [Spot { scope: view.top, node }]
}

pub spec fn book_start(view: View) -> [Spot] { in_text(view, first_target(view, :phrase, 0)) }

pub spec fn is_structure(book: BookId, id: NodeId) -> Bool {
  Document.kind(book, id) is :list | :table | :sidebar | :note | :producer_note
}

// The innermost list, table, sidebar or note that the node is in, below the view's top.
pub spec fn structure_around(view: View, id: NodeId) -> NodeId? {
  decreases id
  claim if result is some(structure) and is_shown(view, id) {
    is_shown(view, structure) and is_under(view.book, structure, id)
  }

  if id == view.top { return none }
  if is_structure(view.book, id) { return id }

  parent = try parent_of(view.book, id)
  if parent < id { structure_around(view, parent) } else { none }
}

// The first enabled phrase whose id is `from` or more, and that isn't in the structure.
pub spec fn first_outside(view: View, structure: NodeId, from: Int) -> NodeId? {
  opaque

  decreases max(past_all() - from, 0)
  claim if result is some(found) {
    found >= from and is_target(view, :phrase, found) and not is_under(view.book, structure, found)
  }

  claim every other: NodeId {
    if other >= from
        and is_target(view, :phrase, other)
        and not is_under(view.book, structure, other) {
      result is some(found) and found <= other
    }
  }

  node = try first_target(view, :phrase, from)
  if is_under(view.book, structure, node) { first_outside(view, structure, node + 1) } else { node }
}

pub spec fn can_escape(view: View, trail: [Spot]) -> Bool {
  spot = trail.last() else return false
  trail.size > 1 or structure_around(view.under(spot.scope), spot.node) is not none
}

// What would play when the innermost structure ended. If that's the note that was followed, or the
// last thing in it, it's the note's entry.
pub spec fn escaped(view: View, trail: [Spot]) -> [Spot] {
  spot = trail.last() else return []
  (scope, outer) = (view.under(spot.scope), trail[..trail.size - 1])
  structure = structure_around(scope, spot.node) else return resumed(view, outer)
  node = first_outside(scope, structure, spot.node) else return resumed(view, outer)
  outer + [Spot { scope: spot.scope, node }]
}

// A note has been closed or the book has ended, or else play is further on, outside the structure.
pub spec fn has_left(view: View, before: [Spot], after: [Spot]) -> Bool {
  if after.size != before.size { return after.size < before.size }

  before.last() is some(from)
    and after.last() is some(to)
    and to.node > from.node
    and structure_around(view.under(from.scope), from.node) is some(structure)
    and not is_under(view.book, structure, to.node)
}

// The paragraph, heading, item or other block whose running text the node is a part of.
pub spec fn block_of(view: View, id: NodeId) -> NodeId {
  decreases id
  claim if is_under(view.book, view.top, id) { result <= id }
  claim if is_shown(view, id) { is_shown(view, result) and is_under(view.book, result, id) }

  if Document.kind(view.book, id) is not :phrase | :note_reference | :page | :line_number {
    return id
  }

  parent = parent_of(view.book, id) else return id
  if id != view.top and parent < id { block_of(view, parent) } else { id }
}

pub spec fn is_reference_in(view: View, block: NodeId, id: NodeId) -> Bool {
  is_target(view, :of_kind(:note_reference), id) and block_of(view, id) == block
}

// The node has no enabled phrase of its own, in itself or inside it.
pub spec fn is_silent(view: View, node: NodeId) -> Bool {
  every id: NodeId {
    if is_target(view, :phrase, id) { not is_under(view.book, node, id) }
  }
}

// A silent reference goes with the nearest enabled phrase before it, if they share a block.
pub spec fn goes_with(view: View, phrase: NodeId, reference: NodeId) -> Bool {
  is_reference_in(view, block_of(view, phrase), reference)
    and is_silent(view, reference)
    and last_target(view, :phrase, reference) == phrase
}

// The node is a reference, or is inside one that's in the view.
pub spec fn is_in_reference(view: View, id: NodeId) -> Bool {
  decreases id

  if Document.kind(view.book, id) == :note_reference { return true }
  parent = parent_of(view.book, id) else return false
  id != view.top and parent < id and is_in_reference(view, parent)
}

// While the phrase plays, a reference counts if play has come to it in the same block. So does one
// that goes with the phrase, unless that phrase is a spoken reference's.
pub spec fn is_heard(view: View, phrase: NodeId, reference: NodeId) -> Bool {
  if reference <= phrase {
    return is_reference_in(view, block_of(view, phrase), reference)
  }

  goes_with(view, phrase, reference) and not is_in_reference(view, phrase)
}

// The last such reference whose id is `to` or less.
pub spec fn last_heard(view: View, phrase: NodeId, to: Int) -> NodeId? {
  opaque

  decreases max(to + 1, 0)
  claim if result is some(found) { found <= to and is_heard(view, phrase, found) }
  claim every other: NodeId {
    if other <= to and is_heard(view, phrase, other) { result is some(found) and found >= other }
  }

  node = try last_target(view, :of_kind(:note_reference), to)
  if is_heard(view, phrase, node) { node } else { last_heard(view, phrase, node - 1) }
}

// The latest reference that counts as heard.
pub spec fn reference_at(view: View, trail: [Spot]) -> NodeId? {
  spot = try trail.last()
  last_heard(view.under(spot.scope), spot.node, past_all())
}

// The sentence that's playing isn't itself a reference, and just this one is read as a part of it.
pub spec fn is_only_reference(view: View, trail: [Spot], reference: NodeId) -> Bool {
  spot = trail.last() else return false
  scope = view.under(spot.scope)
  not is_in_reference(scope, spot.node)
    and goes_with(scope, spot.node, reference)
    and every other: NodeId {
      if goes_with(scope, spot.node, other) { other == reference }
    }
}

// The start of the first enabled phrase of the note that the reference points to.
pub spec fn start_of_note(view: View, reference: NodeId) -> Spot? {
  note = try links_of(view.book, reference).note
  Spot { scope: note, node: try first_target(view.under(note), :phrase, note) }
}

// A heading ends with the innermost structure that holds it.
pub spec fn is_open_heading(view: View, heading: NodeId, at: NodeId) -> Bool {
  is_target(view, :of_kind(:heading), heading)
    and if structure_around(view, heading) is some(structure) { is_under(view.book, structure, at) }
}

// The last heading whose id is `to` or less, and that hasn't ended before `at`.
pub spec fn last_open_heading(view: View, at: NodeId, to: Int) -> NodeId? {
  opaque

  decreases max(to + 1, 0)
  claim if result is some(found) { found <= to and is_open_heading(view, found, at) }
  claim every other: NodeId {
    if other <= to and is_open_heading(view, other, at) { result is some(found) and found >= other }
  }

  node = try last_target(view, :of_kind(:heading), to)
  if is_open_heading(view, node, at) { node } else { last_open_heading(view, at, node - 1) }
}

// No structure that holds the heading, however far out, has been left at `at`.
pub spec fn shares_structures(book: BookId, heading: NodeId, at: NodeId) -> Bool {
  every outer: NodeId {
    if is_structure(book, outer) and is_under(book, outer, heading) { is_under(book, outer, at) }
  }
}

// The heading starts a chapter of this level. It counts as it does for jumps, unless it's in a
// structure.
pub spec fn divides(view: View, level: u8, id: NodeId) -> Bool {
  is_target(view.for_headings(), :heading_down_to(level), id) and structure_around(view, id) is none
}

// The last such heading whose id is `to` or less, or else 0, which is before all the book's time.
pub spec fn chapter_start(view: View, level: u8, to: Int) -> NodeId {
  opaque

  decreases max(to + 1, 0)
  claim result == 0 or (result <= to and divides(view, level, result))
  claim every other: NodeId {
    if other <= to and divides(view, level, other) { other <= result }
  }

  if to < 0 { return 0 }
  if to < past_all() and divides(view, level, u64(to)) { return u64(to) }
  chapter_start(view, level, to - 1)
}

// The first such heading whose id is `from` or more, or else the end of the book.
pub spec fn chapter_end(view: View, level: u8, from: Int) -> Int {
  opaque

  decreases max(past_all() - from, 0)
  claim result == past_all()
    or (0 <= result < past_all() and result >= from and divides(view, level, u64(result)))
  claim every other: NodeId {
    if other >= from and divides(view, level, other) { result <= other }
  }

  if from >= past_all() { return past_all() }
  if from >= 0 and divides(view, level, u64(from)) { return from }
  chapter_end(view, level, from + 1)
}

// Where a jump to a heading or a page lands. Returns none if there's nothing to hear from there on.
pub spec fn start_at(view: View, mark: NodeId?) -> Spot? {
  Spot { scope: view.top, node: try first_target(view, :phrase, try mark) }
}

// The first mark after the listener's place in the book's own text.
pub spec fn jump_ahead(view: View, trail: [Spot], marks: View, target: Target) -> Spot? {
  spot = try trail.first()
  start_at(view, first_target(marks, target, spot.node + 1))
}

// The last mark that leads to an earlier phrase than that place.
pub spec fn jump_back(view: View, trail: [Spot], marks: View, target: Target) -> Spot? {
  here: Int = if trail.first() is some(spot) { spot.node } else { past_all() }
  earlier = try last_target(view, :phrase, here - 1)
  start_at(view, last_target(marks, target, earlier))
}

// The listener is further on in the book's own text, so the same jump can't hold them in one place.
pub spec fn went_ahead(before: [Spot], after: [Spot]) -> Bool {
  before.first() is some(from) and after.size == 1 and after[0].node > from.node
}

pub spec fn went_back(before: [Spot], after: [Spot]) -> Bool {
  after.size == 1 and (before.size == 0 or after[0].node < before[0].node)
}
