// The terms that the claims are written in. They're defined by the player's answers alone, and the
// library never calls them. Some are ordinary functions so that a test can.

import ./document { BookId, Document, Neighbors, NodeId }
import ./moves { Spot }
import ./nodes { Node }
import ./walk { Target, View }

pub fn is_node(book: BookId, id: NodeId) -> Bool { Document.neighbors(book, id) is not none }

// A node that has lost its parent has that of a sibling, if the two still link to each other. So a
// book with no other damage counts as sound.
pub fn links_of(book: BookId, id: NodeId) -> Neighbors {
  claim is_node(book, id) or result == Neighbors {}

  links = given_links(book, id)
  if links.parent is not none { return links }

  (before, after) = (given_links(book, links.previous), given_links(book, links.next))
  if before.next == id and before.parent is not none {
    return Neighbors { ..links, parent: before.parent }
  }

  if after.previous == id { Neighbors { ..links, parent: after.parent } } else { links }
}

fn given_links(book: BookId, id: NodeId?) -> Neighbors {
  Document.neighbors(book, id else return Neighbors {}) else Neighbors {}
}

pub fn parent_of(book: BookId, id: NodeId) -> NodeId? { links_of(book, id).parent }

// The links make a tree, whose ids are in reading order.
pub spec fn is_sound(book: BookId) -> Bool {
  opaque
  (every id: NodeId { is_linked(book, id) }) and every a: NodeId {
    every b: NodeId { are_in_order(book, a, b) }
  }
}

// The other end of each of the node's links agrees with it.
pub fn is_linked(book: BookId, id: NodeId) -> Bool {
  links = links_of(book, id)
  if links.parent is some(parent) and not (parent < id and is_node(book, parent)) { return false }
  if links.first_child is some(child) {
    if parent_of(book, child) != id or links_of(book, child).previous is not none { return false }
  }

  if links.last_child is some(child) {
    if parent_of(book, child) != id or links_of(book, child).next is not none { return false }
  }

  (links.next is none or links.next is some(next) and are_neighbors(book, id, next))
    and (links.previous is none
      or links.previous is some(previous) and are_neighbors(book, previous, id))
}

fn are_neighbors(book: BookId, a: NodeId, b: NodeId) -> Bool {
  a < b
    and parent_of(book, a) is not none
    and parent_of(book, a) == parent_of(book, b)
    and links_of(book, a).next == b
    and links_of(book, b).previous == a
}

// Whatever comes between a node and its parent is inside that parent too, and no link to a child or
// a sibling passes over another one.
pub fn are_in_order(book: BookId, a: NodeId, b: NodeId) -> Bool {
  parent = parent_of(book, b) else return true
  if not (parent <= a < b and is_node(book, a)) { return true }

  links = links_of(book, a)
  if a == parent {
    return links.first_child is some(first)
      and links.last_child is some(last)
      and first <= b <= last
  }

  if links.parent != parent { return links.parent is some(inner) and inner > parent }
  links.next is some(next)
    and next <= b
    and links_of(book, b).previous is some(previous)
    and previous >= a
}

pub spec fn is_under(book: BookId, top: NodeId, id: NodeId) -> Bool {
  decreases id
  claim if result { id >= top and is_node(book, id) and is_node(book, top) }

  if id == top { return is_node(book, id) }
  parent_of(book, id) is some(parent) and parent < id and is_under(book, top, parent)
}

// The path starts at `id`, and goes from each node to its parent, the last of which is `end`.
pub spec fn is_way_up(id: NodeId, path: [Node], end: NodeId) -> Bool {
  (path.first()?.id else end) == id and every at, node in path {
    parent = path.get(at + 1)?.id else end
    node.links.parent == parent and parent < node.id
  }
}

// Such a path to the view's top, of nodes that have their links as `links_of` gives them.
pub spec fn is_path_up(view: View, id: NodeId, path: [Node]) -> Bool {
  is_way_up(id, path, view.top) and every node in path {
    node.book == view.book and node.is_as_read() and node.id != view.top
  }
}

// The node is under the view's top, and neither it nor any node between them is turned off.
pub spec fn is_shown(view: View, id: NodeId) -> Bool {
  decreases id
  claim if result { is_under(view.book, view.top, id) }

  if not is_node(view.book, id) { return false }
  if id == view.top { return true }
  parent = parent_of(view.book, id) else return false
  parent < id and not view.off[Int(Document.kind(view.book, id))] and is_shown(view, parent)
}

pub spec fn length_of(book: BookId, id: NodeId) -> Int {
  if Document.clip(book, id) is some(clip) { clip.length_ms } else { 0 }
}

pub spec fn is_target(view: View, target: Target, id: NodeId) -> Bool {
  kind = Document.kind(view.book, id)
  is_shown(view, id) and match target {
    :phrase => length_of(view.book, id) > 0
    :of_kind(wanted) => kind == wanted
    :phrase_or(wanted) => length_of(view.book, id) > 0 or kind == wanted
    :heading_down_to(level) => kind == :heading and Document.heading_level(view.book, id) <= level
    :page_numbered(number) => kind == :page and Document.page_number(view.book, id) == number
  }
}

pub spec fn is_enabled(view: View, spot: Spot) -> Bool {
  is_target(view.under(spot.scope), :phrase, spot.node)
}

// Each spot is a moment of a clip in its own scope, and the first is in the book's own text.
pub spec fn is_in_book(view: View, trail: [Spot]) -> Bool {
  is_node(view.book, view.top)
    and (trail.size == 0 or trail[0].scope == view.top)
    and every spot in trail {
      is_under(view.book, spot.scope, spot.node)
        and spot.offset_ms <= length_of(view.book, spot.node)
    }
}

// What a reader's trail is like between calls.
pub spec fn is_playable(view: View, trail: [Spot]) -> Bool {
  is_in_book(view, trail) and (trail.size == 0 or is_enabled(view, trail[trail.size - 1]))
}

// No note has been entered, and the listener is in the same text or note as before, or one that it
// returns to.
pub spec fn enters_no_note(before: [Spot], after: [Spot]) -> Bool {
  last = after.size - 1
  last <= 0 or (last < before.size and after[last].scope == before[last].scope)
}

// Each note that's open afterward will return to where it would have before, or if it's new, to the
// spot that was current.
pub spec fn keeps_entries(before: [Spot], after: [Spot]) -> Bool {
  after.size <= before.size + 1 and every at in 0..after.size - 1 { after[at] == before[at] }
}

// If the innermost note has been left, and its entry is still enabled, play is back at that entry.
pub spec fn returns_exactly(view: View, before: [Spot], after: [Spot]) -> Bool {
  if after.size >= before.size or before.size < 2 { return true }
  not is_enabled(view, before[before.size - 2]) or after == before[..before.size - 1]
}

// This is more than any id.
pub spec fn past_all() -> Int { u64.max_value() + 1 }

// The total length of the enabled phrases whose ids are less than `end`.
pub spec fn time_before(view: View, end: Int) -> Int {
  decreases max(end, 0)
  claim result >= 0

  if not 0 < end <= past_all() { return 0 }
  id = u64(end - 1)
  time_before(view, end - 1)
    + if is_target(view, :phrase, id) { length_of(view.book, id) } else { 0 }
}

// The enabled time in a book or a note, up to the spot.
pub spec fn time_to(view: View, spot: Spot) -> Int {
  claim result >= 0

  time_before(view, spot.node)
    + if is_target(view, :phrase, spot.node) { spot.offset_ms } else { 0 }
}

// How long it takes to listen from the book's start to the current spot, by way of the open notes.
pub spec fn elapsed(view: View, trail: [Spot]) -> Int {
  if trail.size == 0 { time_before(view, past_all()) } else { time_along(view, trail) }
}

pub spec fn time_along(view: View, trail: [Spot]) -> Int {
  claim result >= 0

  spot = trail.last() else return 0
  time_along(view, trail[..trail.size - 1]) + time_to(view.under(spot.scope), spot)
}

// The enabled time in a book or a note, from the spot to its end.
pub spec fn time_from(view: View, spot: Spot) -> Int {
  time_before(view, past_all()) - time_to(view, spot)
}

// How long it takes to listen from the current spot to the book's end, finishing each open note.
pub spec fn remaining(view: View, trail: [Spot]) -> Int {
  spot = trail.last() else return 0
  remaining(view, trail[..trail.size - 1]) + time_from(view.under(spot.scope), spot)
}

// Where play is in the book's own text: the first note's entry, if one is open.
pub spec fn outside_notes(trail: [Spot]) -> [Spot] { trail[..min(trail.size, 1)] }

pub spec fn book_length(view: View) -> Int { time_before(view, past_all()) }

// No note is open, and just that much of the book is behind. The end of a clip is never chosen over
// the start of the next.
pub spec fn is_at_time(view: View, trail: [Spot], ms: Int) -> Bool {
  trail.size <= 1 and elapsed(view, trail) == ms and is_before_clip_end(view, trail)
}

// It's the first millisecond where at least that percentage of the book is behind.
pub spec fn is_at_percent(view: View, trail: [Spot], percent: u32) -> Bool {
  (ms, share) = (elapsed(view, trail), percent * book_length(view))
  is_at_time(view, trail, ms) and 100 * (ms - 1) < share <= 100 * ms
}

// A move by time closes a note only by going past its edge. The total time doesn't say that, since
// a spot in a note has the same total as some other spot in the text around it.
pub spec fn rewound_past_notes(view: View, before: [Spot], after: [Spot], ms: u64) -> Bool {
  after.size >= before.size
    or time_along(view, before) - time_along(view, before[..after.size]) < ms
}

pub spec fn skipped_past_notes(view: View, before: [Spot], after: [Spot], ms: u64) -> Bool {
  after.size >= before.size or remaining(view, before) - remaining(view, before[..after.size]) <= ms
}

// The current spot isn't the very end of a clip, which is the same moment as the next one's start.
pub spec fn is_before_clip_end(view: View, trail: [Spot]) -> Bool {
  spot = trail.last() else return true
  spot.offset_ms < length_of(view.book, spot.node)
}

// If the innermost note is over within `ms`, the rest of that time is counted from its exact entry.
// This is about a move that then ends in the same clip.
pub spec fn returns_after(view: View, before: [Spot], after: [Spot], ms: u64) -> Bool {
  if before.size < 2 { return true }

  (entry, spot) = (before[before.size - 2], before[before.size - 1])
  rest = ms - time_from(view.under(spot.scope), spot)
  if not (is_enabled(view, entry)
      and 0 <= rest < length_of(view.book, entry.node) - entry.offset_ms) {
    return true
  }

  after.size == before.size - 1
    and after[after.size - 1].node == entry.node
    and after[after.size - 1].offset_ms == entry.offset_ms + rest
}
