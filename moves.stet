// Works out where each move takes the listener. Nothing here changes a reader.

part proofs/moves

import ./document { Clip, NodeId, Problem }
import ./landings {
  after_phrase, before_note, before_phrase, block_of, book_start, can_escape, escaped, first_target,
  has_left, goes_with, is_in_reference, is_reference_in, is_silent, last_heard, last_target,
  reference_at, resumed, start_of_note, structure_around,
}
import ./nodes { Node }
import ./rules {
  book_length, elapsed, enters_no_note, is_at_time, is_before_clip_end, is_enabled, is_in_book,
  is_node, is_playable, is_shown, is_sound, is_target, is_under, is_path_up, keeps_entries,
  length_of, past_all, remaining, returns_after, rewound_past_notes, skipped_past_notes, time_along,
  time_before, time_from, time_to,
}
import ./walk { View }

// A moment in a phrase. `scope` is the note that's being heard on request, or else the book's root.
pub data Spot { scope: NodeId, node: NodeId, offset_ms: u32 = 0 }

// The spots that the open notes were entered from, outermost first, and then the current spot. It's
// empty at the end of the book.
pub type Trail = List<Spot>

// The clip of a phrase that has been found, of which `heard_ms` has been played.
pub fn clip_at(view: View, phrase: NodeId, heard_ms: u32 = 0) -> Clip {
  clip = Node.read(view.book, phrase).clip() else fail Problem.changed_clip(phrase)
  if heard_ms > clip.length_ms { fail Problem.changed_clip(phrase) }
  clip
}

pub fn start(view: View) -> Trail {
  claim if is_sound(view.book) and is_node(view.book, view.top) { succeeds }
  claim if succeeds and is_sound(view.book) { elapsed(view, result) == 0 }
  claim if succeeds { is_playable(view, result) and result.size <= 1 }
  claim if succeeds and is_sound(view.book) { result == book_start(view) }

  node = view.first_from(:phrase, view.top) else return []
  [Spot { scope: view.top, node }]
}

// Stays at the trail's last spot if it's enabled, and otherwise goes on to the next phrase that is.
pub fn resume(view: View, trail: [Spot]) -> Trail {
  claim if is_sound(view.book) and is_in_book(view, trail) { succeeds }
  claim if is_playable(view, trail) { succeeds }
  claim if succeeds { result.size <= trail.size }
  claim if succeeds and trail.last() is some(spot) and is_enabled(view, spot) { result == trail }
  claim if succeeds and is_in_book(view, trail) { is_playable(view, result) }
  claim if succeeds {
    keeps_entries(trail, result) and enters_no_note(trail, result)
  }

  claim if succeeds and is_sound(view.book) { result == resumed(view, trail) }

  for at, spot in reverse trail {
    invariant if is_sound(view.book) { resumed(view, trail[..at]) == resumed(view, trail) }

    node = view.under(spot.scope).first_from(:phrase, spot.node) else continue
    return trail[..at] + [if node == spot.node { spot } else { Spot { scope: spot.scope, node } }]
  }

  []
}

pub fn next_phrase(view: View, trail: [Spot]) -> Trail {
  claim if is_sound(view.book) and is_in_book(view, trail) { succeeds }
  claim if succeeds and is_playable(view, trail) { is_playable(view, result) }
  claim if succeeds {
    keeps_entries(trail, result) and enters_no_note(trail, result)
  }

  claim if succeeds and is_sound(view.book) { result == after_phrase(view, trail) }

  spot = trail.last() else return []
  outer = trail[..trail.size - 1]
  node = view.under(spot.scope).first_after(:phrase, spot.node) else return resume(view, outer)
  outer + [Spot { scope: spot.scope, node }]
}

pub fn previous_phrase(view: View, trail: [Spot]) -> Trail {
  claim if is_sound(view.book) and is_in_book(view, trail) { succeeds }
  claim if succeeds and is_playable(view, trail) { is_playable(view, result) }
  claim if succeeds {
    keeps_entries(trail, result) and enters_no_note(trail, result)
  }

  claim if succeeds and is_sound(view.book) { result == before_phrase(view, trail) }

  if trail.is_empty() and view.last(:phrase) is some(node) {
    return [Spot { scope: view.top, node }]
  }

  for at, spot in reverse trail {
    invariant if is_sound(view.book) and at < trail.size {
      before_note(view, trail[..at]) == before_phrase(view, trail)
    }

    scope = view.under(spot.scope)

    // What comes before a note is the phrase that it was entered from.
    found = if at == trail.size - 1 {
      scope.last_before(:phrase, spot.node)
    } else {
      scope.last_up_to(:phrase, spot.node)
    }

    if found is some(node) { return trail[..at] + [Spot { scope: spot.scope, node }] }
  }

  start(view)
}

pub fn follow_note(view: View, trail: [Spot]) -> Trail {
  claim if succeeds and is_playable(view, trail) { is_playable(view, result) }
  claim if succeeds { keeps_entries(trail, result) }
  claim if is_sound(view.book) and is_playable(view, trail) {
    if reference_at(view, trail) is some(reference) {
      if start_of_note(view, reference) is some(first) {
        succeeds and result == trail + [first]
      } else {
        fails :no_note
      }
    } else {
      fails :no_reference
    }
  }

  spot = trail.last() else fail Problem.no_reference
  reference = latest_reference(view.under(spot.scope), spot.node) else fail Problem.no_reference
  note = Node.read(view.book, reference).note() else fail Problem.no_note
  node = view.under(note).first_from(:phrase, note) else fail Problem.no_note
  trail + [Spot { scope: note, node }]
}

// A reference is over in half a second, so it can still be followed later in the same paragraph.
fn latest_reference(view: View, id: NodeId) -> NodeId? {
  claim terminates
  claim if is_sound(view.book) and is_target(view, :phrase, id) {
    succeeds and result == last_heard(view, id, past_all())
  }

  block = block_around(view, id)
  if not is_part_of_reference(view, id) and silent_reference_of(view, block, id) is some(silent) {
    return silent
  }

  var found = view.last_up_to(:of_kind(:note_reference), id, earliest: block)

  // A block can hold others, which have ended by now, as a section holds paragraphs.
  while found is some(reference) and block_around(view, reference) != block {
    invariant if found is some(other) {
      other <= id and is_target(view, :of_kind(:note_reference), other)
    }

    invariant if is_sound(view.book) {
      every other: NodeId {
        if other <= id and is_reference_in(view, block, other) {
          found is some(latest) and latest >= other
        }
      }
    }

    decreases if found is some(other) { other + 1 } else { 0 }

    found = view.last_before(:of_kind(:note_reference), reference, earliest: block)
  }

  found
}

// The last reference that has no phrase of its own, and so is read as a part of this one.
fn silent_reference_of(view: View, block: NodeId, phrase: NodeId) -> NodeId? {
  claim terminates
  spec is_playing =
    is_sound(view.book) and is_target(view, :phrase, phrase) and block == block_of(view, phrase)
  claim if is_playing {
    succeeds
      and (if result is some(found) { found > phrase and goes_with(view, phrase, found) })
      and every other: NodeId {
        if goes_with(view, phrase, other) { result is some(found) and found >= other }
      }
  }

  // The search stays in the block, so that damage after its end doesn't get in the way.
  text = view.under(block)
  proof searches_block(view, phrase)
  var latest: NodeId? = none, at = phrase
  while text.first_after(:phrase_or(:note_reference), at) is some(node) {
    invariant at >= phrase
    invariant if is_playing {
      is_shown(text, at) and last_target(view, :phrase, at) == phrase
    }

    invariant if is_playing {
      every other: NodeId {
        if other <= at and goes_with(view, phrase, other) {
          latest is some(found) and found >= other
        }
      }
    }

    decreases u64.max_value() - at

    if text.has(:phrase, node) { break }
    proof stays_nearest(view, block, phrase, at, node)
    if block_around(view, node) == block and not is_spoken(view, node) { latest = node }
    at = node
  }

  latest
}

fn is_spoken(view: View, reference: NodeId) -> Bool {
  claim if is_sound(view.book) and is_shown(view, reference) {
    succeeds and result == not is_silent(view, reference)
  }

  proof walk.shows_the_same(view, reference)
  view.under(reference).first_from(:phrase, reference) is not none
}

fn is_part_of_reference(view: View, id: NodeId) -> Bool {
  claim if is_sound(view.book) and is_under(view.book, view.top, id) { succeeds }
  claim if succeeds { result == is_in_reference(view, id) }

  path = view.path_up(id)
  found = path.find_where(node => node.kind() == :note_reference)
  proof finds_reference(view, id, path, found else path.size)
  found is not none or Node.read(view.book, view.top).kind() == :note_reference
}

// The paragraph, heading, item or other block whose running text the node is a part of.
fn block_around(view: View, id: NodeId) -> NodeId {
  claim if is_sound(view.book) and is_under(view.book, view.top, id) { succeeds }
  claim if succeeds { result == block_of(view, id) }

  path = view.path_up(id)
  at = path.find_where(node => not node.kind().is_inline) else path.size
  proof finds_block(view, id, path, at)
  path.get(at)?.id else view.top
}

pub fn escape(view: View, trail: [Spot]) -> Trail {
  claim if succeeds and is_playable(view, trail) { is_playable(view, result) }
  claim if succeeds {
    keeps_entries(trail, result) and enters_no_note(trail, result)
  }

  claim if is_sound(view.book) and is_playable(view, trail) {
    if can_escape(view, trail) {
      succeeds and result == escaped(view, trail) and has_left(view, trail, result)
    } else {
      fails :nothing_to_escape
    }
  }

  spot = trail.last() else fail Problem.nothing_to_escape
  outer = trail[..trail.size - 1]
  scope = view.under(spot.scope)

  if innermost_structure(scope, spot.node) is some(structure) {
    if scope.first_past(:phrase, structure) is some(node) {
      return outer + [Spot { scope: spot.scope, node }]
    }
  } else if outer.is_empty() {
    fail Problem.nothing_to_escape
  }

  resume(view, outer)
}

fn innermost_structure(view: View, id: NodeId) -> Node? {
  claim if is_sound(view.book) and is_under(view.book, view.top, id) { succeeds }
  claim if succeeds { result?.id == structure_around(view, id) }
  claim if succeeds and result is some(node) { node.book == view.book and node.is_as_read() }

  path = view.path_up(id)
  found = path.find_where(node => node.kind().is_escapable)
  proof finds_structure(view, id, path, found else path.size)
  path[try found]
}

// How a move by time ends in one scope: at a spot, or at the scope's edge with some time to go.
pub type Seek = reached(Spot) | left_over(u64)

pub fn rewind(view: View, trail: [Spot], ms: u64) -> Trail {
  claim if is_sound(view.book) and is_in_book(view, trail) { succeeds }
  claim if succeeds and is_sound(view.book) and is_playable(view, trail) {
    elapsed(view, result) == max(0, elapsed(view, trail) - ms)
      and rewound_past_notes(view, trail, result, ms)
  }

  claim if succeeds and is_playable(view, trail) { is_playable(view, result) }
  claim if succeeds {
    keeps_entries(trail, result) and enters_no_note(trail, result)
  }

  claim if succeeds and ms > 0 and is_in_book(view, trail) { is_before_clip_end(view, result) }
  claim if succeeds
      and is_sound(view.book)
      and is_playable(view, trail)
      and ms > elapsed(view, trail) {
    result == book_start(view)
  }

  if ms == 0 { return trail }
  if not trail.is_empty() { return rewind_from(view, trail, ms) }

  found = view.last(:phrase)
  proof silence(view, if found is some(id) { id + 1 } else { 0 }, past_all())
  node = found else return []
  end = Spot { scope: view.top, node, offset_ms: clip_at(view, node).length_ms }
  rewind_from(view, [end], ms)
}

fn rewind_from(view: View, trail: [Spot], ms: u64) -> Trail {
  claim if is_sound(view.book) and is_in_book(view, trail) { succeeds }
  claim if succeeds and is_sound(view.book) and ms > 0 {
    elapsed(view, result) == max(0, time_along(view, trail) - ms)
      and rewound_past_notes(view, trail, result, ms)
  }

  claim if succeeds and ms > 0 and is_in_book(view, trail) { is_playable(view, result) }
  claim if succeeds {
    keeps_entries(trail, result) and enters_no_note(trail, result)
  }

  claim if succeeds and ms > 0 and is_in_book(view, trail) { is_before_clip_end(view, result) }
  claim if succeeds and is_sound(view.book) and ms > time_along(view, trail) {
    result == book_start(view)
  }

  var left = ms
  for at, spot in reverse trail {
    invariant if ms > 0 { left > 0 }
    invariant if is_sound(view.book) and ms > 0 {
      time_along(view, trail[..at]) - left == time_along(view, trail) - ms
    }

    match seek_back(view.under(spot.scope), spot, left) {
      :reached(found) => return trail[..at] + [found]
      :left_over(rest) => left = rest
    }
  }

  start(view)
}

fn seek_back(view: View, from: Spot, ms: u64) -> Seek {
  claim if is_sound(view.book) and is_under(view.book, view.top, from.node) { succeeds }
  claim if succeeds and is_sound(view.book) and ms > 0 {
    match result {
      :reached(spot) => time_to(view, spot) == time_to(view, from) - ms and spot.scope == from.scope
      :left_over(rest) => rest == ms - time_to(view, from)
    }
  }

  claim if succeeds
      and result is :reached(spot)
      and ms > 0
      and from.offset_ms <= length_of(view.book, from.node) {
    spot.scope == from.scope
      and is_target(view, :phrase, spot.node)
      and spot.offset_ms < length_of(view.book, spot.node)
  }

  claim if succeeds and result is :left_over(rest) { rest > 0 }

  // The spot that a note was entered from may have been turned off since.
  var heard: u32 = if view.has(:phrase, from.node) { from.offset_ms } else { 0 }
  var node = from.node, left = ms
  while left > heard {
    invariant is_target(view, :phrase, node) or (heard == 0 and left == ms)
    invariant if is_sound(view.book) {
      time_before(view, node) + heard - left == time_to(view, from) - ms
    }

    decreases node

    left -= heard
    found = view.last_before(:phrase, node)
    proof silence(view, if found is some(id) { id + 1 } else { 0 }, node)
    node = found else return :left_over(left)
    heard = clip_at(view, node).length_ms
  }

  :reached(Spot { scope: from.scope, node, offset_ms: heard - u32(left) })
}

pub fn skip_ahead(view: View, trail: [Spot], ms: u64) -> Trail {
  claim if is_sound(view.book) and is_in_book(view, trail) { succeeds }
  claim if succeeds and is_playable(view, trail) { is_playable(view, result) }
  claim if succeeds {
    keeps_entries(trail, result) and enters_no_note(trail, result)
  }

  claim if succeeds { is_before_clip_end(view, result) }
  claim if succeeds and is_sound(view.book) and is_in_book(view, trail) {
    remaining(view, result) == max(0, remaining(view, trail) - ms)
      and result.is_empty() == (ms >= remaining(view, trail))
  }

  claim if succeeds and is_sound(view.book) and is_in_book(view, trail) {
    skipped_past_notes(view, trail, result, ms) and returns_after(view, trail, result, ms)
  }

  var left = ms
  for at, spot in reverse trail {
    invariant if is_sound(view.book) and is_in_book(view, trail) {
      remaining(view, trail[..at]) - left == remaining(view, trail) - ms
    }

    invariant if is_sound(view.book) and is_in_book(view, trail) and at < trail.size - 1 {
      returns_after(view, trail, [], ms)
    }

    proof time_is_left(view, trail[..at])
    match seek_ahead(view.under(spot.scope), spot, left) {
      :reached(found) => return trail[..at] + [found]
      :left_over(rest) => left = rest
    }
  }

  []
}

pub fn seek_ahead(view: View, from: Spot, ms: u64) -> Seek {
  claim if is_sound(view.book)
      and is_under(view.book, view.top, from.node)
      and from.offset_ms <= length_of(view.book, from.node) {
    succeeds
  }

  claim if succeeds and result is :reached(spot) {
    spot.scope == from.scope
      and is_target(view, :phrase, spot.node)
      and spot.offset_ms < length_of(view.book, spot.node)
  }

  claim if succeeds and is_sound(view.book) {
    match result {
      :reached(spot) =>
        time_to(view, spot) == time_to(view, from) + ms and time_from(view, spot) > 0
      :left_over(rest) => rest == ms - time_from(view, from)
    }
  }

  claim if succeeds
      and is_target(view, :phrase, from.node)
      and from.offset_ms + ms < length_of(view.book, from.node) {
    result is :reached(spot) and spot.node == from.node and spot.offset_ms == from.offset_ms + ms
  }

  var found = view.first_from(:phrase, from.node), left = ms
  while found is some(node) {
    invariant if found is some(id) { id >= from.node }
    invariant if is_target(view, :phrase, from.node)
        and from.offset_ms + ms < length_of(view.book, from.node) {
      found == from.node and left == ms
    }

    invariant if is_sound(view.book) {
      time_to(view, from) + ms - left
        == if found == from.node {
          time_to(view, from)
        } else {
          time_before(view, if found is some(id) { id } else { past_all() })
        }
    }

    invariant if found is some(id) { is_target(view, :phrase, id) }
    decreases if found is some(id) { 1 + u64.max_value() - id } else { 0 }

    heard: u32 = if node == from.node { from.offset_ms } else { 0 }
    unheard = clip_at(view, node, heard).length_ms - heard
    proof time_grows(view, node + 1, past_all())
    if left < unheard {
      return :reached(Spot { scope: from.scope, node, offset_ms: heard + u32(left) })
    }

    left -= unheard
    found = view.first_after(:phrase, node)
    proof silence(view, node + 1, if found is some(id) { id } else { past_all() })
  }

  :left_over(left)
}
