// Works out what plays next as a listener moves through a talking book.
//
// The player keeps the audio and the document. It answers `Document`'s operations, and plays the
// cue that each move returns. A move that fails leaves the reader as it was.

must not panic

part proofs/talkbook

import ./document { BookId, Clip, Document, Kind, NodeId, Problem }
import ./jumps
import ./landings {
  after_phrase, before_phrase, book_start, can_escape, escaped, first_target, has_left, in_text,
  is_only_reference, jump_ahead, jump_back, reference_at, resumed, start_at, start_of_note,
  went_ahead, went_back,
}
import ./moves { Spot, Trail, clip_at }
import ./place { Memo, Place, describe }
import ./rules {
  book_length, elapsed, enters_no_note, is_at_percent, is_at_time, is_before_clip_end, is_node,
  is_in_book, is_playable, is_sound, is_target, is_under, keeps_entries, length_of, remaining,
  returns_after, returns_exactly, rewound_past_notes, skipped_past_notes,
}
import ./times { Times, Timings }
import ./walk { View }

// The player may look a node up unchecked, since it's only asked about those that it has.
claim before Document.kind(book, node) { is_node(book, node) }
claim before Document.clip(book, node) { is_node(book, node) }
claim before Document.heading_level(book, node) { is_node(book, node) }
claim before Document.page_number(book, node) { is_node(book, node) }

// Play `clip`, from `offset_ms` after its beginning.
pub data Cue { node: NodeId, clip: Clip, offset_ms: u32, place: Place }

pub type Playback = play(Cue) | end_of_book

pub data Bookmark { node: NodeId, offset_ms: u32 }

// One listener's place in one book, and the kinds that they've turned off.
pub type Reader {
  view: View,
  trail: Trail,
  memo: Memo = Memo {},
  timings: Timings = Timings {},
  remembered: Departure? = none,
}

// The place that the last jump or undo left, whose phrase may be turned off by now. Its memo goes
// with it, so that undoing doesn't search what's between the two places.
data Departure { trail: Trail, memo: Memo }

// This is true of every reader that a caller can have.
spec fn Reader.is_valid(self) -> Bool {
  is_playable(@view, @trail)
    and @memo.fits(@view)
    and @timings.fits(@view)
    and if @remembered is some(back) { is_in_book(@view, back.trail) and back.memo.fits(@view) }
}

// Each method that edits a reader claims `may_follow`, `is_move_from` or `is_undo_from`, and says
// what it remembers. test/header.sh checks that none is left out. A `claim every pub method` would
// be shorter, but the C header lists such a claim as not proved even when it is.

// The call ends in an enabled phrase or at the end of the book, and it doesn't change the place
// that an open note will return to.
spec fn Reader.may_follow(self, before: Reader) -> Bool {
  (not before.is_valid() or @is_valid()) and keeps_entries(before.trail, @trail)
}

// Nor does it enter a note, or turn a kind on or off.
spec fn Reader.is_move_from(self, before: Reader) -> Bool {
  @may_follow(before) and enters_no_note(before.trail, @trail) and @view == before.view
}

// An undo ends in an enabled phrase or at the end of the book too. It only opens notes that were
// open at the remembered place, and they return to where they would have then.
spec fn Reader.is_undo_from(self, before: Reader) -> Bool {
  (not before.is_valid() or @is_valid())
    and @view == before.view
    and before.remembered is some(back)
    and keeps_entries(back.trail, @trail)
    and enters_no_note(back.trail, @trail)
}

spec fn Reader.remembers(self, trail: Trail) -> Bool { @remembered?.trail == trail }

spec fn Reader.remembers_the_same(self, before: Reader) -> Bool {
  @remembered?.trail == before.remembered?.trail
}

// The player is told to play the reader's own spot, from the clip that the player gave for it, and
// under the right heading and page.
spec fn Reader.answers(self, answer: Playback) -> Bool {
  spot = @trail.last() else return answer is :end_of_book
  answer is :play(cue)
    and cue.node == spot.node
    and cue.offset_ms == spot.offset_ms
    and cue.clip == Document.clip(@view.book, spot.node)
    and if is_sound(@view.book) and @is_valid() { cue.place.locates(@view, @trail) }
}

// Starts at the first phrase of the book under `root`, with every kind turned on.
export fn Reader.open(book: BookId, root: NodeId) -> Reader fails Problem {
  claim terminates
  claim if is_sound(book) and is_node(book, root) { succeeds }
  claim if succeeds {
    result.view == View { book, top: root } and result.trail.size <= 1 and result.remembered is none
  }

  claim if succeeds and is_sound(book) {
    every other: NodeId {
      if is_target(result.view, :phrase, other) {
        result.trail.first() is some(spot) and spot.node <= other and spot.offset_ms == 0
      }
    }
  }

  claim if succeeds { result.is_valid() }

  view = View { book, top: root }
  var reader = Reader { view, trail: [] }
  _ = reader.arrive(:step, moves.start(view))
  reader
}

// What to play now.
export fn Reader.current(self) -> Playback fails Problem {
  claim terminates
  claim if succeeds { @answers(result) }
  claim if @is_valid() { succeeds }

  playback(@view, @trail, @memo).0
}

// The place to save for `go_to`. While notes are open, it's where the first of them was entered
// from. Returns none at the end of the book.
export fn Reader.bookmark(self) -> Bookmark? {
  claim result
    == @trail.first().map(spot => Bookmark { node: spot.node, offset_ms: spot.offset_ms })

  spot = try @trail.first()
  Bookmark { node: spot.node, offset_ms: spot.offset_ms }
}

// How much is behind and ahead of the listener. Chapters are divided by the headings of this level
// or a higher one. It moves nothing, and only edits the reader to keep what it has measured.
export fn Reader.times(edit self, level: u8) -> Times fails Problem {
  claim if fails { identical(self, old self) }
  claim @is_move_from(old self)
  claim @remembers_the_same(old self)
  claim terminates
  claim @trail == old @trail and identical(@memo, old @memo)
  claim if (old self).is_valid() { succeeds }
  claim if succeeds and is_sound(@view.book) and (old self).is_valid() {
    result.measures(@view, @trail, level)
  }

  @timings.measure(@view, @trail, @memo.region, level)
}

// Records how much of the current clip has been heard. Call it whenever the listener interrupts a
// clip, before the move that they asked for. At the end of the book, only 0 is accepted.
export fn Reader.played_to(edit self, offset_ms: u32) fails Problem {
  claim if fails { identical(self, old self) }
  claim @is_move_from(old self)
  claim @remembers_the_same(old self)
  claim if succeeds and (old @trail).last() is some(spot) {
    @trail == (old @trail)[..(old @trail).size - 1] + [Spot { ..spot, offset_ms }]
  }

  claim terminates
  claim if (old @trail).is_empty() { @trail.is_empty() }
  claim if (old self).is_valid() {
    length = if (old @trail).last() is some(spot) { length_of(@view.book, spot.node) } else { 0 }
    if offset_ms <= length { succeeds } else { fails :past_end_of_clip }
  }

  length_ms = if @trail.last() is some(spot) { clip_at(@view, spot.node).length_ms } else { 0 }
  if offset_ms > length_ms { fail :past_end_of_clip }
  if not @trail.is_empty() { @trail[@trail.size - 1].offset_ms = offset_ms }
}

// Call this when a clip has finished, or when the listener skips the rest of it. After the last
// phrase of a note that was followed, it returns to the place that the note was entered from.
export fn Reader.next_phrase(edit self) -> Playback fails Problem {
  claim if fails { identical(self, old self) }
  claim @is_move_from(old self)
  claim @remembers_the_same(old self)
  claim if is_sound(@view.book) and (old self).is_valid() { succeeds }
  claim terminates
  claim if succeeds { @answers(result) }
  claim if succeeds { returns_exactly(@view, old @trail, @trail) }
  claim if succeeds and (old @trail).is_empty() { @trail.is_empty() }

  // Unless the note or the book has ended, it's at the start of a later phrase in the same one. No
  // enabled phrase is passed over.
  claim if succeeds and (old @trail).last() is some(from) {
    @trail.size <= (old @trail).size
      and if @trail.size == (old @trail).size {
        @trail.last() is some(to)
          and to.scope == from.scope
          and to.node > from.node
          and to.offset_ms == 0
      }
  }

  claim if succeeds and is_sound(@view.book) and (old @trail).last() is some(from) {
    every other: NodeId {
      if other > from.node and is_target(@view.under(from.scope), :phrase, other) {
        @trail.size == (old @trail).size and @trail[@trail.size - 1].node <= other
      }
    }
  }

  claim if succeeds and is_sound(@view.book) { @trail == after_phrase(@view, old @trail) }

  // The time that's left is used up by just what's played.
  claim if succeeds
      and is_sound(@view.book)
      and (old self).is_valid()
      and (old @trail).last() is some(from) {
    remaining(@view, old @trail) - remaining(@view, @trail)
      == length_of(@view.book, from.node) - from.offset_ms
  }

  proof moves.plays_the_rest(@view, @trail)
  @arrive(:step, moves.next_phrase(@view, @trail))
}

// Goes to the start of the phrase before this one, or of this one if it's the book's first.
export fn Reader.previous_phrase(edit self) -> Playback fails Problem {
  claim if fails { identical(self, old self) }
  claim @is_move_from(old self)
  claim @remembers_the_same(old self)
  claim if is_sound(@view.book) and (old self).is_valid() { succeeds }
  claim terminates
  claim if succeeds { @answers(result) }
  claim if succeeds and is_sound(@view.book) { @trail == before_phrase(@view, old @trail) }

  @arrive(:step, moves.previous_phrase(@view, @trail))
}

// Goes back by `ms` of enabled material, or to the book's start if there's less than that. Past the
// start of a note that was followed, it goes on back from the place that the note was entered from.
export fn Reader.rewind(edit self, ms: u64) -> Playback fails Problem {
  claim if fails { identical(self, old self) }
  claim @is_move_from(old self)
  claim @remembers_the_same(old self)
  claim if is_sound(@view.book) and (old self).is_valid() { succeeds }
  claim terminates
  claim if succeeds { @answers(result) }
  claim if succeeds and is_sound(@view.book) and (old self).is_valid() {
    elapsed(@view, @trail) == max(0, elapsed(@view, old @trail) - ms)
      and rewound_past_notes(@view, old @trail, @trail, ms)
      and if ms > elapsed(@view, old @trail) { @trail == book_start(@view) }
  }

  claim if succeeds and ms > 0 and (old self).is_valid() { is_before_clip_end(@view, @trail) }
  claim if ms == 0 { @trail == old @trail }

  @arrive(:step, moves.rewind(@view, @trail, ms))
}

// Goes to where continuous play would be after `ms`.
export fn Reader.skip_ahead(edit self, ms: u64) -> Playback fails Problem {
  claim if fails { identical(self, old self) }
  claim @is_move_from(old self)
  claim @remembers_the_same(old self)
  claim if is_sound(@view.book) and (old self).is_valid() { succeeds }
  claim terminates
  claim if succeeds { @answers(result) }
  claim if succeeds { is_before_clip_end(@view, @trail) }
  claim if succeeds and is_sound(@view.book) and (old self).is_valid() {
    remaining(@view, @trail) == max(0, remaining(@view, old @trail) - ms)
      and @trail.is_empty() == (ms >= remaining(@view, old @trail))
      and skipped_past_notes(@view, old @trail, @trail, ms)
      and returns_after(@view, old @trail, @trail, ms)
  }

  @arrive(:step, moves.skip_ahead(@view, @trail, ms))
}

// Enters the note of the reference that's playing, or else of the latest one in this paragraph. One
// with no clip of its own counts from the start of the phrase that it's read in. It works even
// while notes are turned off, and from inside another note.
export fn Reader.follow_note(edit self) -> Playback fails Problem {
  claim if fails { identical(self, old self) }
  claim @may_follow(old self) and @view == old @view
  claim @remembers_the_same(old self)
  claim terminates
  claim if succeeds { @answers(result) }
  claim if succeeds { @trail.size == (old @trail).size + 1 }
  claim if is_sound(@view.book) and (old self).is_valid() {
    if reference_at(@view, old @trail) is some(reference) {
      if start_of_note(@view, reference) is some(start) {
        succeeds and @trail == old @trail + [start]
      } else {
        fails :no_note
      }
    } else {
      fails :no_reference
    }
  }

  // A sentence with just one reference never gives another's note, or says that it has none.
  claim if is_sound(@view.book) and (old self).is_valid() {
    every reference: NodeId {
      if is_only_reference(@view, old @trail, reference) {
        if succeeds { @trail.last() == start_of_note(@view, reference) } else { fails :no_note }
      }
    }
  }

  @arrive(:step, moves.follow_note(@view, @trail))
}

// Leaves the innermost list, table, sidebar or note, for what would play when it ended.
export fn Reader.escape(edit self) -> Playback fails Problem {
  claim if fails { identical(self, old self) }
  claim @is_move_from(old self)
  claim @remembers_the_same(old self)
  claim terminates
  claim if succeeds { @answers(result) }
  claim if succeeds { returns_exactly(@view, old @trail, @trail) }
  claim if is_sound(@view.book) and (old self).is_valid() {
    if can_escape(@view, old @trail) {
      succeeds and @trail == escaped(@view, old @trail) and has_left(@view, old @trail, @trail)
    } else {
      fails :nothing_to_escape
    }
  }

  @arrive(:step, moves.escape(@view, @trail))
}

// Goes to the next heading of this level or a higher one, so 1 finds chapters and 255 any heading.
export fn Reader.next_heading(edit self, level: u8) -> Playback fails Problem {
  claim if fails { identical(self, old self) }
  claim @is_move_from(old self)
  claim if succeeds { @remembers(old @trail) }
  claim terminates
  claim if succeeds { @answers(result) }
  claim if is_sound(@view.book) and (old self).is_valid() {
    if jump_ahead(@view, old @trail, @view.for_headings(), :heading_down_to(level)) is some(spot) {
      succeeds and @trail == [spot]
    } else {
      fails :not_found
    }
  }

  claim if succeeds { went_ahead(old @trail, @trail) }

  @arrive(:jump, jumps.to_next(@view, @trail, @view.for_headings(), :heading_down_to(level)))
}

// Goes back to the latest such heading, or to the one before it if this is its first phrase.
export fn Reader.previous_heading(edit self, level: u8) -> Playback fails Problem {
  claim if fails { identical(self, old self) }
  claim @is_move_from(old self)
  claim if succeeds { @remembers(old @trail) }
  claim terminates
  claim if succeeds { @answers(result) }
  claim if is_sound(@view.book) and (old self).is_valid() {
    if jump_back(@view, old @trail, @view.for_headings(), :heading_down_to(level)) is some(spot) {
      succeeds and @trail == [spot]
    } else {
      fails :not_found
    }
  }

  claim if succeeds and is_sound(@view.book) { went_back(old @trail, @trail) }

  @arrive(:jump, jumps.to_previous(@view, @trail, @view.for_headings(), :heading_down_to(level)))
}

// Goes to the first enabled phrase from the next page on.
export fn Reader.next_page(edit self) -> Playback fails Problem {
  claim if fails { identical(self, old self) }
  claim @is_move_from(old self)
  claim if succeeds { @remembers(old @trail) }
  claim terminates
  claim if succeeds { @answers(result) }
  claim if is_sound(@view.book) and (old self).is_valid() {
    if jump_ahead(@view, old @trail, @view.for_pages(), :of_kind(:page)) is some(spot) {
      succeeds and @trail == [spot]
    } else {
      fails :not_found
    }
  }

  claim if succeeds { went_ahead(old @trail, @trail) }

  @arrive(:jump, jumps.to_next(@view, @trail, @view.for_pages(), :of_kind(:page)))
}

// Goes back to the top of this page, or of the one before it if this is its first phrase.
export fn Reader.previous_page(edit self) -> Playback fails Problem {
  claim if fails { identical(self, old self) }
  claim @is_move_from(old self)
  claim if succeeds { @remembers(old @trail) }
  claim terminates
  claim if succeeds { @answers(result) }
  claim if is_sound(@view.book) and (old self).is_valid() {
    if jump_back(@view, old @trail, @view.for_pages(), :of_kind(:page)) is some(spot) {
      succeeds and @trail == [spot]
    } else {
      fails :not_found
    }
  }

  claim if succeeds and is_sound(@view.book) { went_back(old @trail, @trail) }

  @arrive(:jump, jumps.to_previous(@view, @trail, @view.for_pages(), :of_kind(:page)))
}

// Goes to the first page that has this number.
export fn Reader.go_to_page(edit self, number: u32) -> Playback fails Problem {
  claim if fails { identical(self, old self) }
  claim @is_move_from(old self)
  claim if succeeds { @remembers(old @trail) }
  claim terminates
  claim if succeeds { @answers(result) }
  claim if is_sound(@view.book) and (old self).is_valid() {
    if start_at(@view, first_target(@view.for_pages(), :page_numbered(number), 0)) is some(spot) {
      succeeds and @trail == [spot]
    } else {
      fails :not_found
    }
  }

  @arrive(:jump, jumps.to_page(@view, number))
}

// Goes to a bookmark, or an entry in the contents. If the node isn't an enabled phrase, it goes to
// the start of the next one, and the offset isn't used.
export fn Reader.go_to(edit self, node: NodeId, offset_ms: u32) -> Playback fails Problem {
  claim if fails { identical(self, old self) }
  claim @is_move_from(old self)
  claim if succeeds { @remembers(old @trail) }
  claim terminates
  claim if succeeds { @answers(result) }
  claim if is_sound(@view.book) and (old self).is_valid() {
    if not is_under(@view.book, @view.top, node) {
      fails :unknown_node(node)
    } else if not is_target(@view, :phrase, node) {
      succeeds and @trail == in_text(@view, first_target(@view, :phrase, node))
    } else if offset_ms <= length_of(@view.book, node) {
      succeeds and @trail == [Spot { scope: @view.top, node, offset_ms }]
    } else {
      fails :past_end_of_clip
    }
  }

  @arrive(:jump, jumps.to_bookmark(@view, node, offset_ms))
}

// Goes to where `ms` of the book is behind. Between two phrases, that's the start of the later one.
export fn Reader.go_to_time(edit self, ms: u64) -> Playback fails Problem {
  claim if fails { identical(self, old self) }
  claim @is_move_from(old self)
  claim if succeeds { @remembers(old @trail) }
  claim terminates
  claim if succeeds { @answers(result) }
  claim if is_sound(@view.book) and (old self).is_valid() {
    if ms <= book_length(@view) {
      succeeds and is_at_time(@view, @trail, ms)
    } else {
      fails :not_found
    }
  }

  // The time of any moment in the book's own text leads back to that very moment.
  claim if is_sound(@view.book) and (old self).is_valid() {
    every spot: Spot {
      if is_playable(@view, [spot]) and is_at_time(@view, [spot], ms) {
        succeeds and @trail == [spot]
      }
    }
  }

  proof moves.has_one_moment(@view, ms)
  @arrive(:jump, jumps.to_time(@view, ms))
}

// Goes to the first millisecond where at least this percentage of the book is behind.
export fn Reader.go_to_percent(edit self, percent: u32) -> Playback fails Problem {
  claim if fails { identical(self, old self) }
  claim @is_move_from(old self)
  claim if succeeds { @remembers(old @trail) }
  claim terminates
  claim if succeeds { @answers(result) }
  claim if percent > 100 { fails :not_found }
  claim if is_sound(@view.book)
      and (old self).is_valid()
      and percent <= 100
      and book_length(@view) <= u64.max_value() {
    succeeds and is_at_percent(@view, @trail, percent)
  }

  @arrive(:jump, jumps.to_percent(@view, percent))
}

// Returns to the place that the last jump left, with the notes that were open there, and remembers
// this one instead. If its phrase has been turned off, play goes on at the next one that's enabled.
export fn Reader.undo_jump(edit self) -> Playback fails Problem {
  claim if fails { identical(self, old self) }
  claim if succeeds { @is_undo_from(old self) }
  claim if succeeds { @remembers(old @trail) }
  claim terminates
  claim if succeeds { @answers(result) }
  claim if (old @remembered) is none { fails :not_found }

  // No damage is in the way of a place that's still enabled.
  claim if (old self).is_valid()
      and (old @remembered) is some(place)
      and is_playable(@view, place.trail) {
    succeeds and @trail == place.trail
  }

  claim if is_sound(@view.book) and (old self).is_valid() and (old @remembered) is some(place) {
    succeeds and @trail == resumed(@view, place.trail)
  }

  back = @remembered else fail Problem.not_found
  @arrive(:undo, moves.resume(@view, back.trail))
}

// Turns a kind on or off, with all that's inside it. If that hides the current phrase, play goes on
// at the next one that's enabled.
export fn Reader.set_enabled(edit self, kind: Kind, is_enabled: Bool) -> Playback fails Problem {
  claim if fails { identical(self, old self) }
  claim @may_follow(old self) and enters_no_note(old @trail, @trail)
  claim @remembers_the_same(old self)
  claim if is_sound(@view.book) and (old self).is_valid() { succeeds }
  claim terminates
  claim if succeeds { @answers(result) }
  claim if succeeds {
    every other: Kind {
      @view.off[Int(other)]
        == if other == kind { not is_enabled } else { (old @view).off[Int(other)] }
    }
  }

  claim if succeeds and is_sound(@view.book) { @trail == resumed(@view, old @trail) }
  claim if succeeds { returns_exactly(@view, old @trail, @trail) }
  claim @view.book == old @view.book and @view.top == old @view.top

  view = @view.with_kind(kind, is_enabled)
  trail = moves.resume(view, @trail)
  if view == @view { return @arrive(:step, trail) }

  // Memos and timings only hold for one view, so a fresh reader takes over, with just the places.
  var fresh = Reader { view, trail: [] }
  answer = fresh.arrive(:step, trail)
  if @remembered.take() is some(back) {
    fresh.remembered = Departure { trail: back.trail, memo: Memo {} }
  }

  self = fresh
  answer
}

// A jump or an undo remembers the place that it leaves, and any other move is a step.
type Way = step | jump | undo

// Every move ends here. Nothing is changed until all that can fail has been done.
fn Reader.arrive(edit self, way: Way, take trail: Trail) -> Playback {
  last = if way is :undo and @remembered is some(back) { back.memo } else { @memo }
  (answer, memo) = playback(@view, trail, last)
  left = Departure { trail: replace(edit @trail, trail), memo: replace(edit @memo, memo) }
  if way is not :step { @remembered = left }
  answer
}

fn playback(view: View, trail: [Spot], last: Memo) -> (Playback, Memo) {
  spot = trail.last() else return (:end_of_book, last)
  (place, memo) = describe(view, trail, last)
  clip = clip_at(view, spot.node, spot.offset_ms)
  (:play(Cue { node: spot.node, clip, offset_ms: spot.offset_ms, place }), memo)
}
