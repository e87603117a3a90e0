// Works out how much enabled material is behind and ahead of the listener.
//
// Every time is the difference between two walks forward that stop at the same place. So it's only
// given if play could get from one of its ends to the other, whichever way the listener came.

part proofs/times

import ./document { NodeId }
import ./landings {
  chapter_end, chapter_start, divides, first_target, last_target, structure_around,
}
import ./moves { Spot, clip_at }
import ./rules {
  book_length, elapsed, outside_notes, is_in_book, is_shown, is_sound, is_target, is_under,
  length_of, parent_of, past_all, remaining, time_before, time_from, time_to,
}
import ./searches { Origin, Region, Search, is_up_to_date, search }
import ./walk { Run, Stop, Target, View }

// A time is left out if it needs a damaged link.
pub data Span { behind_ms: u64?, ahead_ms: u64? }

pub data Times {
  // While notes are open, the book and the chapter are counted from where the first was entered.
  book: Span,
  // How much of the book is behind, rounded down.
  percent: u8?,
  // There's no chapter at the end of the book, or if nothing is enabled.
  chapter: Span? = none,
  // The innermost note that has been followed, by itself.
  note: Span? = none,
  // The book is damaged at this node, and that's why a figure is left out.
  broken_link: NodeId? = none,
}

// The book's and the chapter's figures are those of the trail's first spot, and the note's are
// those of its last. No damage is reported.
pub spec fn Times.measures(self, view: View, trail: [Spot], level: u8) -> Bool {
  (behind, ahead) = (elapsed(view, outside_notes(trail)), remaining(view, outside_notes(trail)))
  @broken_link is none
    and @book.tells(behind, ahead)
    and tells_percent(@percent, behind, book_length(view))
    and (if trail.size == 0 or book_length(view) == 0 {
      @chapter is none
    } else {
      @chapter is some(chapter) and chapter.tells_chapter(view, trail[0], level)
    })
    and if trail.size <= 1 {
      @note is none
    } else {
      spot = trail[trail.size - 1]
      text = view.under(spot.scope)
      @note is some(note) and note.tells(time_to(text, spot), time_from(text, spot))
    }
}

spec fn Span.tells_chapter(self, view: View, spot: Spot, level: u8) -> Bool {
  opaque
  start = time_before(view, chapter_start(view, level, spot.node))
  end = time_before(view, chapter_end(view, level, spot.node + 1))
  @tells(time_to(view, spot) - start, end - time_to(view, spot))
}

spec fn tells_percent(percent: u8?, behind: Int, length: Int) -> Bool {
  opaque
  length > u64.max_value()
    or percent is some(told) and told == if length == 0 { 100 } else { 100 * behind / length }
}

// Each time is exact, and is only left out if no u64 holds it.
pub spec fn Span.tells(self, behind: Int, ahead: Int) -> Bool {
  (if @behind_ms is some(ms) { ms == behind } else { behind > u64.max_value() })
    and if @ahead_ms is some(ms) { ms == ahead } else { ahead > u64.max_value() }
}

// The walks that the last question made. Without them, each question would go through the whole
// book. They only hold for the view that they were made with.
pub data Timings {
  book: Gauge? = none,
  chapters: Map<u8, Chapter> = Map(),
  notes: Map<NodeId, Gauge> = Map(),
}

// The walks from the start of a text, and from the listener's phrase in it.
pub data Gauge { whole: Run, here: Run }

// For one level, the searches for the headings on either side, and the walks from those headings.
pub data Chapter { previous: Search, next: Run, start: Run, end: Run }

// A moment, given by how long play would go on from it, and where it would stop.
data Mark { node: NodeId, left_ms: i128 where -(1 << 32) <= it <= 1 << 96, stop: Stop }

type Figure = known(i128) | damaged(NodeId)

// The search for the chapter's heading starts from the trail's first spot, which is in `region`.
// Nothing is changed until all that can fail has been done.
pub fn Timings.measure(edit self, view: View, trail: [Spot], region: Region, level: u8) -> Times {
  claim terminates
  claim if fails { identical(self, old self) }
  claim if is_in_book(view, trail) and (old self).fits(view) {
    succeeds and @fits(view) and if is_sound(view.book) { result.measures(view, trail, level) }
  }

  spec is_exact = is_in_book(view, trail) and @fits(view) and is_sound(view.book)
  var damage: NodeId? = none
  (in_book, book, now) = measure_text(edit damage, view, trail.first(), @book)
  var times = Times { book: in_book, percent: percent_of(in_book) }
  proof is_in_book_text(view, trail)

  // Each figure is settled by itself, which keeps the search for the whole claim short.
  prove if is_exact {
    behind = elapsed(view, outside_notes(trail))
    damage is none
      and in_book.tells(behind, remaining(view, outside_notes(trail)))
      and tells_percent(times.percent, behind, book_length(view))
      and (in_book == Span { behind_ms: 0, ahead_ms: 0 }) == (book_length(view) == 0)
  }

  var chapter: Chapter? = none
  if trail.first() is some(spot) and in_book != Span { behind_ms: 0, ahead_ms: 0 } {
    from = Origin { node: spot.node, region }
    found = find_chapter(view, level, from, book.here, @chapters.get(level))
    times.chapter = span(edit damage, found.behind(now), found.ahead(view, now))
    proof is_in_chapter(view, level, spot)
    prove if is_exact {
      damage is none and times.chapter is some(told) and told.tells_chapter(view, spot, level)
    }

    chapter = found
  }

  if trail.size > 1 {
    spot = trail[trail.size - 1]
    text = view.under(spot.scope)
    (in_note, note, _) = measure_text(edit damage, text, spot, @notes.get(spot.scope))
    prove if is_exact {
      damage is none and in_note.tells(time_to(text, spot), time_from(text, spot))
    }

    times.note = in_note
    @notes[spot.scope] = note
  }

  if chapter is some(found) { @chapters[level] = found }
  @book = book
  Times { ..times, broken_link: damage }
}

// The times in the book or a note, and the listener's mark there. With no spot, that's its end.
fn measure_text(
  edit damage: NodeId?,
  view: View,
  spot: Spot?,
  known: Gauge?,
) -> (Span, Gauge, Mark) {
  claim terminates
  claim if is_in_text(view, spot) and (if known is some(gauge) { gauge.fits(view) }) {
    succeeds
      and result.1.fits(view)
      and if is_sound(view.book) {
        behind = time_at(view, spot)
        damage == old damage
          and result.0.tells(behind, book_length(view) - behind)
          and result.2.is_at(view, behind)
      }
  }

  whole = known?.whole else view.run_from(view.top, none)
  var here = known?.here else whole, now = end_of(view)
  if spot is some(at) {
    // The spot that a note was entered from may have been turned off since.
    heard: u32 = if view.has(:phrase, at.node) { at.offset_ms } else { 0 }
    if heard > 0 { _ = clip_at(view, at.node, heard) }  // This reports a clip that has shrunk.
    here = view.run_from(at.node, here)
    now = Mark { ..mark(here), left_ms: here.ms - heard }
  }

  proof is_within(view, spot)
  in_text = span(edit damage, between(mark(whole), now), between(now, end_of(view)))
  (in_text, Gauge { whole, here }, now)
}

// Only a heading in the book's own text divides chapters. A walk from an edge that isn't found
// stays where it was, so that it doesn't have far to go when the next one is.
fn find_chapter(view: View, level: u8, from: Origin, here: Run, known: Chapter?) -> Chapter {
  claim terminates
  claim if is_under(view.book, view.top, from.node)
      and here.fits(view, none)
      and (if known is some(last) { last.fits(view, level) }) {
    succeeds and result.fits(view, level) and result.is_around(view, level, from.node)
  }

  (text, heading) = (view.for_headings().own_text(view.top), Target.heading_down_to(level))
  previous = search(text, heading, from, known?.previous)
  next = text.run_from(from.node, known?.next, heading)

  proof finds_edges(view, level, from.node)
  var start = known?.start else here, end = known?.end else here
  match previous.finding {
    :found(node) => start = view.run_from(node, start)
    :nothing => start = view.run_from(view.top, start)
    :blocked(_) => {}
  }

  if next.stop is :found(node) { end = view.run_from(node, end) }
  Chapter { previous, next, start, end }
}

fn Chapter.behind(self, now: Mark) -> Figure {
  if @previous.finding is :blocked(damage) { return :damaged(damage.broken_link) }
  between(mark(@start), now)
}

fn Chapter.ahead(self, view: View, now: Mark) -> Figure {
  if @next.stop is :blocked(damage) { return :damaged(damage.broken_link) }
  between(now, if @next.stop is :found(_) { mark(@end) } else { end_of(view) })
}

fn mark(run: Run) -> Mark { Mark { node: run.from, left_ms: run.ms, stop: run.stop } }
fn end_of(view: View) -> Mark { Mark { node: view.top, left_ms: 0, stop: :ended } }

fn between(earlier: Mark, later: Mark) -> Figure {
  if earlier.stop != later.stop {
    if earlier.stop is :blocked(damage) { return :damaged(damage.broken_link) }
    if later.stop is :blocked(damage) { return :damaged(damage.broken_link) }
  }

  // Links that are damaged to match can lead a walk past the later mark, without coming to it.
  if earlier.left_ms < later.left_ms { return :damaged(later.node) }
  :known(earlier.left_ms - later.left_ms)
}

fn span(edit damage: NodeId?, behind: Figure, ahead: Figure) -> Span {
  Span { behind_ms: tell(edit damage, behind), ahead_ms: tell(edit damage, ahead) }
}

// Keeps the first damage that a figure is left out for. No recording is too long for a u64.
fn tell(edit damage: NodeId?, figure: Figure) -> u64? {
  match figure {
    :known(ms) => u64.of(ms)
    :damaged(node) => {
      damage = damage else node
      none
    }
  }
}

fn percent_of(book: Span) -> u8? {
  claim every behind: Int {
    every length: Int {
      if 0 <= behind <= length and book.tells(behind, length - behind) {
        tells_percent(result, behind, length)
      }
    }
  }

  ahead = try book.ahead_ms
  if ahead == 0 { return 100 }
  behind: i128 = try book.behind_ms
  u8(behind * 100 / (behind + ahead))
}
