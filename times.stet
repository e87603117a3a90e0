// Works out how much enabled material is behind and ahead of the listener.
//
// Every time is the difference between two walks forward that stop at the same place. So it's only
// given if play could get from one of its ends to the other, whichever way the listener came.

import ./document { NodeId }
import ./moves { Spot, clip_at }
import ./place { Search, search }
import ./walk { Run, Stop, Target, View }

// A time is left out if it needs a damaged link.
pub data Span { behind_ms: u64?, ahead_ms: u64? }

pub data Times {
  // While notes are open, the book and the chapter are counted from where the first was entered.
  book: Span,
  // How much of the book is behind, rounded down.
  percent: u8?,
  // There's no chapter at the end of the book, or if nothing is enabled.
  chapter: Span? = none,
  // The innermost note that has been followed, by itself.
  note: Span? = none,
  // The book is damaged at this node, and that's why a figure is left out.
  broken_link: NodeId? = none,
}

// The walks that the last question made. Without them, each question would go through the whole
// book. They only hold for the view that they were made with.
pub data Timings {
  book: Gauge? = none,
  chapters: Map<u8, Chapter> = Map(),
  notes: Map<NodeId, Gauge> = Map(),
}

// The walks from the start of a text, and from the listener's phrase in it.
pub data Gauge { whole: Run, here: Run }

// For one level, the searches for the headings on either side, and the walks from those headings.
pub data Chapter { previous: Search, next: Run, start: Run, end: Run }

// A moment, given by how long play would go on from it, and where it would stop.
data Mark { node: NodeId, left_ms: i128, stop: Stop }

type Figure = known(i128) | damaged(NodeId)

// Nothing is changed until all that can fail has been done.
pub fn Timings.measure(edit self, view: View, trail: [Spot], level: u8) -> Times {
  var damage: NodeId? = none
  (book, now) = locate(view, trail.first(), @book)
  in_book = span(edit damage, between(mark(book.whole), now), between(now, end_of(view)))
  var times = Times { book: in_book, percent: percent_of(in_book) }

  var chapter: Chapter? = none
  if trail.first() is some(spot) and in_book != Span { behind_ms: 0, ahead_ms: 0 } {
    found = find_chapter(view, level, spot.node, book.here, @chapters.get(level))
    times.chapter = span(edit damage, found.behind(now), found.ahead(view, now))
    chapter = found
  }

  if trail.size > 1 {
    spot = trail[trail.size - 1]
    text = view.under(spot.scope)
    (note, here) = locate(text, spot, @notes.get(spot.scope))
    times.note = span(edit damage, between(mark(note.whole), here), between(here, end_of(text)))
    @notes[spot.scope] = note
  }

  if chapter is some(found) { @chapters[level] = found }
  @book = book
  Times { ..times, broken_link: damage }
}

// Finds the spot in the book or a note. With no spot, the listener is at its end.
fn locate(view: View, spot: Spot?, known: Gauge?) -> (Gauge, Mark) {
  whole = known?.whole else view.run_from(view.top, none)
  last = known?.here else whole
  at = spot else return (Gauge { whole, here: last }, end_of(view))

  _ = clip_at(view, at.node, at.offset_ms)  // This reports a clip that has shrunk.
  here = view.run_from(at.node, last)

  // The spot that a note was entered from may have been turned off since.
  heard: u32 = if view.has(:phrase, at.node) { at.offset_ms } else { 0 }
  (Gauge { whole, here }, Mark { ..mark(here), left_ms: here.ms - heard })
}

// Only a heading in the book's own text divides chapters. A walk from an edge that isn't found
// stays where it was, so that it doesn't have far to go when the next one is.
fn find_chapter(view: View, level: u8, id: NodeId, here: Run, known: Chapter?) -> Chapter {
  (text, heading) = (view.for_headings().own_text(view.top), Target.heading_down_to(level))
  previous = search(text, heading, id, known?.previous)
  next = text.run_from(id, known?.next, heading)

  var start = known?.start else here, end = known?.end else here
  if previous.broken_link is none { start = view.run_from(previous.found else view.top, start) }
  if next.stop is :found(node) { end = view.run_from(node, end) }
  Chapter { previous, next, start, end }
}

fn Chapter.behind(self, now: Mark) -> Figure {
  if @previous.broken_link is some(node) { :damaged(node) } else { between(mark(@start), now) }
}

fn Chapter.ahead(self, view: View, now: Mark) -> Figure {
  if @next.stop is :blocked(damage) { return :damaged(damage.broken_link) }
  between(now, if @next.stop is :found(_) { mark(@end) } else { end_of(view) })
}

fn mark(run: Run) -> Mark { Mark { node: run.from, left_ms: run.ms, stop: run.stop } }
fn end_of(view: View) -> Mark { Mark { node: view.top, left_ms: 0, stop: :ended } }

fn between(earlier: Mark, later: Mark) -> Figure {
  if earlier.stop != later.stop {
    if earlier.stop is :blocked(damage) { return :damaged(damage.broken_link) }
    if later.stop is :blocked(damage) { return :damaged(damage.broken_link) }
  }

  // Links that are damaged to match can lead a walk past the later mark, without coming to it.
  if earlier.left_ms < later.left_ms { return :damaged(later.node) }
  :known(earlier.left_ms - later.left_ms)
}

fn span(edit damage: NodeId?, behind: Figure, ahead: Figure) -> Span {
  Span { behind_ms: tell(edit damage, behind), ahead_ms: tell(edit damage, ahead) }
}

// Keeps the first damage that a figure is left out for. No recording is too long for a u64.
fn tell(edit damage: NodeId?, figure: Figure) -> u64? {
  match figure {
    :known(ms) => u64.of(ms)
    :damaged(node) => {
      damage = damage else node
      none
    }
  }
}

fn percent_of(book: Span) -> u8? {
  ahead = try book.ahead_ms
  if ahead == 0 { return 100 }
  behind: i128 = try book.behind_ms
  u8(behind * 100 / (behind + ahead))
}
