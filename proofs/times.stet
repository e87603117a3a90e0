// Why the walks that are kept from one question to the next give the exact times.

part of times

pub spec fn Timings.fits(self, view: View) -> Bool {
  opaque
  (if @book is some(gauge) { gauge.fits(view) })
    and (every level, chapter in @chapters { chapter.fits(view, level) })
    and every note, gauge in @notes { gauge.fits(view.under(note)) }
}

spec fn Gauge.fits(self, view: View) -> Bool {
  @whole.fits(view, none) and @whole.is_from(view, view.top, none) and @here.fits(view, none)
}

spec fn Chapter.fits(self, view: View, level: u8) -> Bool {
  text = view.for_headings().own_text(view.top)
  is_up_to_date(text, :heading_down_to(level), @previous)
    and @next.fits(text, Target.heading_down_to(level))
    and @start.fits(view, none)
    and @end.fits(view, none)
}

// In a sound book, its edges are those of the node's chapter.
spec fn Chapter.is_around(self, view: View, level: u8, id: NodeId) -> Bool {
  if not is_sound(view.book) { return true }
  end = chapter_end(view, level, id + 1)
  @previous.finding is not :blocked(_)
    and @start.is_from(view, chapter_start(view, level, id), none)
    and if end == past_all() {
      @next.stop is :ended
    } else {
      @next.stop is :found(_) and @end.is_from(view, u64(end), none)
    }
}

spec fn is_in_text(view: View, spot: Spot?) -> Bool {
  is_under(view.book, view.top, view.top)
    and if spot is some(at) {
      is_under(view.book, view.top, at.node) and at.offset_ms <= length_of(view.book, at.node)
    }
}

spec fn time_at(view: View, spot: Spot?) -> Int {
  if spot is some(at) { time_to(view, at) } else { time_before(view, past_all()) }
}

spec fn Mark.is_at(self, view: View, time: Int) -> Bool {
  @stop is :ended and @left_ms == book_length(view) - time
}

// A spot is neither before its text's start nor after its end.
proof fn is_within(view: View, spot: Spot?) {
  claim time_before(view, view.top) == 0
  claim if is_in_text(view, spot) { time_at(view, spot) <= time_before(view, past_all()) }
}

proof fn is_in_book_text(view: View, trail: [Spot]) {
  spec behind = time_at(view, trail.first())
  claim if is_in_book(view, trail) {
    elapsed(view, outside_notes(trail)) == behind
      and remaining(view, outside_notes(trail)) == book_length(view) - behind
      and behind <= book_length(view)
  }
}

proof fn is_in_chapter(view: View, level: u8, spot: Spot) {
  spec (start, end) =
    (chapter_start(view, level, spot.node), chapter_end(view, level, spot.node + 1))
  claim if is_in_text(view, spot) {
    time_before(view, start) <= time_to(view, spot) <= time_before(view, end)
  }
}

proof fn is_in_own_text(view: View, id: NodeId) {
  decreases id
  claim is_shown(view.for_headings().own_text(view.top), id)
    == (is_shown(view.for_headings(), id) and structure_around(view, id) is none)

  if parent_of(view.book, id) is some(parent) and parent < id { is_in_own_text(view, parent) }
}

// The headings of the book's own text are those that divide it.
proof fn finds_edges(view: View, level: u8, id: NodeId) {
  spec text = view.for_headings().own_text(view.top)
  spec (previous, next) = (
    last_target(text, :heading_down_to(level), id),
    first_target(text, :heading_down_to(level), id + 1),
  )
  claim time_before(view, previous else view.top)
    == time_before(view, chapter_start(view, level, id))
  claim chapter_end(view, level, id + 1)
    == if next is some(found) { Int(found) } else { past_all() }

  prove every other: NodeId {
    is_target(text, :heading_down_to(level), other) == divides(view, level, other)
  } by {
    is_in_own_text(view, other)
  }
}
