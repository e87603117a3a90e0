// Works out jumps to a heading, a page, a bookmark or a time. A jump closes any notes that are
// open, and starts from the place that the first of them was entered from.
//
// `marks` is the view in which to look for the heading or page. It shows all that `view` does.

import ./document { NodeId, Problem }
import ./moves { Spot, Trail, clip_at, seek_ahead }
import ./rules { book_length, is_at_time, is_node, is_playable, is_sound }
import ./walk { Target, View }

pub fn to_next(view: View, trail: [Spot], marks: View, target: Target) -> Trail {
  spot = trail.first() else fail Problem.not_found
  land(view, marks.first_after(target, spot.node))
}

// The search starts from the phrase before this one. Otherwise a page whose number isn't read out
// would be found again and again.
pub fn to_previous(view: View, trail: [Spot], marks: View, target: Target) -> Trail {
  found = if trail.first() is some(spot) {
    view.last_before(:phrase, spot.node)
  } else {
    view.last(:phrase)
  }

  earlier = found else fail Problem.not_found
  land(view, marks.last_up_to(target, earlier))
}

pub fn to_page(view: View, number: u32) -> Trail {
  land(view, view.for_pages().first_from(:page_numbered(number), view.top))
}

pub fn to_bookmark(view: View, id: NodeId, offset_ms: u32) -> Trail {
  view.check_way_up(id)
  node = view.first_from(:phrase, id) else return []
  if node != id { return [Spot { scope: view.top, node }] }
  if offset_ms > clip_at(view, node).length_ms { fail Problem.past_end_of_clip }
  [Spot { scope: view.top, node, offset_ms }]
}

pub fn to_time(view: View, ms: u64) -> Trail {
  claim if succeeds {
    result.size <= 1 and if is_node(view.book, view.top) { is_playable(view, result) }
  }

  claim if is_sound(view.book) and is_node(view.book, view.top) {
    if ms <= book_length(view) {
      succeeds and is_at_time(view, result, ms)
    } else {
      fails :not_found
    }
  }

  match seek_ahead(view, Spot { scope: view.top, node: view.top }, ms) {
    :reached(spot) => [spot]
    :left_over(0) => []
    :left_over(_) => fail Problem.not_found
  }
}

pub fn to_percent(view: View, percent: u32) -> Trail {
  if percent > 100 { fail Problem.not_found }
  whole = view.run_from(view.top, none)
  proof moves.silence(view, 0, view.top)
  if whole.stop is :blocked(damage) { fail Problem.broken_link(damage.broken_link) }

  rounded_up = (whole.ms * percent + 99) / 100
  to_time(view, u64.of(rounded_up) else fail Problem.not_found)
}

fn land(view: View, found: NodeId?) -> Trail {
  mark = found else fail Problem.not_found
  node = view.first_from(:phrase, mark) else fail Problem.not_found
  [Spot { scope: view.top, node }]
}
