// Why a move by time counts every enabled millisecond once.

part of moves

// No time passes where there's no enabled phrase.
proof fn silence(view: View, from: Int, to: Int) {
  decreases max(to, 0)
  claim if 0 <= from <= to <= past_all() and every id: NodeId {
    if from <= id < to { not is_target(view, :phrase, id) }
  } {
    time_before(view, to) == time_before(view, from)
  }

  if to > from and to > 0 { silence(view, from, to - 1) }
}

// No less time has passed by a later id.
proof fn time_grows(view: View, from: Int, to: Int) {
  decreases max(to, 0)
  claim if 0 <= from <= to <= past_all() { time_before(view, from) <= time_before(view, to) }

  if to > from and to > 0 { time_grows(view, from, to - 1) }
}

proof fn time_is_left(view: View, trail: [Spot]) {
  decreases trail.size
  claim if is_in_book(view, trail) { remaining(view, trail) >= 0 }

  if trail.last() is some(spot) {
    // The spot's own phrase ends no later than its text or note does.
    time_grows(view.under(spot.scope), spot.node + 1, past_all())
    time_is_left(view, trail[..trail.size - 1])
  }
}

spec fn is_path_up(view: View, id: NodeId, path: [Node]) -> Bool {
  is_way_up(id, path, view.top) and every node in path {
    node.book == view.book and node.is_as_given() and node.id != view.top
  }
}

// If no node before `at` can be escaped, the structure is the one around the node there.
proof fn finds_structure(view: View, id: NodeId, path: [Node], at: Int) {
  decreases max(at, 0)
  claim if is_path_up(view, id, path)
      and 0 <= at <= path.size
      and every i in 0..at { not path[i].kind().is_escapable } {
    structure_around(view, id) == structure_around(view, path.get(at)?.id else view.top)
  }

  if at > 0 { finds_structure(view, id, path, at - 1) }
}

// If every node before `at` is running text, the block is that of the node there.
proof fn finds_block(view: View, id: NodeId, path: [Node], at: Int) {
  decreases max(at, 0)
  claim if is_path_up(view, id, path)
      and 0 <= at <= path.size
      and every i in 0..at { path[i].kind().is_inline } {
    block_of(view, id) == block_of(view, path.get(at)?.id else view.top)
  }

  if at > 0 { finds_block(view, id, path, at - 1) }
}
