// Why a move by time counts every enabled millisecond once.

part of moves

// No time passes where there's no enabled phrase.
pub proof fn silence(view: View, from: Int, to: Int) {
  decreases max(to, 0)
  claim if 0 <= from <= to <= past_all() and every id: NodeId {
    if from <= id < to { not is_target(view, :phrase, id) }
  } {
    time_before(view, to) == time_before(view, from)
  }

  if to > from and to > 0 { silence(view, from, to - 1) }
}

// No less time has passed by a later id.
pub proof fn time_grows(view: View, from: Int, to: Int) {
  decreases max(to, 0)
  claim if 0 <= from <= to <= past_all() { time_before(view, from) <= time_before(view, to) }

  if to > from and to > 0 { time_grows(view, from, to - 1) }
}

proof fn time_is_left(view: View, trail: [Spot]) {
  decreases trail.size
  claim if is_in_book(view, trail) { remaining(view, trail) >= 0 }

  if trail.last() is some(spot) {
    // The spot's own phrase ends no later than its text or note does.
    time_grows(view.under(spot.scope), spot.node + 1, past_all())
    time_is_left(view, trail[..trail.size - 1])
  }
}

// Going on to the next enabled phrase passes over no time.
proof fn resumes_in_time(view: View, trail: [Spot]) {
  decreases trail.size
  claim remaining(view, resumed(view, trail)) == remaining(view, trail)

  if trail.last() is some(spot) {
    text = view.under(spot.scope)
    silence(
      text,
      spot.node,
      if first_target(text, :phrase, spot.node) is some(next) { next } else { past_all() },
    )
    resumes_in_time(view, trail[..trail.size - 1])
  }
}

pub proof fn plays_the_rest(view: View, trail: [Spot]) {
  claim if trail.last() is some(spot) and is_enabled(view, spot) {
    remaining(view, trail) - remaining(view, after_phrase(view, trail))
      == length_of(view.book, spot.node) - spot.offset_ms
  }

  if trail.last() is some(spot) {
    text = view.under(spot.scope)
    silence(
      text,
      spot.node + 1,
      if first_target(text, :phrase, spot.node + 1) is some(next) { next } else { past_all() },
    )
    resumes_in_time(view, trail[..trail.size - 1])
  }
}

// No two moments have the same time, and none has that of the book's end.
pub proof fn has_one_moment(view: View, ms: u64) {
  claim every spot: Spot {
    if is_playable(view, [spot]) and is_at_time(view, [spot], ms) {
      ms < book_length(view) and every other: Spot {
        if is_playable(view, [other]) and is_at_time(view, [other], ms) { other == spot }
      }
    }
  }
}

// If no node before `at` can be escaped, the structure is the one around the node there.
proof fn finds_structure(view: View, id: NodeId, path: [Node], at: Int) {
  decreases max(at, 0)
  claim if is_path_up(view, id, path)
      and 0 <= at <= path.size
      and every i in 0..at { not path[i].kind().is_escapable } {
    structure_around(view, id) == structure_around(view, path.get(at)?.id else view.top)
  }

  if at > 0 { finds_structure(view, id, path, at - 1) }
}

// If every node before `at` is running text, the block is that of the node there.
proof fn finds_block(view: View, id: NodeId, path: [Node], at: Int) {
  decreases max(at, 0)
  claim if is_path_up(view, id, path)
      and 0 <= at <= path.size
      and every i in 0..at { path[i].kind().is_inline } {
    block_of(view, id) == block_of(view, path.get(at)?.id else view.top)
  }

  if at > 0 { finds_block(view, id, path, at - 1) }
}

// If no node before `at` is a reference, it depends on the node there.
proof fn finds_reference(view: View, id: NodeId, path: [Node], at: Int) {
  decreases max(at, 0)
  claim if is_path_up(view, id, path)
      and 0 <= at <= path.size
      and every i in 0..at { path[i].kind() != :note_reference } {
    is_in_reference(view, id) == is_in_reference(view, path.get(at)?.id else view.top)
  }

  if at > 0 { finds_reference(view, id, path, at - 1) }
}

// A search in a phrase's block comes to all that's shown from there up to any node of the block.
proof fn searches_block(view: View, phrase: NodeId) {
  spec text = view.under(block_of(view, phrase))
  claim if is_sound(view.book) and is_shown(view, phrase) {
    every id: NodeId {
      if is_shown(text, id) { is_shown(view, id) and id >= text.top }
    }
  }

  claim if is_sound(view.book) and is_shown(view, phrase) {
    is_shown(text, phrase) and every id: NodeId {
      if goes_with(view, phrase, id) { id > phrase and is_shown(text, id) }
    }
  }

  walk.shows_the_same(view, text.top)
}

// A phrase is the nearest one to all that comes before the next phrase of its block.
proof fn stays_nearest(view: View, block: NodeId, phrase: NodeId, at: NodeId, node: NodeId) {
  claim if is_sound(view.book)
      and is_shown(view, block)
      and is_shown(view.under(block), node)
      and block <= at < node
      and last_target(view, :phrase, at) == phrase
      and every id: NodeId {
        if at < id <= node { not is_target(view.under(block), :phrase, id) }
      } {
    last_target(view, :phrase, node) == phrase
  }

  walk.shows_the_same(view, block)
  if last_target(view, :phrase, node) is some(nearest) {
    walk.between_is_under(view.book, block, nearest, node)
  }
}
