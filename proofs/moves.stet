// Why a move by time counts every enabled millisecond once.

part of moves

// No time passes where there's no enabled phrase.
proof fn silence(view: View, from: Int, to: Int) {
  decreases max(to, 0)
  claim if 0 <= from <= to <= past_all() and every id: NodeId {
    if from <= id < to { not is_target(view, :phrase, id) }
  } {
    time_before(view, to) == time_before(view, from)
  }

  if to > from and to > 0 { silence(view, from, to - 1) }
}
