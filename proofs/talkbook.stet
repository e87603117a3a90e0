// The rules on undoing that take two calls to state. They hold in any book, however damaged.
// Nothing calls these, and C doesn't see them.

part of talkbook

type Jump =
  | next_heading(u8)
  | previous_heading(u8)
  | next_page
  | previous_page
  | to_page(u32)
  | to_bookmark(Bookmark)
  | to_time(u64)
  | to_percent(u32)

// A jump that's undone straight away leaves the listener where they were, in the same notes and
// with the same kinds on. So does one that's refused.
fn jump_and_undo(edit reader: Reader, jump: Jump) {
  claim if (old reader).is_valid() {
    succeeds
      and reader.is_valid()
      and reader.view == old reader.view
      and reader.trail == old reader.trail
  }

  _ = match jump {
    :next_heading(level) => reader.next_heading(level)
    :previous_heading(level) => reader.previous_heading(level)
    :next_page => reader.next_page()
    :previous_page => reader.previous_page()
    :to_page(number) => reader.go_to_page(number)
    :to_bookmark(bookmark) => reader.go_to(bookmark.node, bookmark.offset_ms)
    :to_time(ms) => reader.go_to_time(ms)
    :to_percent(percent) => reader.go_to_percent(percent)
  } catch _ {
    return
  }

  _ = reader.undo_jump()
}

// So do two undos, and the second is never refused if the first wasn't.
fn undo_twice(edit reader: Reader) {
  claim if (old reader).is_valid() {
    succeeds
      and reader.is_valid()
      and reader.view == old reader.view
      and reader.trail == old reader.trail
  }

  _ = reader.undo_jump() catch _ { return }
  _ = reader.undo_jump()
}
