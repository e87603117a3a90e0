// Undoing a jump.

import ./document { Document }
import ./listening { brief, play_to, reader_jumped_to, reader_played_to }
import ./sample_books { Book, two_chapters }
import ./talkbook { Reader }
import ./times { Span }

const book = Book.parse("""
  heading H1 #1 2000ms
  phrase A 3000ms
  page P7 #7 500ms
  phrase B 4000ms
  heading H2 #1 2000ms
  phrase C 5000ms
  page P8 #8 500ms
  phrase D 3000ms
  """)

with Document = book

test "there's nothing to undo before the first jump, whatever other moves were made" {
  var reader = Reader.open(1, 0)
  expect reader.undo_jump() fails :not_found
  expect brief(reader.next_phrase()) == "A"
  _ = reader.skip_ahead(5000)
  _ = reader.rewind(1000)
  expect reader.undo_jump() fails :not_found
  expect brief(reader.current()) == "B+500"
}

test "every kind of jump can be undone" {
  var reader = reader_played_to("B", 1200)
  for nth, landing in ["H2", "H1", "P8", "P7", "P8", "D+100", "C+3500", "H2+500"] {
    answer = match nth {
      0 => reader.next_heading(1)
      1 => reader.previous_heading(1)
      2 => reader.next_page()
      3 => reader.previous_page()
      4 => reader.go_to_page(8)
      5 => reader.go_to(book.id("D"), 100)
      6 => reader.go_to_time(15_000)
      else => reader.go_to_percent(50)
    }

    expect brief(answer) == landing
    :play(cue) = reader.undo_jump() else panic("the book ended")
    expect (cue.node, cue.offset_ms) == (book.id("B"), 1200)
    expect cue.place.heading?.node == book.id("H1") and cue.place.page?.number == 7
    expect reader.times(1).book == Span { behind_ms: 6700, ahead_ms: 13_300 }
  }
}

test "undoing goes to and fro, however far play has gone on" {
  var reader = reader_played_to("B", 1200)
  _ = reader.go_to_page(8)
  play_to(edit reader, "D", 700)
  expect brief(reader.undo_jump()) == "B+1200"
  play_to(edit reader, "H2", 300)
  expect brief(reader.undo_jump()) == "D+700"
  expect brief(reader.undo_jump()) == "H2+300"
}

test "only the last jump's place is remembered" {
  var reader = reader_played_to("B", 1200)
  _ = reader.next_heading(1)
  _ = reader.next_page()
  expect brief(reader.undo_jump()) == "H2"
  expect brief(reader.undo_jump()) == "P8"
}

test "a jump that's refused doesn't count" {
  var reader = reader_played_to("B", 1200)
  _ = reader.next_heading(1)
  expect reader.go_to_page(99) fails :not_found
  expect reader.next_heading(1) fails :not_found
  expect reader.go_to_percent(101) fails :not_found
  expect brief(reader.undo_jump()) == "B+1200"
}

test "a jump that lands where the listener was counts" {
  var reader = reader_played_to("B", 1200)
  _ = reader.go_to_page(8)
  expect brief(reader.go_to_page(8)) == "P8"
  play_to(edit reader, "D", 700)
  expect brief(reader.undo_jump()) == "P8"
}

test "the end of the book is a place like any other" {
  var reader = reader_played_to("B", 1200)
  expect reader.go_to_percent(100) is :end_of_book
  expect brief(reader.undo_jump()) == "B+1200"
  expect reader.undo_jump() is :end_of_book
}

test "the very end of a clip is returned to, and not the start of the next" {
  var reader = reader_played_to("B", 4000)
  _ = reader.go_to_page(8)
  expect brief(reader.undo_jump()) == "B+4000"
}

test "damage between the two places doesn't hinder undoing"
    with Document = book.losing("B", :next) {
  var reader = reader_played_to("A", 1200)
  _ = reader.go_to(book.id("D"), 100)
  expect brief(reader.undo_jump()) == "A+1200"
  expect brief(reader.undo_jump()) == "D+100"
  expect reader.go_to_time(9500) fails :broken_link(_)
  expect brief(reader.go_to_time(9499)) == "B+3999"
}

const short_list = Book.parse("""
  list
    caption title 100ms
    list_item first 100ms
    list_item second 100ms
  """)

test "undoing doesn't bring back a report of damage from the other place"
    with Document = short_list.losing("first", :next) {
  var reader = reader_played_to("title", 50)
  before = reader.current()
  expect reader.go_to(short_list.id("second"), 0) is :play(cue)
    and cue.place.broken_link is not none
  expect reader.undo_jump() == before
}

test "a remembered phrase is passed over only if it's off at the time of undoing" {
  var reader = reader_played_to("P7", 250)
  _ = reader.go_to(book.id("D"), 100)
  _ = reader.set_enabled(:page, false)
  is_on_again = each(true, false)
  _ = reader.set_enabled(:page, is_on_again)
  expect brief(reader.undo_jump()) == if is_on_again { "P7+250" } else { "B" }
  expect brief(reader.undo_jump()) == "D+100"
}

test "undoing reports a lost link on the way on from a phrase that's off, and forgets nothing"
    with Document = book.losing("B", :next) {
  var reader = reader_played_to("B", 1200)
  _ = reader.go_to_page(7)
  _ = reader.set_enabled(:phrase, false)
  lost = book.id("B")
  expect reader.undo_jump() fails :broken_link(lost)
  expect brief(reader.current()) == "P7"
  _ = reader.set_enabled(:phrase, true)
  expect brief(reader.undo_jump()) == "B+1200"
}

test "undoing reports a clip that has shrunk, and changes nothing" {
  var reader = reader_played_to("B", 1200)
  _ = reader.go_to_page(8)
  before = copy reader
  with Document = book.with_clip("B", 1199) { expect reader.undo_jump() fails :changed_clip(_) }
  expect reader == before
}

const with_notes = Book.parse("""
  paragraph
    phrase A 3000ms
      note_reference ->outer
  heading H #1 2000ms
  note outer
    phrase N 1000ms
      note_reference ->inner
  note inner
    caption M 800ms
  """)

// The listener has followed a note from 1,200 in A and another from 400 in N, and has jumped from
// 50 in M.
fn reader_out_of_notes() -> Reader {
  var reader = reader_played_to("A", 1200)
  _ = reader.follow_note()
  reader.played_to(400)
  _ = reader.follow_note()
  reader.played_to(50)
  expect brief(reader.next_heading(1)) == "H"
  reader
}

test "undoing opens the notes that the jump closed, even if notes are off"
    with Document = with_notes {
  var reader = reader_out_of_notes()
  _ = reader.set_enabled(:note, each(true, false))
  expect reader.undo_jump() is :play(cue) and cue.place.open_notes == 2
  expect reader.undo_jump() is :play(cue) and cue.place.open_notes == 0
  expect brief(reader.undo_jump()) == "M+50"
  for place in ["N+400", "A+1200", "H"] { expect brief(reader.next_phrase()) == place }
}

test "undoing into a note that has no more to hear returns to its entry"
    with Document = with_notes {
  var reader = reader_out_of_notes()
  _ = reader.set_enabled(:caption, false)
  expect brief(reader.undo_jump()) == "N+400"
}

const with_caption = Book.parse("""
  heading H1 #1 2000ms
  caption
    heading inner #2 500ms
  phrase A 3000ms
  """)

test "undoing describes the place by the kinds that are on now" with Document = with_caption {
  var reader = reader_played_to("A", 1200)
  _ = reader.go_to_time(0)
  _ = reader.set_enabled(:caption, false)
  expect reader.undo_jump() is :play(cue) and cue.place.heading?.node == with_caption.id("H1")
}

test "undoing gives the times by the kinds that are on now" with Document = two_chapters {
  var reader = reader_jumped_to("B", 500)
  before = reader.times(1)
  expect (before.book.behind_ms, before.chapter?.behind_ms) == (7500, 3500)

  _ = reader.go_to(two_chapters.id("A"), 0)
  _ = reader.set_enabled(:sidebar, false)
  expect brief(reader.undo_jump()) == "B+500"
  after = reader.times(1)
  expect (after.book, after.percent) == (Span { behind_ms: 5500, ahead_ms: 2500 }, 68)
  expect after.chapter == Span { behind_ms: 1500, ahead_ms: 2500 }
}
