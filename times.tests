import ./document { Document, Kind }
import ./listening { brief, reader_jumped_to }
import ./sample_books { Book }
import ./talkbook { Reader }

const book = Book.parse("""
  phrase T 1000ms
  heading H1 #1 2000ms
  phrase A 3000ms
  page P #7 500ms
  sidebar
    heading S #1 1000ms
    phrase X 4000ms
  heading H2 #2 1500ms
  paragraph
    phrase B 3000ms
      note_reference ->N
  heading H3 #1 2000ms
  phrase C 8000ms
  note N
    phrase N1 2000ms
    phrase N2 2000ms
  """)

with Document = book

fn Reader.turn(edit self, kinds: [Kind], is_on: Bool) {
  for kind in kinds { _ = @set_enabled(kind, is_on) }
}

fn figure(number: u64?) -> Text { number.map(n => "{n}") else "?" }

// The time behind and the time ahead, with "?" for one that's left out.
fn Span.brief(self) -> Text { "{figure(@behind_ms)}/{figure(@ahead_ms)}" }

fn Reader.in_book(edit self) -> Text {
  times = @times(1)
  "{times.book.brief()} {figure(times.percent.map(n => u64(n)))}%"
}

fn Reader.in_chapter(edit self, level: u8) -> Text { @times(level).chapter?.brief() else "none" }

test "a chapter runs between headings of the level, and a sidebar's doesn't divide it" {
  (name, offset_ms, level_1, level_2) = each(
    ("B", u32(1200), "13200/1800", "2700/1800"),
    ("X", u32(0), "6500/8500", "6500/4000"),
    ("T", u32(400), "400/600", "400/600"),
    ("H3", u32(0), "0/14000", "0/14000"),
    ("B", u32(3000), "15000/0", "4500/0"),
  )

  var reader = reader_jumped_to(name, offset_ms)
  expect (reader.in_chapter(1), reader.in_chapter(2)) == (level_1, level_2)
  expect reader.times(1).note is none
}

test "only a list, a table, a sidebar or a note keeps its heading from dividing a chapter" {
  kind = each(Kind.all)
  with Document = Book.parse("""
    phrase before 100ms
    {kind.name} #2
      heading #1 20ms
    phrase 3ms
    """) {
    is_kept = kind is :list | :table | :sidebar | :note | :producer_note
    var reader = reader_jumped_to("before")
    expect reader.in_chapter(1) == if is_kept { "0/123" } else { "0/100" }
  }
}

test "the times count just what's turned on" {
  var reader = reader_jumped_to("B", 1200)
  cue = reader.current()
  expect (reader.in_book(), reader.in_chapter(1)) == ("14200/15800 47%", "13200/1800")
  reader.turn([:sidebar, :page, :note], is_on: false)
  expect (reader.in_book(), reader.in_chapter(1)) == ("8700/11800 42%", "7700/1800")
  reader.turn([:heading], is_on: false)
  expect (reader.in_book(), reader.in_chapter(1)) == ("5200/9800 34%", "4200/1800")
  reader.turn(Kind.all, is_on: true)
  expect (reader.in_book(), reader.in_chapter(1)) == ("14200/15800 47%", "13200/1800")
  expect reader.in_chapter(2) == "2700/1800"
  expect reader.current() == cue
}

// With notes off, the listener has followed the note from 1,200 in B, and is at 500 in N2.
fn reader_in_note() -> Reader {
  var reader = reader_jumped_to("B", 1200)
  reader.turn([:note], is_on: false)
  _ = reader.follow_note()
  _ = reader.next_phrase()
  reader.played_to(500)
  reader
}

test "a followed note has its own times, and the others stand still" {
  var reader = reader_in_note()
  expect (reader.in_book(), reader.in_chapter(1)) == ("14200/11800 54%", "13200/1800")
  expect reader.times(1).note?.brief() == "2500/1500"
}

test "a note's entry isn't counted once it has been turned off" {
  var reader = reader_in_note()
  reader.turn([:paragraph], is_on: false)
  expect (reader.in_book(), reader.in_chapter(1)) == ("13000/10000 56%", "12000/0")
}

test "a note still has its times when nothing else is enabled" {
  with Document = Book.parse("note_reference ref 100ms ->N\nnote N 700ms") {
    var reader = reader_jumped_to("ref", 50)
    _ = reader.follow_note()
    reader.turn(Kind.all, is_on: false)
    expect (reader.in_book(), reader.in_chapter(1)) == ("0/0 100%", "none")
    expect reader.times(1).note?.brief() == "0/700"
  }
}

test "a lost link in a note leaves out just the note's time" {
  with Document = book.mislinking("N2", :next, "A") {
    var reader = reader_in_note()
    times = reader.times(1)
    expect (times.note?.brief(), times.broken_link) == ("2500/?", book.id("N2"))
    expect (reader.in_book(), reader.in_chapter(1)) == ("14200/11800 54%", "13200/1800")
  }
}

test "at the end of the book, everything is behind" {
  var reader = reader_jumped_to("N2")
  expect reader.next_phrase() is :end_of_book
  expect reader.times(1) == Times { book: Span { behind_ms: 30_000, ahead_ms: 0 }, percent: 100 }
}

const one_sentence = Book.parse("phrase only 1001ms")

test "the percentage is rounded down, and is 100 with nothing enabled"
    with Document = one_sentence {
  var reader = reader_jumped_to("only", 371)
  expect reader.in_book() == "371/630 37%"
  reader.played_to(370)
  expect reader.in_book() == "370/631 36%"
  reader.turn([:phrase], is_on: false)
  expect reader.times(1) == Times { book: Span { behind_ms: 0, ahead_ms: 0 }, percent: 100 }
}

// The first sentence of the second section has lost its link to the next.
fn with_lost_link() -> Book {
  var outline = ""
  for name in ["a", "b", "c"] {
    outline.add("section\n  heading {name} #1 1000ms\n")
    for number in 1..=3 { outline.add("  phrase {name}{number} 3000ms\n") }
  }

  Book.parse(outline).losing("b1", :next)
}

test "a time that needs a lost link is left out, and named" with Document = with_lost_link() {
  (name, in_book) = each(("a1", "1000/? ?%"), ("c1", "?/9000 ?%"))
  var reader = reader_jumped_to(name)
  expect (reader.in_book(), reader.in_chapter(1)) == (in_book, "1000/9000")
  expect reader.times(1).broken_link == Document.id("b1")
}

test "a chapter with a lost link has the time on the listener's side"
    with Document = with_lost_link() {
  (name, in_chapter) = each(("b1", "1000/?"), ("b3", "?/3000"))
  var reader = reader_jumped_to(name)
  expect reader.in_chapter(1) == in_chapter
}

test "the end of a damaged book is at 100%" with Document = with_lost_link() {
  var reader = reader_jumped_to("c3")
  expect reader.next_phrase() is :end_of_book
  expect reader.in_book() == "?/0 100%"
}

test "a question reports a clip that has shrunk, and changes nothing" {
  var reader = reader_jumped_to("A", 250)
  before = copy reader
  with Document = book.with_clip("A", 249) { expect reader.times(1) fails :changed_clip(_) }
  expect reader == before
}

test "a jump lands where that much is behind" {
  var reader = Reader.open(1, 0)
  expect brief(reader.go_to_time(5999)) == "A+2999"
  expect brief(reader.go_to_time(6000)) == "P"
  expect brief(reader.go_to_percent(50)) == "B+2000"
  expect reader.go_to_time(each(30_001, u64.max_value())) fails :not_found
  expect reader.go_to_percent(each(101, u32.max_value())) fails :not_found
  expect brief(reader.current()) == "B+2000"
}

test "the book's whole length gives its end, and a jump works from there" {
  var reader = Reader.open(1, 0)
  answer = if each(true, false) { reader.go_to_time(30_000) } else { reader.go_to_percent(100) }
  expect answer is :end_of_book
  expect (reader.in_book(), reader.in_chapter(1)) == ("30000/0 100%", "none")
  reader.turn([:page], is_on: false)
  expect brief(reader.go_to_time(6000)) == "S"
}

test "a jump to a time closes a note, unless it's refused" {
  var refused = reader_in_note(), reader = reader_in_note()
  expect refused.go_to_time(26_001) fails :not_found
  expect brief(refused.next_phrase()) == "B+1200"
  expect brief(reader.go_to_time(14_200)) == "B+1200"
  expect reader.current() is :play(cue) and cue.place.open_notes == 0
}

test "a jump to a percentage rounds up" with Document = one_sentence {
  var reader = Reader.open(1, 0)
  expect brief(reader.go_to_percent(37)) == "only+371"
  reader.turn([:phrase], is_on: false)
  expect reader.go_to_time(0) is :end_of_book
  expect reader.go_to_percent(37) is :end_of_book
  expect reader.go_to_time(1) fails :not_found
}

test "the times of the longest clips are exact" {
  with Document =
      Book.parse("phrase a 4294967295ms\nphrase b 4294967295ms\nphrase c 4294967295ms") {
    var reader = Reader.open(1, 0)
    expect brief(reader.go_to_percent(50)) == "b+2147483648"
    expect reader.in_book() == "6442450943/6442450942 50%"
  }
}

test "a jump needs the book to be sound as far as it goes" with Document = with_lost_link() {
  name = each("a1", "c1")
  var reader = reader_jumped_to(name)
  lost = Document.id("b1")
  expect reader.go_to_time(each(14_000, 25_000, 40_000)) fails :broken_link(lost)
  expect reader.go_to_percent(each(0, 50)) fails :broken_link(lost)
  expect reader.go_to_percent(101) fails :not_found
  expect brief(reader.current()) == name
  expect brief(reader.go_to_time(4000)) == "a2"
  expect brief(reader.go_to_time(13_999)) == "b1+2999"
}

test "the end of the last clip before a lost link can be had by a bookmark, but not by its time"
    with Document = with_lost_link() {
  lost = Document.id("b1")
  var reader = reader_jumped_to("b1", 3000)
  expect reader.times(1).book.behind_ms == 14_000
  expect reader.go_to_time(14_000) fails :broken_link(lost)
  expect brief(reader.go_to_time(13_999)) == "b1+2999"
  expect brief(reader.go_to(lost, 3000)) == "b1+3000"
}
