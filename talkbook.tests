// The moves and the descriptions, in sound books.

import ./document { Document }
import ./listening { brief, heading_of, listen_to_end, place_of, play_to, reader_played_to }
import ./place { Heading, Page }
import ./sample_books { Book, two_chapters, with_notes }
import ./times { Span }

const book = Book.parse("""
  heading title 1000ms
  paragraph
    phrase a 2000ms
    note_reference ref 300ms ->footnote
    phrase b 1500ms
  note footnote
    phrase n1 700ms
    phrase n2 800ms
  paragraph
    phrase c 500ms
  """)

with Document = book

test "a cue has the player's own clip" {
  :play(cue) = reader_played_to("a", 250).current() else panic("nothing to play")
  expect cue.clip == Clip { audio: book.id("a"), begin_ms: 7, length_ms: 2000 }
  expect cue.offset_ms == 250
}

test "continuous play visits each phrase once, and stays at the end" {
  var reader = Reader.open(1, 0)
  expect listen_to_end(edit reader) == "title a ref b n1 n2 c end"
  expect reader.next_phrase() is :end_of_book
  expect brief(reader.previous_phrase()) == "c"
}

test "kinds that are off are left out in both directions" {
  var reader = Reader.open(1, 0)
  _ = reader.set_enabled(:note, false)
  _ = reader.set_enabled(:note_reference, false)
  expect listen_to_end(edit reader) == "title a b c end"
  for name in ["c", "b", "a", "title", "title"] { expect brief(reader.previous_phrase()) == name }
}

test "turning a kind off leaves out that kind and no other" {
  (kind, off) = (each(Kind.all), each(Kind.all))
  with Document = Book.parse("{kind.name} only 100ms") {
    var reader = Reader.open(1, 0)
    expect brief(reader.set_enabled(off, false)) == if kind == off { "end" } else { "only" }
  }
}

test "turning a kind off moves the listener only if they're in it" {
  var reader = reader_played_to("n1", 250)
  expect brief(reader.set_enabled(:sidebar, false)) == "n1+250"
  expect brief(reader.set_enabled(:note, false)) == "c"
  expect brief(reader.set_enabled(:note, true)) == "c"
  expect brief(reader.previous_phrase()) == "n2"
}

test "an offset has to be in the clip" {
  var reader = reader_played_to("c", 500)
  expect reader.played_to(501) fails :past_end_of_clip
  expect brief(reader.current()) == "c+500"
  _ = reader.next_phrase()
  expect reader.played_to(0) succeeds
  expect reader.played_to(1) fails :past_end_of_clip
}

test "a book with nothing to hear is at its end" with Document = Book.parse("paragraph") {
  var reader = Reader.open(1, 0)
  expect reader.current() is :end_of_book
  expect reader.previous_phrase() is :end_of_book
  expect Reader.open(1, 5) fails :unknown_node(5)
}

test "a note returns to the exact place that it was entered from, even if notes are off" {
  (name, offset_ms) = each(("ref", u32(120)), ("ref", u32(300)), ("b", u32(1499)))
  var reader = reader_played_to(name, offset_ms)
  _ = reader.set_enabled(:note, each(true, false))
  expect brief(reader.follow_note()) == "n1"
  reader.played_to(700)
  expect brief(reader.next_phrase()) == "n2"
  expect brief(reader.next_phrase()) == "{name}+{offset_ms}"
}

test "only a reference that has been heard in this paragraph can be followed" {
  name = each("title", "a", "n1", "c")
  var reader = reader_played_to(name, 5)
  expect reader.follow_note() fails :no_reference
  expect brief(reader.current()) == "{name}+5"
}

test "a reference outlasts the kind that it's in only if that's running text" {
  kind = each(Kind.all)
  with Document = Book.parse("""
    paragraph
      {kind.name}
        note_reference ref 100ms ->footnote
      {kind.name} next 100ms
    note footnote 100ms
    """) {
    var reader = reader_played_to("next")
    if kind is :phrase | :page | :line_number {
      expect brief(reader.follow_note()) == "footnote"
    } else if kind is :note_reference {
      expect reader.follow_note() fails :no_note  // The later reference has no note of its own.
    } else {
      expect reader.follow_note() fails :no_reference
    }
  }
}

const ended_paragraphs = Book.parse("""
  paragraph
    note_reference 100ms ->outer
    list
      list_item
        note_reference 100ms ->inner
    phrase after_list 100ms
  page between 100ms
  note outer 100ms
  note inner 100ms
  """)

test "a reference can't be followed once its paragraph has ended" with Document = ended_paragraphs {
  var between = reader_played_to("between"), after_list = reader_played_to("after_list")
  expect between.follow_note() fails :no_reference
  expect brief(after_list.follow_note()) == "outer"
}

// What `follow_note` plays at the start of each of these phrases, with "-" for `no_reference`.
fn notes_at(names: Str) -> Text {
  names.words()
    .map(name => {
      var reader = reader_played_to(name)
      brief(reader.follow_note()) catch :no_reference { "-" }
    })
    .join(" ")
}

test "each sentence gives the note of the silent reference inside it" {
  with Document = with_notes("""
    paragraph
      phrase a 3000ms
        note_reference ->1
      phrase b 3000ms
        note_reference ->2
    """) {
    expect notes_at("a") == "n1"
    var reader = reader_played_to("b", 2900)
    expect brief(reader.follow_note()) == "n2"
    expect brief(reader.next_phrase()) == "b+2900"
  }
}

test "a silent reference may be in a paragraph's own clip, or beside its sentence" {
  with Document = with_notes("""
    paragraph p 3000ms
      note_reference ->1
    paragraph
      phrase a 3000ms
      note_reference ->2
    paragraph
      phrase b 3000ms
    """) {
    expect notes_at("p a b") == "n1 n2 -"
  }
}

test "a sentence with several silent references gives the last, unless they're off" {
  with Document = with_notes("""
    paragraph
      phrase a 3000ms
        note_reference ->1
        note_reference ->2
      phrase b 3000ms
    """) {
    expect notes_at("a b") == "n2 n2"
    var reader = reader_played_to(each("a", "b"))
    _ = reader.set_enabled(:note_reference, false)
    expect reader.follow_note() fails :no_reference
  }
}

test "a spoken reference gives its own note while it plays, and doesn't count before" {
  spoken = each("note_reference ref 3000ms ->1", "note_reference ->1\n    phrase ref 3000ms")
  with Document = with_notes("""
    paragraph
      phrase a 3000ms
      {spoken}
      note_reference ->2
      phrase b 3000ms
    """) {
    expect notes_at("a ref b") == "- n1 n2"
  }
}

test "a silent reference doesn't go with a sentence of the paragraph before" {
  with Document = with_notes("""
    paragraph
      phrase a 3000ms
    paragraph
      note_reference ->1
      phrase b 3000ms
    """) {
    expect notes_at("a b") == "- n1"
  }
}

test "only an enabled phrase comes between a silent reference and its sentence" {
  with Document = with_notes("""
    paragraph
      phrase a 3000ms
      sidebar boxed 3000ms
      note_reference ->1
        line_number 0ms
      phrase b 3000ms
      note_reference ->2
        page 3000ms
    """) {
    expect notes_at("a boxed b") == "- - n1"
    (name, off, note) = each(("a", Kind.sidebar, "n1"), ("b", Kind.page, "n2"))
    var reader = reader_played_to(name)
    _ = reader.set_enabled(off, false)
    expect brief(reader.follow_note()) == note
  }
}

test "a silent reference after a sentence's spoken page or line number goes with that number" {
  kind = each(Kind.page, Kind.line_number)
  with Document = with_notes("""
    paragraph
      phrase a 3000ms
        {kind.name} number 500ms
        note_reference ->1
    """) {
    expect notes_at("a number") == "- n1"
    var reader = reader_played_to("a")
    _ = reader.set_enabled(kind, false)
    expect brief(reader.follow_note()) == "n1"
  }
}

// The ways in which a book may mark up a sentence that has a reference read in it.
type Markup = inside | beside | in_span | after_page | whole_paragraph | after_spoken_reference

test "however its sentences are marked up, each gives its own note" (markups: [Markup; 6]) {
  var text = "paragraph\n", notes = ""
  for at, markup in markups {
    (sentence, reference) = ("s{at} 3000ms", "note_reference ->n{at}")
    notes.add("note n{at} 3000ms\n")
    text.add(match markup {
      :inside => "  phrase {sentence}\n    {reference}\n"
      :beside => "  phrase {sentence}\n  {reference}\n"
      :in_span => "  phrase {sentence}\n    phrase\n      {reference}\n"
      :after_page => "  phrase {sentence}\n    page\n  {reference}\n"
      :whole_paragraph => "paragraph {sentence}\n  {reference}\n"
      :after_spoken_reference => "  note_reference 300ms\n  phrase {sentence}\n    {reference}\n"
    })
  }

  with Document = Book.parse(text + notes) {
    expect notes_at("s0 s1 s2 s3 s4 s5") == "n0 n1 n2 n3 n4 n5"
  }
}

test "a note whose entry has been turned off returns to the next enabled phrase" {
  var reader = reader_played_to("ref", 120)
  _ = reader.follow_note()
  expect brief(reader.set_enabled(:note_reference, false)) == "n1"
  expect listen_to_end(edit reader) == "n1 n2 b n1 n2 c end"
}

test "going back from the start of a note leaves it" {
  var reader = reader_played_to("b", 900)
  _ = reader.follow_note()
  expect brief(reader.previous_phrase()) == "b"
  expect listen_to_end(edit reader) == "b n1 n2 c end"
}

const circular_notes = Book.parse("""
  note_reference r1 100ms ->one
  note_reference to_nothing 100ms
  note_reference to_silence 100ms ->silent
  note one
    note_reference r2 100ms ->two
  note two
    note_reference r3 100ms ->one
  note silent
  """)

test "notes inside notes unwind in order, even in a circle" with Document = circular_notes {
  var reader = reader_played_to("r1")
  _ = reader.set_enabled(:note, false)
  for offset_ms in 1..=4 {
    reader.played_to(u32(offset_ms))
    _ = reader.follow_note()
  }

  expect listen_to_end(edit reader) == "r3 r2+4 r3+3 r2+2 r1+1 to_nothing to_silence end"
}

test "a note that's missing or silent is refused" with Document = circular_notes {
  var reader = reader_played_to(each("to_nothing", "to_silence"))
  expect reader.follow_note() fails :no_note
}

test "a part that's opened by itself reaches outside only for a note" with Document = two_chapters {
  var reader = Reader.open(1, two_chapters.id("S1"))
  expect reader.times(1).book == Span { behind_ms: 0, ahead_ms: 4000 }
  play_to(edit reader, "A", 500)
  expect brief(reader.follow_note()) == "Q"
  for name in ["A+500", "end"] { expect brief(reader.next_phrase()) == name }
  outside = two_chapters.id("H2")
  expect reader.go_to(outside, 0) fails :unknown_node(outside)
}

test "a sidebar that's off is played as the note of a reference" with Document = two_chapters {
  var reader = reader_played_to("A", 500)
  _ = reader.set_enabled(:sidebar, false)
  answer = reader.follow_note()
  expect (brief(answer), heading_of(answer)) == ("Q", "H1")
  expect (place_of(answer).open_notes, place_of(answer).inside) == (1, :note)
  expect reader.times(1).note == Span { behind_ms: 0, ahead_ms: 2000 }
  expect reader.times(1).book == Span { behind_ms: 1500, ahead_ms: 6500 }
  expect brief(reader.escape()) == "A+500"
}

test "rewinding counts to the millisecond, and stops at the book's start" {
  (ms, expected) = each(
    (0, "c+200"),
    (200, "c"),
    (201, "n2+799"),
    (1700, "n1"),
    (6499, "title+1"),
    (6500, "title"),
    (6501, "title"),
  )

  var reader = reader_played_to("c", 200)
  expect brief(reader.rewind(u64(ms))) == expected
}

test "a move by time counts only enabled material" {
  var reader = reader_played_to("c", 200)
  _ = reader.set_enabled(:note, false)
  _ = reader.set_enabled(:note_reference, false)
  expect brief(reader.rewind(201)) == "b+1499"
  expect brief(reader.rewind(1500)) == "a+1999"
  expect brief(reader.skip_ahead(1)) == "b"
  expect brief(reader.skip_ahead(1999)) == "c+499"
  expect brief(reader.skip_ahead(1)) == "end"
  expect brief(reader.rewind(0)) == "end"
  expect brief(reader.rewind(1)) == "c+499"
}

test "the longest move by time stops at an end of the book" {
  var reader = reader_played_to("b", 200)
  expect brief(reader.skip_ahead(u64.max_value())) == "end"
  _ = reader.set_enabled(:heading, false)
  expect brief(reader.rewind(u64.max_value())) == "a"
}

test "a move by time passes through the place that a note was entered from" {
  var reader = reader_played_to("b", 900)
  _ = reader.follow_note()
  expect brief(reader.skip_ahead(750)) == "n2+50"
  expect brief(reader.rewind(750)) == "n1"
  expect brief(reader.skip_ahead(1510)) == "b+910"
  _ = reader.follow_note()
  expect brief(reader.rewind(10)) == "b+900"
}

test "a note's entry isn't counted once it has been turned off" {
  var reader = reader_played_to("ref", 120)
  _ = reader.follow_note()
  _ = reader.set_enabled(:note_reference, false)
  var other = copy reader
  expect brief(reader.rewind(10)) == "a+1990"
  expect brief(other.skip_ahead(1510)) == "b+10"
}

const nested = Book.parse("""
  note_reference ref 100ms ->footnote
  table
    row
      cell
        list
          list_item one 100ms
            list
              list_item deep 100ms
              list_item deeper 100ms
          list_item two 100ms
      cell beside 100ms
  producer_note remark 100ms
  paragraph after 100ms
  note footnote
    list
      list_item first 100ms
      list_item second 100ms
    phrase closing 100ms
    list
      list_item last 100ms
  """)

test "each escape leaves one more structure" with Document = nested {
  var reader = reader_played_to("deep", 50)
  _ = reader.set_enabled(:producer_note, false)
  for name in ["two", "beside", "after"] { expect brief(reader.escape()) == name }
  expect reader.escape() fails :nothing_to_escape
  expect brief(reader.next_phrase()) == "first"
  for name in ["closing", "end"] { expect brief(reader.escape()) == name }
  expect reader.escape() fails :nothing_to_escape
}

test "only a list, a table, a sidebar or a note can be escaped" {
  kind = each(Kind.all)
  with Document = Book.parse("""
    {kind.name}
      phrase first 100ms
      phrase second 100ms
    paragraph after 100ms
    """) {
    var reader = reader_played_to("first")
    if kind is :list | :table | :sidebar | :note | :producer_note {
      expect place_of(reader.current()).inside == kind
      expect brief(reader.escape()) == "after"
    } else {
      expect place_of(reader.current()).inside is none
      expect reader.escape() fails :nothing_to_escape
    }
  }
}

test "escaping a note, or the list that ends it, returns to its entry" with Document = nested {
  var reader = reader_played_to("ref", 60)
  _ = reader.follow_note()
  expect brief(reader.escape()) == "closing"
  if each(true, false) { expect brief(reader.next_phrase()) == "last" }
  expect brief(reader.escape()) == "ref+60"
}

const chapters = Book.parse("""
  page preface 100ms
  paragraph intro 100ms
  section
    page p1 #1 100ms
    heading #1
      phrase one 100ms
      note_reference ref 100ms ->footnote
    sidebar
      heading box #2 100ms
      page p2 #2 100ms
      paragraph boxed 100ms
    paragraph text 100ms
    heading part #2 100ms
  page p3 #3 100ms
  page p4 #4 100ms
  heading two #1 100ms
  paragraph ending 100ms
  note footnote
    page p5 #5 100ms
    phrase remark 100ms
  """)

test "jumps by heading keep to a level" with Document = chapters {
  var reader = Reader.open(1, 0)
  for name in ["one", "box", "part", "two"] { expect brief(reader.next_heading(2)) == name }
  expect reader.next_heading(255) fails :not_found
  expect brief(reader.previous_heading(1)) == "one"
  expect reader.previous_heading(255) fails :not_found
  expect brief(reader.next_heading(1)) == "two"
  expect brief(reader.next_phrase()) == "ending"
  expect brief(reader.previous_heading(1)) == "two"
}

test "a heading in a sidebar that's off is left out, but a page isn't" with Document = chapters {
  var reader = reader_played_to("one")
  _ = reader.set_enabled(:sidebar, false)
  expect brief(reader.next_page()) == "text"
  expect brief(reader.previous_heading(2)) == "one"
  expect brief(reader.next_heading(2)) == "part"
  _ = reader.set_enabled(:heading, false)
  expect brief(reader.previous_heading(1)) == "text"
}

test "pages can be turned while their numbers aren't read out" with Document = chapters {
  var reader = Reader.open(1, 0)
  _ = reader.set_enabled(:page, false)
  _ = reader.set_enabled(:note, false)
  for name in ["one", "boxed", "two"] { expect brief(reader.next_page()) == name }
  expect reader.next_page() fails :not_found
  expect listen_to_end(edit reader) == "two ending end"
  for name in ["two", "boxed", "one", "intro"] { expect brief(reader.previous_page()) == name }
  expect reader.previous_page() fails :not_found
  expect brief(reader.go_to_page(3)) == "two"
  expect reader.go_to_page(u32(each(0, 5, 6))) fails :not_found
}

test "a page number leads to the first page that has it, and 0 isn't that of a page with none" {
  with Document = Book.parse("""
    page unnumbered 500ms
    phrase A 1000ms
    page first #1 500ms
    phrase B 1000ms
    page second #1 500ms
    phrase C 1000ms
    """) {
    var reader = reader_played_to("C")
    expect brief(reader.go_to_page(1)) == "first"
    expect brief(reader.previous_page()) == "unnumbered"
    expect reader.go_to_page(0) fails :not_found
  }
}

test "a jump from a note starts at its entry, and closes it" with Document = chapters {
  var reader = reader_played_to("ref", 30)
  _ = reader.follow_note()
  expect brief(reader.next_heading(1)) == "two"
  expect listen_to_end(edit reader) == "two ending p5 remark end"
}

test "a bookmark is exact, unless it has been turned off" with Document = chapters {
  var reader = Reader.open(1, 0)
  boxed = chapters.id("boxed")
  expect brief(reader.go_to(boxed, 40)) == "boxed+40"
  expect reader.go_to(boxed, 101) fails :past_end_of_clip
  expect reader.go_to(boxed + 1, 0) fails :unknown_node(_)
  _ = reader.set_enabled(:sidebar, false)
  expect brief(reader.go_to(0, 0)) == "preface"
  expect brief(reader.go_to(boxed, 40)) == "text"
}

test "a bookmark in a clip of no length goes on to the next phrase, whatever its offset" {
  with Document = Book.parse("phrase A 1000ms\nphrase E 0ms\nphrase B 1000ms") {
    var reader = Reader.open(1, 0)
    expect brief(reader.go_to(Document.id("E"), 700)) == "B"
    expect brief(reader.previous_phrase()) == "A"
    expect brief(reader.go_to_time(1000)) == "B"
  }
}

test "a place has its item, row and column" with Document = nested {
  in_table = Place { inside: :table, table_depth: 1, row: 1, column: 1 }
  in_list = Place { ..in_table, inside: :list, list_depth: 1 }
  var reader = reader_played_to("deeper")
  expect place_of(reader.current()) == Place { ..in_list, list_depth: 2, item: 2 }
  expect place_of(reader.escape()) == Place { ..in_list, item: 2 }
  expect place_of(reader.escape()) == Place { ..in_table, column: 2 }
  expect place_of(reader.escape()) == Place { inside: :producer_note }
  expect place_of(reader.escape()) == Place {}
}

test "a place has the latest heading that's enabled, and the latest page" with Document = chapters {
  var reader = reader_played_to("intro")
  expect place_of(reader.current()) == Place { page: Page { node: 10, number: none } }

  place = place_of(reader.go_to(chapters.id("boxed"), 0))
  expect place.page == Page { node: chapters.id("p2"), number: 2 }
  expect place.heading == Heading { node: chapters.id("box"), level: 2 }
  expect place_of(reader.next_phrase()).heading?.level == 1
  expect place_of(reader.current()).page == place.page
  expect place_of(reader.set_enabled(:sidebar, false)).heading?.level == 1
  expect place_of(reader.current()).page == place.page
}

const with_sidebar = Book.parse("""
  heading h #1 3000ms
  phrase a 3000ms
  sidebar
    heading s #2 3000ms
    page #7
    phrase t 3000ms
      note_reference ->footnote
  phrase b 3000ms
  phrase c 3000ms
  note footnote
    heading 3000ms
  """)

test "a sidebar's heading ends with it, but its page doesn't" with Document = with_sidebar {
  var in_sidebar = reader_played_to("t")
  var after = reader_played_to("c")
  var at_start = reader_played_to("h")
  expect heading_of(in_sidebar.current()) == "s"
  answer = match each(0..4) {
    0 => in_sidebar.next_phrase()
    1 => in_sidebar.escape()
    2 => after.previous_phrase()
    else => at_start.go_to(with_sidebar.id("b"), 0)
  }

  expect (brief(answer), heading_of(answer)) == ("b", "h")
  expect place_of(answer).page?.number == 7
}

test "a jump still stops at a sidebar's heading from either side" with Document = with_sidebar {
  var before = reader_played_to("a"), after = reader_played_to("b"), other = reader_played_to("b")
  expect brief(before.next_heading(2)) == "s"
  expect brief(after.previous_heading(2)) == "s"
  expect brief(other.previous_heading(1)) == "h"
}

test "a note is under its entry's heading, unless that's turned off" with Document = with_sidebar {
  var reader = reader_played_to("t")
  expect heading_of(reader.follow_note()) == "s"
  expect heading_of(reader.set_enabled(:sidebar, false)) == "h"
}

test "a heading ends with the innermost structure that holds it" {
  with Document = Book.parse("""
    sidebar
      heading s 3000ms
      list
        heading l 3000ms
        list_item item 3000ms
      phrase a 3000ms
    phrase b 3000ms
    """) {
    headings = ["item", "a", "b"].map(name => heading_of(reader_played_to(name).current()))
    expect headings.join(" ") == "l s -"
  }
}

test "only a list, a table, a sidebar or a note ends a heading" {
  kind = each(Kind.all)
  with Document = Book.parse("""
    heading outer 100ms
    {kind.name}
      heading inner 100ms
    paragraph after 100ms
    """) {
    ends = kind is :list | :table | :sidebar | :note | :producer_note
    expect heading_of(reader_played_to("after").current()) == if ends { "outer" } else { "inner" }
  }
}

test "in a note, the page and the bookmark are those of its entry" with Document = chapters {
  var reader = reader_played_to("ref", 30)
  entry = place_of(reader.current())
  expect place_of(reader.follow_note()) == Place { ..entry, open_notes: 1, inside: :note }
  expect reader.bookmark() == Bookmark { node: chapters.id("ref"), offset_ms: 30 }
}
