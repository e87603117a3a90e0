import ./document { Document, Neighbors }
import ./place { Heading, Page }
import ./sample_books { Book }

const book = Book.parse("""
  heading title 1000ms
  paragraph
    phrase a 2000ms
    note_reference ref 300ms ->footnote
    phrase b 1500ms
  note footnote
    phrase n1 700ms
    phrase n2 800ms
  paragraph
    phrase c 500ms
  """)

with Document = book

// A phrase's name, with the offset if there is one, as in "a+250".
fn Playback.brief(self) -> Text {
  :play(cue) = self else return "end"
  name = Document.name(cue.node)
  if cue.offset_ms == 0 { name } else { "{name}+{cue.offset_ms}" }
}

fn Reader.listen_to_end(edit self) -> Text {
  var heard = [@current().brief()] + List<Text>()
  while heard.last() != "end" { heard.push(@next_phrase().brief()) }
  heard.join(" ")
}

// Opens the book, and plays it as far as that moment.
fn reader_at(name: Str, offset_ms: u32 = 0) -> Reader {
  var reader = Reader.open(1, 0)
  while reader.current().brief() != name {
    if reader.next_phrase() is :end_of_book { panic("{name} was never played") }
  }

  reader.played_to(offset_ms)
  reader
}

test "a cue has the player's own clip" {
  :play(cue) = reader_at("a", 250).current() else panic("nothing to play")
  expect cue.clip == Clip { audio: book.id("a"), begin_ms: 7, length_ms: 2000 }
  expect cue.offset_ms == 250
}

test "continuous play visits each phrase once, and stays at the end" {
  var reader = Reader.open(1, 0)
  expect reader.listen_to_end() == "title a ref b n1 n2 c end"
  expect reader.next_phrase() is :end_of_book
  expect reader.previous_phrase().brief() == "c"
}

test "kinds that are off are left out in both directions" {
  var reader = Reader.open(1, 0)
  _ = reader.set_enabled(:note, false)
  _ = reader.set_enabled(:note_reference, false)
  expect reader.listen_to_end() == "title a b c end"
  for name in ["c", "b", "a", "title", "title"] { expect reader.previous_phrase().brief() == name }
}

test "turning a kind off leaves out that kind and no other" {
  (kind, off) = (each(Kind.all), each(Kind.all))
  with Document = Book.parse("{kind.name} only 100ms") {
    var reader = Reader.open(1, 0)
    expect reader.set_enabled(off, false).brief() == if kind == off { "end" } else { "only" }
  }
}

test "turning a kind off moves the listener only if they're in it" {
  var reader = reader_at("n1", 250)
  expect reader.set_enabled(:sidebar, false).brief() == "n1+250"
  expect reader.set_enabled(:note, false).brief() == "c"
  expect reader.set_enabled(:note, true).brief() == "c"
  expect reader.previous_phrase().brief() == "n2"
}

test "an offset has to be in the clip" {
  var reader = reader_at("c", 500)
  expect reader.played_to(501) fails :past_end_of_clip
  expect reader.current().brief() == "c+500"
  _ = reader.next_phrase()
  expect reader.played_to(0) succeeds
  expect reader.played_to(1) fails :past_end_of_clip
}

test "a book with nothing to hear is at its end" with Document = Book.parse("paragraph") {
  var reader = Reader.open(1, 0)
  expect reader.current() is :end_of_book
  expect reader.previous_phrase() is :end_of_book
  expect Reader.open(1, 5) fails :unknown_node(5)
}

test "a note returns to the exact place that it was entered from, even if notes are off" {
  (name, offset_ms) = each(("ref", u32(120)), ("ref", u32(300)), ("b", u32(1499)))
  var reader = reader_at(name, offset_ms)
  _ = reader.set_enabled(:note, each(true, false))
  expect reader.follow_note().brief() == "n1"
  reader.played_to(700)
  expect reader.next_phrase().brief() == "n2"
  expect reader.next_phrase().brief() == "{name}+{offset_ms}"
}

test "only a reference that has been heard in this paragraph can be followed" {
  name = each("title", "a", "n1", "c")
  var reader = reader_at(name, 5)
  expect reader.follow_note() fails :no_reference
  expect reader.current().brief() == "{name}+5"
}

test "a reference outlasts the kind that it's in only if that's running text" {
  kind = each(Kind.all)
  with Document = Book.parse("""
    paragraph
      {kind.name}
        note_reference ref 100ms ->footnote
      {kind.name} next 100ms
    note footnote 100ms
    """) {
    var reader = reader_at("next")
    if kind is :phrase | :page | :line_number {
      expect reader.follow_note().brief() == "footnote"
    } else if kind is :note_reference {
      expect reader.follow_note() fails :no_note  // The later reference has no note of its own.
    } else {
      expect reader.follow_note() fails :no_reference
    }
  }
}

const ended_paragraphs = Book.parse("""
  paragraph
    note_reference 100ms ->outer
    list
      list_item
        note_reference 100ms ->inner
    phrase after_list 100ms
  page between 100ms
  note outer 100ms
  note inner 100ms
  """)

test "a reference can't be followed once its paragraph has ended" with Document = ended_paragraphs {
  var between = reader_at("between"), after_list = reader_at("after_list")
  expect between.follow_note() fails :no_reference
  expect after_list.follow_note().brief() == "outer"
}

// Ends the outline with two notes, called 1 and 2, whose sentences are n1 and n2.
fn with_notes(outline: Str) -> Book {
  Book.parse(outline + "\nnote 1\n  phrase n1 3000ms\nnote 2\n  phrase n2 3000ms")
}

// What `follow_note` plays at the start of each of these phrases, with "-" for `no_reference`.
fn notes_at(names: Str) -> Text {
  names.words()
    .map(name => {
      var reader = reader_at(name)
      reader.follow_note().brief() catch :no_reference { "-" }
    })
    .join(" ")
}

test "each sentence gives the note of the silent reference inside it" {
  with Document = with_notes("""
    paragraph
      phrase a 3000ms
        note_reference ->1
      phrase b 3000ms
        note_reference ->2
    """) {
    expect notes_at("a") == "n1"
    var reader = reader_at("b", 2900)
    expect reader.follow_note().brief() == "n2"
    expect reader.next_phrase().brief() == "b+2900"
  }
}

test "a silent reference may be in a paragraph's own clip, or beside its sentence" {
  with Document = with_notes("""
    paragraph p 3000ms
      note_reference ->1
    paragraph
      phrase a 3000ms
      note_reference ->2
    paragraph
      phrase b 3000ms
    """) {
    expect notes_at("p a b") == "n1 n2 -"
  }
}

test "a sentence with several silent references gives the last, unless they're off" {
  with Document = with_notes("""
    paragraph
      phrase a 3000ms
        note_reference ->1
        note_reference ->2
      phrase b 3000ms
    """) {
    expect notes_at("a b") == "n2 n2"
    var reader = reader_at(each("a", "b"))
    _ = reader.set_enabled(:note_reference, false)
    expect reader.follow_note() fails :no_reference
  }
}

test "a spoken reference gives its own note while it plays, and doesn't count before" {
  spoken = each("note_reference ref 3000ms ->1", "note_reference ->1\n    phrase ref 3000ms")
  with Document = with_notes("""
    paragraph
      phrase a 3000ms
      {spoken}
      note_reference ->2
      phrase b 3000ms
    """) {
    expect notes_at("a ref b") == "- n1 n2"
  }
}

test "a silent reference doesn't go with a sentence of the paragraph before" {
  with Document = with_notes("""
    paragraph
      phrase a 3000ms
    paragraph
      note_reference ->1
      phrase b 3000ms
    """) {
    expect notes_at("a b") == "- n1"
  }
}

test "only an enabled phrase comes between a silent reference and its sentence" {
  with Document = with_notes("""
    paragraph
      phrase a 3000ms
      sidebar boxed 3000ms
      note_reference ->1
        line_number 0ms
      phrase b 3000ms
      note_reference ->2
        page 3000ms
    """) {
    expect notes_at("a boxed b") == "- - n1"
    (name, off, note) = each(("a", Kind.sidebar, "n1"), ("b", Kind.page, "n2"))
    var reader = reader_at(name)
    _ = reader.set_enabled(off, false)
    expect reader.follow_note().brief() == note
  }
}

test "a silent reference after a sentence's spoken page or line number goes with that number" {
  kind = each(Kind.page, Kind.line_number)
  with Document = with_notes("""
    paragraph
      phrase a 3000ms
        {kind.name} number 500ms
        note_reference ->1
    """) {
    expect notes_at("a number") == "- n1"
    var reader = reader_at("a")
    _ = reader.set_enabled(kind, false)
    expect reader.follow_note().brief() == "n1"
  }
}

// The ways in which a book may mark up a sentence that has a reference read in it.
type Markup = inside | beside | in_span | after_page | whole_paragraph | after_spoken_reference

test "however its sentences are marked up, each gives its own note" (markups: [Markup; 6]) {
  var text = "paragraph\n", notes = ""
  for at, markup in markups {
    (sentence, reference) = ("s{at} 3000ms", "note_reference ->n{at}")
    notes.add("note n{at} 3000ms\n")
    text.add(match markup {
      :inside => "  phrase {sentence}\n    {reference}\n"
      :beside => "  phrase {sentence}\n  {reference}\n"
      :in_span => "  phrase {sentence}\n    phrase\n      {reference}\n"
      :after_page => "  phrase {sentence}\n    page\n  {reference}\n"
      :whole_paragraph => "paragraph {sentence}\n  {reference}\n"
      :after_spoken_reference => "  note_reference 300ms\n  phrase {sentence}\n    {reference}\n"
    })
  }

  with Document = Book.parse(text + notes) {
    expect notes_at("s0 s1 s2 s3 s4 s5") == "n0 n1 n2 n3 n4 n5"
  }
}

test "a note whose entry has been turned off returns to the next enabled phrase" {
  var reader = reader_at("ref", 120)
  _ = reader.follow_note()
  expect reader.set_enabled(:note_reference, false).brief() == "n1"
  expect reader.listen_to_end() == "n1 n2 b n1 n2 c end"
}

test "going back from the start of a note leaves it" {
  var reader = reader_at("b", 900)
  _ = reader.follow_note()
  expect reader.previous_phrase().brief() == "b"
  expect reader.listen_to_end() == "b n1 n2 c end"
}

const circular_notes = Book.parse("""
  note_reference r1 100ms ->one
  note_reference to_nothing 100ms
  note_reference to_silence 100ms ->silent
  note one
    note_reference r2 100ms ->two
  note two
    note_reference r3 100ms ->one
  note silent
  """)

test "notes inside notes unwind in order, even in a circle" with Document = circular_notes {
  var reader = reader_at("r1")
  _ = reader.set_enabled(:note, false)
  for offset_ms in 1..=4 {
    reader.played_to(u32(offset_ms))
    _ = reader.follow_note()
  }

  expect reader.listen_to_end() == "r3 r2+4 r3+3 r2+2 r1+1 to_nothing to_silence end"
}

test "a note that's missing or silent is refused" with Document = circular_notes {
  var reader = reader_at(each("to_nothing", "to_silence"))
  expect reader.follow_note() fails :no_note
}

test "rewinding counts to the millisecond, and stops at the book's start" {
  (ms, expected) = each(
    (0, "c+200"),
    (200, "c"),
    (201, "n2+799"),
    (1700, "n1"),
    (6499, "title+1"),
    (6500, "title"),
    (6501, "title"),
  )

  var reader = reader_at("c", 200)
  expect reader.rewind(u64(ms)).brief() == expected
}

test "a move by time counts only enabled material" {
  var reader = reader_at("c", 200)
  _ = reader.set_enabled(:note, false)
  _ = reader.set_enabled(:note_reference, false)
  expect reader.rewind(201).brief() == "b+1499"
  expect reader.rewind(1500).brief() == "a+1999"
  expect reader.skip_ahead(1).brief() == "b"
  expect reader.skip_ahead(1999).brief() == "c+499"
  expect reader.skip_ahead(1).brief() == "end"
  expect reader.rewind(0).brief() == "end"
  expect reader.rewind(1).brief() == "c+499"
}

test "the longest move by time stops at an end of the book" {
  var reader = reader_at("b", 200)
  expect reader.skip_ahead(u64.max_value()).brief() == "end"
  _ = reader.set_enabled(:heading, false)
  expect reader.rewind(u64.max_value()).brief() == "a"
}

test "a move by time passes through the place that a note was entered from" {
  var reader = reader_at("b", 900)
  _ = reader.follow_note()
  expect reader.skip_ahead(750).brief() == "n2+50"
  expect reader.rewind(750).brief() == "n1"
  expect reader.skip_ahead(1510).brief() == "b+910"
  _ = reader.follow_note()
  expect reader.rewind(10).brief() == "b+900"
}

test "a note's entry isn't counted once it has been turned off" {
  var reader = reader_at("ref", 120)
  _ = reader.follow_note()
  _ = reader.set_enabled(:note_reference, false)
  var other = copy reader
  expect reader.rewind(10).brief() == "a+1990"
  expect other.skip_ahead(1510).brief() == "b+10"
}

const nested = Book.parse("""
  note_reference ref 100ms ->footnote
  table
    row
      cell
        list
          list_item one 100ms
            list
              list_item deep 100ms
              list_item deeper 100ms
          list_item two 100ms
      cell beside 100ms
  producer_note remark 100ms
  paragraph after 100ms
  note footnote
    list
      list_item first 100ms
      list_item second 100ms
    phrase closing 100ms
    list
      list_item last 100ms
  """)

test "each escape leaves one more structure" with Document = nested {
  var reader = reader_at("deep", 50)
  _ = reader.set_enabled(:producer_note, false)
  for name in ["two", "beside", "after"] { expect reader.escape().brief() == name }
  expect reader.escape() fails :nothing_to_escape
  expect reader.next_phrase().brief() == "first"
  for name in ["closing", "end"] { expect reader.escape().brief() == name }
  expect reader.escape() fails :nothing_to_escape
}

test "only a list, a table, a sidebar or a note can be escaped" {
  kind = each(Kind.all)
  with Document = Book.parse("""
    {kind.name}
      phrase first 100ms
      phrase second 100ms
    paragraph after 100ms
    """) {
    var reader = reader_at("first")
    if kind is :list | :table | :sidebar | :note | :producer_note {
      expect reader.current().place().inside == kind
      expect reader.escape().brief() == "after"
    } else {
      expect reader.current().place().inside is none
      expect reader.escape() fails :nothing_to_escape
    }
  }
}

test "escaping a note, or the list that ends it, returns to its entry" with Document = nested {
  var reader = reader_at("ref", 60)
  _ = reader.follow_note()
  expect reader.escape().brief() == "closing"
  if each(true, false) { expect reader.next_phrase().brief() == "last" }
  expect reader.escape().brief() == "ref+60"
}

const chapters = Book.parse("""
  page preface 100ms
  paragraph intro 100ms
  section
    page p1 #1 100ms
    heading #1
      phrase one 100ms
      note_reference ref 100ms ->footnote
    sidebar
      heading box #2 100ms
      page p2 #2 100ms
      paragraph boxed 100ms
    paragraph text 100ms
    heading part #2 100ms
  page p3 #3 100ms
  page p4 #4 100ms
  heading two #1 100ms
  paragraph ending 100ms
  note footnote
    page p5 #5 100ms
    phrase remark 100ms
  """)

test "jumps by heading keep to a level" with Document = chapters {
  var reader = Reader.open(1, 0)
  for name in ["one", "box", "part", "two"] { expect reader.next_heading(2).brief() == name }
  expect reader.next_heading(255) fails :not_found
  expect reader.previous_heading(1).brief() == "one"
  expect reader.previous_heading(255) fails :not_found
  expect reader.next_heading(1).brief() == "two"
  expect reader.next_phrase().brief() == "ending"
  expect reader.previous_heading(1).brief() == "two"
}

test "a heading in a sidebar that's off is left out, but a page isn't" with Document = chapters {
  var reader = reader_at("one")
  _ = reader.set_enabled(:sidebar, false)
  expect reader.next_page().brief() == "text"
  expect reader.previous_heading(2).brief() == "one"
  expect reader.next_heading(2).brief() == "part"
  _ = reader.set_enabled(:heading, false)
  expect reader.previous_heading(1).brief() == "text"
}

test "pages can be turned while their numbers aren't read out" with Document = chapters {
  var reader = Reader.open(1, 0)
  _ = reader.set_enabled(:page, false)
  _ = reader.set_enabled(:note, false)
  for name in ["one", "boxed", "two"] { expect reader.next_page().brief() == name }
  expect reader.next_page() fails :not_found
  expect reader.listen_to_end() == "two ending end"
  for name in ["two", "boxed", "one", "intro"] { expect reader.previous_page().brief() == name }
  expect reader.previous_page() fails :not_found
  expect reader.go_to_page(3).brief() == "two"
  expect reader.go_to_page(u32(each(0, 5, 6))) fails :not_found
}

test "a jump from a note starts at its entry, and closes it" with Document = chapters {
  var reader = reader_at("ref", 30)
  _ = reader.follow_note()
  expect reader.next_heading(1).brief() == "two"
  expect reader.listen_to_end() == "two ending p5 remark end"
}

test "a bookmark is exact, unless it has been turned off" with Document = chapters {
  var reader = Reader.open(1, 0)
  boxed = chapters.id("boxed")
  expect reader.go_to(boxed, 40).brief() == "boxed+40"
  expect reader.go_to(boxed, 101) fails :past_end_of_clip
  expect reader.go_to(boxed + 1, 0) fails :unknown_node(_)
  _ = reader.set_enabled(:sidebar, false)
  expect reader.go_to(0, 0).brief() == "preface"
  expect reader.go_to(boxed, 40).brief() == "text"
}

fn Playback.place(self) -> Place {
  :play(cue) = self else panic("the end of the book has no place")
  cue.place
}

test "a place has its item, row and column" with Document = nested {
  in_table = Place { inside: :table, table_depth: 1, row: 1, column: 1 }
  in_list = Place { ..in_table, inside: :list, list_depth: 1 }
  var reader = reader_at("deeper")
  expect reader.current().place() == Place { ..in_list, list_depth: 2, item: 2 }
  expect reader.escape().place() == Place { ..in_list, item: 2 }
  expect reader.escape().place() == Place { ..in_table, column: 2 }
  expect reader.escape().place() == Place { inside: :producer_note }
  expect reader.escape().place() == Place {}
}

test "a place has the latest heading that's enabled, and the latest page" with Document = chapters {
  var reader = reader_at("intro")
  expect reader.current().place() == Place { page: Page { node: 10, number: none } }

  place = reader.go_to(chapters.id("boxed"), 0).place()
  expect place.page == Page { node: chapters.id("p2"), number: 2 }
  expect place.heading == Heading { node: chapters.id("box"), level: 2 }
  expect reader.next_phrase().place().heading?.level == 1
  expect reader.current().place().page == place.page
  expect reader.set_enabled(:sidebar, false).place().heading?.level == 1
  expect reader.current().place().page == place.page
}

// The name of the heading that a cue is under, or "-" if it has none.
fn Playback.heading(self) -> Text {
  @place().heading.map(found => Document.name(found.node)) else "-"
}

const with_sidebar = Book.parse("""
  heading h #1 3000ms
  phrase a 3000ms
  sidebar
    heading s #2 3000ms
    page #7
    phrase t 3000ms
      note_reference ->footnote
  phrase b 3000ms
  phrase c 3000ms
  note footnote
    heading 3000ms
  """)

test "a sidebar's heading ends with it, but its page doesn't" with Document = with_sidebar {
  var in_sidebar = reader_at("t"), after = reader_at("c"), at_start = reader_at("h")
  expect in_sidebar.current().heading() == "s"
  answer = match each(0..4) {
    0 => in_sidebar.next_phrase()
    1 => in_sidebar.escape()
    2 => after.previous_phrase()
    else => at_start.go_to(with_sidebar.id("b"), 0)
  }

  expect (answer.brief(), answer.heading()) == ("b", "h")
  expect answer.place().page?.number == 7
}

test "a jump still stops at a sidebar's heading from either side" with Document = with_sidebar {
  var before = reader_at("a"), after = reader_at("b"), other = reader_at("b")
  expect before.next_heading(2).brief() == "s"
  expect after.previous_heading(2).brief() == "s"
  expect other.previous_heading(1).brief() == "h"
}

test "a note is under its entry's heading, unless that's turned off" with Document = with_sidebar {
  var reader = reader_at("t")
  expect reader.follow_note().heading() == "s"
  expect reader.set_enabled(:sidebar, false).heading() == "h"
}

test "a heading ends with the innermost structure that holds it" {
  with Document = Book.parse("""
    sidebar
      heading s 3000ms
      list
        heading l 3000ms
        list_item item 3000ms
      phrase a 3000ms
    phrase b 3000ms
    """) {
    headings = ["item", "a", "b"].map(name => reader_at(name).current().heading())
    expect headings.join(" ") == "l s -"
  }
}

test "only a list, a table, a sidebar or a note ends a heading" {
  kind = each(Kind.all)
  with Document = Book.parse("""
    heading outer 100ms
    {kind.name}
      heading inner 100ms
    paragraph after 100ms
    """) {
    ends = kind is :list | :table | :sidebar | :note | :producer_note
    expect reader_at("after").current().heading() == if ends { "outer" } else { "inner" }
  }
}

test "in a note, the page and the bookmark are those of its entry" with Document = chapters {
  var reader = reader_at("ref", 30)
  entry = reader.current().place()
  expect reader.follow_note().place() == Place { ..entry, open_notes: 1, inside: :note }
  expect reader.bookmark() == Bookmark { node: chapters.id("ref"), offset_ms: 30 }
}

test "a step in a long list doesn't count its items all over again" {
  with Document = Book.parse(
    "list\n" + "  list_item 100ms\n".repeat(500) + """
        page turn 100ms
        list_item before_last 100ms
        list_item last 100ms
      """
  ) {
    is_forward = each(true, false)
    var reader = reader_at(if is_forward { "turn" } else { "last" })
    asked = Document.neighbors.calls.size
    answer = if is_forward { reader.next_phrase() } else { reader.previous_phrase() }
    expect answer.place().item == 501
    expect Document.neighbors.calls.size - asked < 40
  }
}

test "a book doesn't open if the way to its first phrase is broken" {
  var damaged = Book.parse("paragraph\nphrase a 100ms")
  damaged.links[1].last_child = 20
  with Document = damaged { expect Reader.open(1, 0) fails :broken_link(10) }
}

const three_chapters = Book.parse("""
  heading one 100ms
  section middle
    phrase a 100ms
    page b 100ms
    heading c 100ms
  heading three 100ms
  """)

test "play reports a section that has lost its first child, and a bookmark gets past it" {
  var damaged = three_chapters
  middle = damaged.id("middle")
  damaged.links[damaged.index_of(middle)].first_child = none
  with Document = damaged {
    var reader = reader_at("one", 40)
    expect reader.next_phrase() fails :broken_link(middle)
    expect reader.skip_ahead(1000) fails :broken_link(middle)
    expect reader.current().brief() == "one+40"
    expect reader.go_to(damaged.id("a"), 0).brief() == "a"
    expect reader.listen_to_end() == "a b c three end"
  }
}

const without_pages = Book.parse("""
  heading one 100ms
  section middle
    phrase a 100ms
  heading three 100ms
  paragraph b 100ms
  """)

test "play reports a section that has lost only its last child, and a bookmark gets past it" {
  with Document = without_pages.losing("middle", :last_child) {
    var reader = reader_at("a")
    middle = Document.id("middle")
    expect reader.next_phrase() fails :broken_link(middle)
    _ = reader.go_to(Document.id("three"), 0)
    expect reader.listen_to_end() == "three b end"
  }
}

test "the chapters after a lost link can be heard, in a book with no pages" {
  var damaged = without_pages
  edit links = damaged.links[damaged.index_of(damaged.id("middle"))]
  if each(true, false) { links.previous = none } else { links.next = none }
  with Document = damaged {
    var reader = Reader.open(1, 0)
    expect reader.go_to(damaged.id("three"), 0).brief() == "three"
    expect reader.listen_to_end() == "three b end"
  }
}

test "a description leaves out just what's behind a lost link, and says so" {
  var damaged = Book.parse("""
    page first #1 100ms
    heading one 100ms
    section middle
      phrase a 100ms
    paragraph b 100ms
    heading two 100ms
    page second #2 100ms
    """)
  middle = damaged.id("middle")
  damaged.links[damaged.index_of(middle)].last_child = none
  with Document = damaged {
    var reader = reader_at("a")
    before = reader.current().place()
    expect (before.page?.number, before.broken_link) == (1, none)
    expect reader.go_to(damaged.id("b"), 0).place() == Place { broken_link: middle }

    heading = Heading { node: damaged.id("two"), level: 1 }
    expect reader.next_phrase().place() == Place { heading, broken_link: middle }
    expect reader.go_to(damaged.id("a"), 0).place() == before

    page = Page { node: damaged.id("second"), number: 2 }
    expect reader.go_to_page(2) fails :broken_link(middle)
    expect reader.go_to(page.node, 0).place() == Place { heading, page }
  }
}

test "a lost link keeps a sentence from its note only if a reference may be behind it" {
  var damaged = with_notes("""
    paragraph
      phrase a 3000ms
      note_reference ->1
    paragraph later
      phrase b 3000ms
      note_reference ->2
    """)
  (later, b) = (damaged.id("later"), damaged.id("b"))
  damaged.links[damaged.index_of(later)].previous = none
  damaged.links[damaged.index_of(b)].next = none
  with Document = damaged {
    var reader = reader_at("a")
    expect reader.follow_note().brief() == "n1"
    _ = reader.go_to(b, 0)
    expect reader.follow_note() fails :broken_link(b)
  }
}

test "play reports a node that has lost its next sibling" {
  var damaged = three_chapters
  damaged.links[damaged.index_of(damaged.id("a"))].next = none
  with Document = damaged {
    var reader = reader_at("a")
    expect reader.next_phrase() fails :broken_link(damaged.id("a"))
  }
}

test "rewinding reports a lost link, and doesn't jump over what it led to" {
  var damaged = three_chapters
  broken = damaged.id(each("middle", "b"))
  edit links = damaged.links[damaged.index_of(broken)]
  if links.last_child is none { links.previous = none } else { links.last_child = none }

  var reader = with Document = three_chapters { reader_at("three") }
  with Document = damaged { expect reader.rewind(250) fails :broken_link(broken) }
}

test "a parent that has no children is reported on the way out" {
  var damaged = three_chapters
  first = damaged.id("a")
  damaged.links[damaged.index_of(first)].parent = damaged.id("one")
  with Document = damaged {
    var reader = Reader.open(1, 0)
    expect reader.go_to(first, 0) fails :broken_link(first)
  }
}

const boxed_text = Book.parse("""
  heading 100ms
  sidebar
    paragraph inner
      page 100ms
      heading 100ms
      phrase boxed 100ms
  paragraph 100ms
  """)

test "a bookmark doesn't play what's turned off because a parent is wrong" {
  var damaged = boxed_text
  inner = damaged.id("inner")
  damaged.links[damaged.index_of(inner)].parent = 0
  with Document = damaged {
    var reader = Reader.open(1, 0)
    _ = reader.set_enabled(:sidebar, false)
    expect reader.go_to(damaged.id("boxed"), 0) fails :broken_link(inner)
  }
}

test "a bookmark isn't called unknown because a parent is lost" {
  var damaged = boxed_text
  orphan = damaged.id(each("inner", "boxed"))
  damaged.links[damaged.index_of(orphan)].parent = none
  damaged.links[damaged.index_of(orphan)].previous = none  // No sibling can tell its parent.
  with Document = damaged {
    var reader = Reader.open(1, 0)
    expect reader.go_to(damaged.id("boxed"), 0) fails :broken_link(orphan)
  }
}

test "a node of another tree in the same document is unknown, and isn't damage" {
  var forest = Book.parse("section\n  phrase 100ms\nsection\n  phrase 100ms")
  for at in [1, 3] {
    forest.links[at] = Neighbors { first_child: forest.ids[at + 1], last_child: forest.ids[at + 1] }
  }

  (root, other) = each((u64(10), u64(40)), (u64(30), u64(20)))
  with Document = forest {
    var reader = Reader.open(1, root)
    expect reader.go_to(other, 0) fails :unknown_node(other)
  }
}

test "an item isn't given a wrong number because a link is lost" {
  var damaged = Book.parse("""
    heading 100ms
    list
      list_item 100ms
      list_item second
        page 100ms
        heading there 100ms
      list_item 100ms
    """)
  second = damaged.id("second")
  damaged.links[damaged.index_of(second)].previous = none
  with Document = damaged {
    var reader = Reader.open(1, 0)
    for place in [reader.go_to(damaged.id("there"), 0).place(), reader.next_phrase().place()] {
      expect (place.item, place.broken_link) == (none, second)
    }
  }
}

test "a step back doesn't search all the way to a lost link again" {
  var damaged = Book.parse("list\n" + "  list_item 100ms\n".repeat(500))
  lost = damaged.ids[10]
  damaged.links[10].previous = none
  with Document = damaged {
    var reader = Reader.open(1, 0)
    _ = reader.go_to(damaged.ids[500], 0)
    asked = Document.neighbors.calls.size
    place = reader.previous_phrase().place()
    expect (place.item, place.broken_link) == (none, lost)
    expect Document.neighbors.calls.size - asked < 40
  }
}

test "a clip that the player has changed is reported, and doesn't stop the player" {
  var reader = reader_at("a", 250), changed = book
  a = book.id("a")
  changed.entries[book.index_of(a)].length_ms = 249
  with Document = changed {
    expect reader.current() fails :changed_clip(a)
    expect reader.skip_ahead(1) fails :changed_clip(a)
  }

  changed.entries[book.index_of(a)].length_ms = none
  with Document = changed { expect reader.played_to(0) fails :changed_clip(a) }
  expect reader.current().brief() == "a+250"
}
