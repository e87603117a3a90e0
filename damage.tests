// The moves and the descriptions, in books with lost or wrong links, or missing parts.

import ./document { Document, Neighbors }
import ./listening { brief, heading_of, listen_to_end, place_of, reader_played_to }
import ./place { Heading, Page, Place }
import ./sample_books { Book, Link, two_chapters, with_notes }
import ./talkbook { Playback, Reader }
import ./times { Span, Times }

const two_sections = Book.parse("""
  section S1
    page P1 #1 500ms
    heading H1 1000ms
    phrase A 3000ms
    phrase B 3000ms
    phrase C 3000ms
  section S2
    page P2 #2 500ms
    heading H2 1000ms
    phrase D 3000ms
  """)

with Document = two_sections

fn Reader.go_to_name(edit self, name: Str, offset_ms: u32 = 0) -> Playback {
  @go_to(Document.id(name), offset_ms)
}

const three_chapters = Book.parse("""
  heading one 100ms
  section middle
    phrase a 100ms
    page b 100ms
    heading c 100ms
  heading three 100ms
  """)

const without_pages = Book.parse("""
  heading one 100ms
  section middle
    phrase a 100ms
  heading three 100ms
  paragraph b 100ms
  """)

test "a book doesn't open if the way to its first phrase is broken" {
  damaged = Book.parse("paragraph empty\nphrase a 100ms").mislinking("empty", :last_child, "a")
  with Document = damaged { expect Reader.open(1, 0) fails :broken_link(10) }
}

test "play reports a section that has lost its first child, and a bookmark gets past it" {
  damaged = three_chapters.losing("middle", :first_child)
  middle = damaged.id("middle")
  with Document = damaged {
    var reader = reader_played_to("one", 40)
    expect reader.next_phrase() fails :broken_link(middle)
    expect reader.skip_ahead(1000) fails :broken_link(middle)
    expect brief(reader.current()) == "one+40"
    expect brief(reader.go_to(damaged.id("a"), 0)) == "a"
    expect listen_to_end(edit reader) == "a b c three end"
  }
}

test "play reports a node that has lost its next sibling" {
  damaged = three_chapters.losing("a", :next)
  with Document = damaged {
    var reader = reader_played_to("a")
    expect reader.next_phrase() fails :broken_link(damaged.id("a"))
  }
}

test "rewinding reports a lost link, and doesn't jump over what it led to" {
  (name, link) = each(("middle", Link.last_child), ("b", Link.previous))
  damaged = three_chapters.losing(name, link)
  broken = damaged.id(name)

  var reader = with Document = three_chapters { reader_played_to("three") }
  with Document = damaged { expect reader.rewind(250) fails :broken_link(broken) }
}

test "the chapters after a lost link can be heard, in a book with no pages" {
  damaged = without_pages.losing("middle", each(Link.previous, Link.next, Link.last_child))
  with Document = damaged {
    var reader = Reader.open(1, 0)
    expect brief(reader.go_to(damaged.id("three"), 0)) == "three"
    expect listen_to_end(edit reader) == "three b end"
  }
}

test "a lost link keeps a sentence from its note only if a reference may be behind it" {
  sound = with_notes("""
    paragraph
      phrase a 3000ms
      note_reference ->1
    paragraph later
      phrase b 3000ms
      note_reference ->2
    """)
  b = sound.id("b")
  with Document = sound.losing("later", :previous).losing("b", :next) {
    var reader = reader_played_to("a")
    expect brief(reader.follow_note()) == "n1"
    _ = reader.go_to(b, 0)
    expect reader.follow_note() fails :broken_link(b)
  }
}

test "the rest of a section isn't passed over because both links to it are lost" {
  with Document = two_sections.losing("A", :next).losing("S1", :last_child) {
    var reader = Reader.open(1, 0)
    section = Document.id("S1")
    expect reader.times(1).book == Span { behind_ms: 0, ahead_ms: none }
    expect reader.times(1).broken_link == section
    expect reader.go_to_percent(50) fails :broken_link(section)

    for name in ["H1", "A"] { expect brief(reader.next_phrase()) == name }
    expect reader.next_phrase() fails :broken_link(section)
    expect reader.next_heading(1) fails :broken_link(section)
    expect brief(reader.current()) == "A"

    answer = reader.go_to_name("D", 100)
    expect (brief(answer), heading_of(answer)) == ("D+100", "H2")
    expect place_of(answer).page?.number == 2
    expect reader.times(1).book == Span { behind_ms: none, ahead_ms: 2900 }
    expect reader.times(1).chapter == Span { behind_ms: 1100, ahead_ms: 2900 }
  }
}

test "the start of a section isn't passed over because both links to it are lost" {
  with Document = two_sections.losing("D", :previous).losing("S2", :first_child) {
    var reader = Reader.open(1, 0)
    section = Document.id("S2")
    expect place_of(reader.go_to_name("D")) == Place { broken_link: section }
    expect reader.rewind(500) fails :broken_link(section)
    expect reader.previous_phrase() fails :broken_link(section)
    expect brief(reader.current()) == "D"
  }
}

test "playing on out of a section needs its last child, even if nothing else is damaged" {
  with Document = two_sections.losing("S1", :last_child) {
    var reader = Reader.open(1, 0)
    section = Document.id("S1")
    expect (reader.times(1).book.ahead_ms, reader.times(1).broken_link) == (none, section)
    expect brief(reader.current()) == "P1"
    for name in ["H1", "A", "B", "C"] { expect brief(reader.next_phrase()) == name }
    expect reader.next_phrase() fails :broken_link(section)

    answer = reader.go_to_name("H2")
    expect brief(answer) == "H2" and place_of(answer).page?.number == 2
    expect listen_to_end(edit reader) == "H2 D end"
  }

  // Nor can a section's first child be taken for its only one.
  with Document = without_pages.losing("middle", :last_child) {
    var reader = reader_played_to("a")
    section = Document.id("middle")
    expect reader.next_phrase() fails :broken_link(section)
  }
}

test "stepping back out of a section needs its first child, even if nothing else is damaged" {
  with Document = two_sections.losing("S2", :first_child) {
    var reader = Reader.open(1, 0)
    section = Document.id("S2")
    _ = reader.go_to_name("H2")
    expect brief(reader.previous_phrase()) == "P2"
    expect reader.previous_phrase() fails :broken_link(section)
  }
}

test "a parent that has no children is reported on the way out" {
  damaged = three_chapters.mislinking("a", :parent, "one")
  first = damaged.id("a")
  with Document = damaged {
    var reader = Reader.open(1, 0)
    expect reader.go_to(first, 0) fails :broken_link(first)
  }
}

const boxed_text = Book.parse("""
  heading 100ms
  sidebar
    paragraph inner
      page 100ms
      heading 100ms
      phrase boxed 100ms
  paragraph 100ms
  """)

test "a bookmark doesn't play what's turned off because a parent is wrong" {
  damaged = boxed_text.mislinking("inner", :parent, "root")
  inner = damaged.id("inner")
  with Document = damaged {
    var reader = Reader.open(1, 0)
    _ = reader.set_enabled(:sidebar, false)
    expect reader.go_to(damaged.id("boxed"), 0) fails :broken_link(inner)
  }
}

test "a bookmark isn't called unknown because a parent is lost" {
  name = each("inner", "boxed")
  orphan = boxed_text.id(name)
  damaged = boxed_text.losing(name, :parent).losing(name, :previous)  // No sibling can tell it.
  with Document = damaged {
    var reader = Reader.open(1, 0)
    expect reader.go_to(damaged.id("boxed"), 0) fails :broken_link(orphan)
  }
}

test "a node of another tree in the same document is unknown, and isn't damage" {
  var forest = Book.parse("section\n  phrase 100ms\nsection\n  phrase 100ms")
  for at in [1, 3] {
    forest.links[at] = Neighbors { first_child: forest.ids[at + 1], last_child: forest.ids[at + 1] }
  }

  (root, other) = each((u64(10), u64(40)), (u64(30), u64(20)))
  with Document = forest {
    var reader = Reader.open(1, root)
    expect reader.go_to(other, 0) fails :unknown_node(other)
  }
}

test "a chapter that has lost its parent plays both ways, and no damage is reported" {
  with Document = two_chapters.losing("S2", :parent) {
    var reader = Reader.open(1, 0)
    expect reader.times(1).book == Span { behind_ms: 0, ahead_ms: 10_000 }
    for step, name in ["H1", "A", "H2", "Q", "B", "end", "B", "Q", "H2", "A", "H1"] {
      answer = match step {
        0 => reader.current()
        1..=5 => reader.next_phrase()
        else => reader.previous_phrase()
      }

      expect brief(answer) == name and reader.times(1).broken_link is none
      if answer is :play(cue) { expect cue.place.broken_link is none }
    }
  }
}

const with_body = Book.parse("""
  heading T 1000ms
  section body
    section
      heading H1 1000ms
      phrase A 3000ms
    section
      heading H2 1000ms
      phrase B 3000ms
  heading E 1000ms
  """)

test "the chapters in a body that has lost its parent can be heard" {
  with Document = with_body.losing("body", :parent) {
    var reader = Reader.open(1, 0)
    answer = reader.go_to_name("A", 100)
    expect (brief(answer), heading_of(answer)) == ("A+100", "H1")
    for name in ["H2", "B"] { expect brief(reader.next_phrase()) == name }
    expect brief(reader.rewind(1500)) == "A+2500"
  }
}

const with_sidebar = Book.parse("""
  heading T 1000ms
  sidebar
    phrase Q 500ms
    section inner
      phrase A 3000ms
  phrase Z 1000ms
  """)

test "a section that has lost its parent is still in its sidebar, and is turned off with it" {
  with Document = with_sidebar.losing("inner", :parent) {
    var reader = Reader.open(1, 0)
    answer = reader.go_to_name("A", 100)
    expect brief(answer) == "A+100" and place_of(answer).inside == :sidebar
    expect brief(reader.set_enabled(:sidebar, false)) == "Z"
    _ = reader.go_to_name("T")
    expect brief(reader.go_to_name("A", 100)) == "Z"
  }
}

test "a lost parent isn't taken from a sibling whose own is wrong" {
  wrong = each("root", "T")
  with Document = with_sidebar.losing("inner", :parent).mislinking("Q", :parent, wrong) {
    var reader = Reader.open(1, 0)
    _ = reader.set_enabled(:sidebar, false)
    for name in ["Q", "A"] { expect reader.go_to_name(name) fails :broken_link(_) }
  }
}

test "one sibling is enough to tell a lost parent, even in the middle of others" {
  lost: Link = each(Link.previous, Link.next)
  with Document = with_body.losing("body", :parent).losing("body", lost) {
    var reader = Reader.open(1, 0)
    expect brief(reader.go_to_name("A", 100)) == "A+100"
  }
}

test "a lost parent that no sibling can tell is reported" {
  // If the root's last child has lost its parent too, that damage is met first.
  (link, named) = each((Link.previous, "body"), (Link.parent, "root"))
  with Document = with_body.losing("body", :parent).losing("T", :next).losing("E", link) {
    var reader = Reader.open(1, 0)
    node = Document.id(named)
    expect reader.go_to_name("A", 100) fails :broken_link(node)
  }
}

test "a bookmark in a missing node is unknown, and doesn't count as a jump" {
  with Document = two_chapters.without(["S2"]) {
    var reader = Reader.open(1, 0)
    _ = reader.go_to_name("A", 500)
    missing = Document.id("B")
    expect reader.go_to(missing, 0) fails :unknown_node(missing)
    expect brief(reader.current()) == "A+500"
    expect brief(reader.undo_jump()) == "H1"
  }
}

const five_chapters = Book.parse(
  ["1", "2", "3", "4", "5"]
    .map(n => "section C{n}\n  heading H{n} 1000ms\n  phrase A{n} 3000ms")
    .join("\n")
)

test "a whole chapter between two that are missing or damaged can be heard" {
  with Document = match each(0..3) {
    0 => five_chapters.without(["C2", "C4"])
    1 => five_chapters.without(["C2", "C4", "C5"])
    else => five_chapters.losing("C2", :parent).losing("C4", :parent)
  } {
    var reader = Reader.open(1, 0)
    answer = reader.go_to_name("A3", 100)
    expect (brief(answer), heading_of(answer)) == ("A3+100", "H3")
    expect brief(reader.previous_phrase()) == "H3"
    if not Document.missing.is_empty() { expect reader.previous_phrase() fails :broken_link(_) }
  }
}

test "a chapter between two missing ones isn't put inside another by a wrong link" {
  chapter = five_chapters.id("C3")
  with Document = five_chapters.without(["C2", "C4"]).mislinking("C3", :parent, each("C1", "A1")) {
    var reader = Reader.open(1, 0)
    expect reader.go_to_name("A3") fails :broken_link(chapter)
  }
}

const with_table = Book.parse("""
  table grid
    row
      cell A 500ms
      cell B 500ms
    row
      cell C 500ms
      cell D 500ms
  phrase Z 1000ms
  """)

test "a table can be escaped if its last cell is missing" {
  with Document = with_table.without(["D"]) {
    var reader = Reader.open(1, 0)
    if each(true, false) {
      for name in ["B", "C"] { expect brief(reader.next_phrase()) == name }
      expect reader.next_phrase() fails :broken_link(_)
    }

    expect brief(reader.escape()) == "Z"
  }
}

test "a table can be escaped if it has lost its last child" {
  with Document = with_table.losing("grid", :last_child) {
    var reader = Reader.open(1, 0)
    _ = reader.go_to_name(each("A", "D"))
    expect brief(reader.escape()) == "Z"
  }
}

test "a description leaves out just what's behind a lost link, and says so" {
  sound = Book.parse("""
    page first #1 100ms
    heading one 100ms
    section middle
      phrase a 100ms
    paragraph b 100ms
    heading two 100ms
    page second #2 100ms
    """)
  damaged = sound.losing("middle", :last_child)
  middle = damaged.id("middle")
  with Document = damaged {
    var reader = reader_played_to("a")
    before = place_of(reader.current())
    expect (before.page?.number, before.broken_link) == (1, none)
    expect place_of(reader.go_to(damaged.id("b"), 0)) == Place { broken_link: middle }

    heading = Heading { node: damaged.id("two"), level: 1 }
    expect place_of(reader.next_phrase()) == Place { heading, broken_link: middle }
    expect place_of(reader.go_to(damaged.id("a"), 0)) == before

    page = Page { node: damaged.id("second"), number: 2 }
    expect reader.go_to_page(2) fails :broken_link(middle)
    expect place_of(reader.go_to(page.node, 0)) == Place { heading, page }
  }
}

test "an item isn't given a wrong number because a link is lost" {
  sound = Book.parse("""
    heading 100ms
    list
      list_item 100ms
      list_item second
        page 100ms
        heading there 100ms
      list_item 100ms
    """)
  damaged = sound.losing("second", :previous)
  second = damaged.id("second")
  with Document = damaged {
    var reader = Reader.open(1, 0)
    for place in [place_of(reader.go_to(damaged.id("there"), 0)), place_of(reader.next_phrase())] {
      expect (place.item, place.broken_link) == (none, second)
    }
  }
}

const short_list = Book.parse("""
  list
    caption title 500ms
    list_item I1 500ms
    list_item I2 500ms
  """)

test "a caption doesn't report the damage that an item's number met" {
  with Document = short_list.losing("I1", :next) {
    var reader = Reader.open(1, 0)
    opened = reader.current()
    expect brief(opened) == "title" and place_of(opened).broken_link is none

    place = place_of(reader.go_to_name("I2"))
    expect (place.item, place.broken_link) == (none, Document.id("I2"))
    expect reader.go_to_name("title") == opened
  }
}

test "damage isn't reported for an outer item, whose number is no part of the description" {
  nested = Book.parse("""
    list
      list_item I1 500ms
      list_item
        page #1
        list
          heading
          list_item inner 500ms
    """)
  with Document = nested.losing("I1", :next) {
    var reader = Reader.open(1, 0)
    place = place_of(reader.go_to_name("inner"))
    expect (place.item, place.broken_link) == (1, none)
  }
}

test "a section without either child link looks empty from outside, and damaged from inside" {
  with Document = two_chapters.losing("S2", :first_child).losing("S2", :last_child) {
    var reader = Reader.open(1, 0)
    _ = reader.go_to_name("A", 500)
    outside = reader.times(1)
    expect outside.chapter == Span { behind_ms: 1500, ahead_ms: 2500 }
    expect outside.broken_link is none

    answer = reader.go_to_name("B", 500)
    expect (brief(answer), heading_of(answer)) == ("B+500", "H2")
    expect place_of(answer).broken_link is not none
    expect reader.times(1) == Times {
      book: Span { behind_ms: none, ahead_ms: none },
      percent: none,
      chapter: Span { behind_ms: 3500, ahead_ms: none },
      broken_link: Document.id("B"),
    }

    expect brief(reader.undo_jump()) == "A+500"
    expect reader.times(1) == outside
  }
}

test "a section without either child link is described the same, whichever way it's come to" {
  with Document = two_sections.losing("S1", :first_child).losing("S1", :last_child) {
    var reader = Reader.open(1, 0)
    opened = reader.current()
    expect brief(opened) == "P2"
    expect heading_of(reader.go_to_name("A")) == "H1"
    expect reader.go_to_name("P2") == opened
  }
}

test "a lost parent is told by a sibling that has lost its own other link" {
  with Document = five_chapters.losing("C3", :parent).losing("C3", :next).losing("C2", :previous) {
    var reader = Reader.open(1, 0)
    expect brief(reader.go_to_name("A3", 100)) == "A3+100"
  }
}

test "a whole chapter can be heard between a missing one and one whose parent is wrong" {
  with Document = five_chapters.without(["C4"]).mislinking("C2", :parent, each("C1", "A1", "C5")) {
    var reader = Reader.open(1, 0)
    expect brief(reader.go_to_name("A3", 100)) == "A3+100"
    expect reader.go_to_name("A2") fails :broken_link(_)
  }
}

test "a clip that the player has changed is reported, and doesn't stop the player" {
  var reader = reader_played_to("A", 250)
  a = two_sections.id("A")
  with Document = two_sections.with_clip("A", 249) {
    expect reader.current() fails :changed_clip(a)
    expect reader.skip_ahead(1) fails :changed_clip(a)
  }

  with Document = two_sections.with_clip("A", none) {
    expect reader.played_to(0) fails :changed_clip(a)
  }

  expect brief(reader.current()) == "A+250"
}
