// Books for the tests to read, in place of the player's.

import random
import ./document { BookId, Clip, Document, Kind, Neighbors, NodeId }

pub data Entry {
  kind: Kind,
  depth: Size,
  length_ms: u32? = none,
  name: Text = "",
  number: u8? = none,
}

// A book's nodes in reading order. A node's id is ten times its index, so that ids have gaps.
pub data Book { entries: List<Entry>, links: List<Neighbors> }

pub fn id_at(index: Int) -> NodeId { u64(index * 10) }
pub fn index_of(id: NodeId) -> Int { Int(id / 10) }

pub fn Book.new(entries: [Entry]) -> Book {
  var links = List.filled(entries.size, Neighbors {}), open = List<Int>()
  for index, entry in entries {
    open.truncate(entry.depth)
    if open.last() is some(parent) {
      links[index].parent = id_at(parent)
      links[index].previous = links[parent].last_child
      if links[parent].last_child is some(previous) {
        links[index_of(previous)].next = id_at(index)
      } else {
        links[parent].first_child = id_at(index)
      }

      links[parent].last_child = id_at(index)
    }

    open.push(index)
  }

  Book { entries, links }
}

// Reads an outline with a node on each line, which is indented by two spaces under its parent. A
// line has the node's kind, and may go on with its name and a clip's length, as in "phrase a
// 500ms". The root is left out, and its id is 0. A reference names its note by "->name", and a
// heading's level or a page's number is written "#2".
pub fn Book.parse(outline: Str) -> Book {
  var entries: List<Entry> = [Entry { kind: :section, depth: 0, name: "root" }]
  var references = List<(Int, Str)>()
  for line in outline.lines() {
    words = line.words().list()
    kind = Kind.from_name(words[0]) else panic("no kind is called {words[0]}")
    var entry = Entry { kind, depth: 1 + (line.size - line.trim_start().size) / 2 }
    for word in words[1..] {
      if word.strip_suffix("ms")?.to_int() is some(length) {
        entry.length_ms = u32(length)
      } else if word.strip_prefix("->") is some(note) {
        references.push((entries.size, note))
      } else if word.strip_prefix("#")?.to_int() is some(number) {
        entry.number = u8(number)
      } else {
        entry.name = word
      }
    }

    entries.push(entry)
  }

  var book = Book.new(entries)
  for (index, note) in references { book.links[index].note = book.id(note) }
  book
}

// A book of any shape, with clips of a few milliseconds. It has only a few kinds, so that they meet
// often, and a reference may point to any node.
pub fn Book.generate(edit rng: random.Rng) -> Book {
  var kinds: List<Kind> = [:note_reference, :note_reference, :heading, :page, :phrase]
  for _ in 0..5 { kinds.push(Kind.all[rng.below(Kind.all.size)]) }

  size = 1 + rng.below(30)
  var entries = List<Entry>()
  for index in 0..size {
    deepest = if entries.last() is some(last) { last.depth + 1 } else { 0 }
    entries.push(Entry {
      kind: kinds[rng.below(kinds.size)],
      depth: if index == 0 { 0 } else { max(1, deepest - rng.below(3)) },
      length_ms: if rng.below(4) == 0 { none } else { u32(rng.below(5)) },
      number: if rng.below(4) == 0 { none } else { u8(1 + rng.below(3)) },
    })
  }

  var book = Book.new(entries)
  for edit links in book.links {
    if rng.below(8) > 0 { links.note = id_at(rng.below(size)) }
  }

  book
}

pub fn Book.id(self, name: Str) -> NodeId {
  id_at(@entries.find_where(entry => entry.name == name) else panic("no node is called {name}"))
}

pub fn Book.name(self, id: NodeId) -> Text { @entries[index_of(id)].name }

pub Book is Document {
  fn neighbors(self, _book: BookId, node: NodeId) -> Neighbors? {
    if node % 10 == 0 { @links.get(index_of(node)) } else { none }
  }

  fn kind(self, _book: BookId, node: NodeId) -> Kind { @entries[index_of(node)].kind }

  fn clip(self, _book: BookId, node: NodeId) -> Clip? {
    Clip { audio: node, begin_ms: 7, length_ms: try @entries[index_of(node)].length_ms }
  }

  fn heading_level(self, _book: BookId, node: NodeId) -> u8 {
    if @entries[index_of(node)].kind != :heading { panic("only a heading has a level") }
    @entries[index_of(node)].number else 1
  }

  fn page_number(self, _book: BookId, node: NodeId) -> u32? {
    if @entries[index_of(node)].kind != :page { panic("only a page has a number") }
    u32(try @entries[index_of(node)].number)
  }
}
