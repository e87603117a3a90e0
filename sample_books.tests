// Books for the tests to read, in place of the player's.

import random
import ./document { BookId, Clip, Document, Kind, Neighbors, NodeId }

pub data Entry {
  kind: Kind,
  depth: Size,
  length_ms: u32? = none,
  name: Text = "",
  number: u8? = none,
}

// A book's nodes in reading order. The player doesn't have those that are `missing`, though the
// links to them are as they were.
pub data Book {
  entries: List<Entry>,
  ids: List<NodeId>,
  links: List<Neighbors>,
  missing: List<NodeId> = [],
}

pub fn Book.new(entries: [Entry], ids: [NodeId]) -> Book {
  var book = Book { entries, ids, links: List.filled(entries.size, Neighbors {}) }
  var open = List<Int>()
  for index, entry in entries {
    open.truncate(entry.depth)
    if open.last() is some(parent) {
      book.links[index].parent = ids[parent]
      book.links[index].previous = book.links[parent].last_child
      if book.links[parent].last_child is some(previous) {
        book.links[book.index_of(previous)].next = ids[index]
      } else {
        book.links[parent].first_child = ids[index]
      }

      book.links[parent].last_child = ids[index]
    }

    open.push(index)
  }

  book
}

// Reads an outline with a node on each line, which is indented by two spaces under its parent. A
// line has the node's kind, and may go on with its name and a clip's length, as in "phrase a
// 500ms". The root is left out. Its id is 0, and the others are 10, 20 and so on. A reference names
// its note by "->name", and a heading's level or a page's number is written "#2".
pub fn Book.parse(outline: Str) -> Book {
  var entries: List<Entry> = [Entry { kind: :section, depth: 0, name: "root" }]
  var references = List<(Int, Str)>()
  for line in outline.lines() {
    words = line.words().list()
    kind = Kind.from_name(words[0]) else panic("no kind is called {words[0]}")
    var entry = Entry { kind, depth: 1 + (line.size - line.trim_start().size) / 2 }
    for word in words[1..] {
      if word.strip_suffix("ms")?.to_int() is some(length) {
        entry.length_ms = u32(length)
      } else if word.strip_prefix("->") is some(note) {
        references.push((entries.size, note))
      } else if word.strip_prefix("#")?.to_int() is some(number) {
        entry.number = u8(number)
      } else {
        entry.name = word
      }
    }

    entries.push(entry)
  }

  var book = Book.new(entries, List.filled_by(entries.size, index => u64(index * 10)))
  for (index, note) in references { book.links[index].note = book.id(note) }
  book
}

// Ends the outline with two notes, called 1 and 2, whose sentences are n1 and n2.
pub fn with_notes(outline: Str) -> Book {
  Book.parse(outline + "\nnote 1\n  phrase n1 3000ms\nnote 2\n  phrase n2 3000ms")
}

// The first chapter has a silent reference to a sidebar in the second.
pub const two_chapters = Book.parse("""
  section S1
    heading H1 #1 1000ms
    phrase A 3000ms
      note_reference ->X
  section S2
    heading H2 #1 1000ms
    sidebar X
      phrase Q 2000ms
    phrase B 3000ms
  """)

// A book of any shape. It has only a few kinds, so that they meet often, and a reference may point
// to any node or to one that's missing. Half of the books have long clips among their short ones.
pub fn Book.generate(edit rng: random.Rng) -> Book {
  var kinds: List<Kind> = [:note_reference, :note_reference, :heading, :page, :phrase]
  for _ in 0..5 { kinds.push(Kind.all[rng.below(Kind.all.size)]) }
  Book.generate_of(edit rng, kinds)
}

// Of every four nodes, about `silent` have no clip.
pub fn Book.generate_of(edit rng: random.Rng, kinds: [Kind], silent: Int = 1) -> Book {
  size = 1 + rng.below(30)
  has_long_clips = rng.below(2) == 0
  var entries = List<Entry>()
  for index in 0..size {
    deepest = if entries.last() is some(last) { last.depth + 1 } else { 0 }
    entries.push(Entry {
      kind: kinds[rng.below(kinds.size)],
      depth: if index == 0 { 0 } else { max(1, deepest - rng.below(3)) },
      length_ms: if rng.below(4) < silent { none } else { random_length(edit rng, has_long_clips) },
      number: if rng.below(4) == 0 { none } else { u8(1 + rng.below(3)) },
    })
  }

  var book = Book.new(entries, random_ids(edit rng, size))
  for index in 0..size {
    if rng.below(8) > 0 { book.links[index].note = book.random_id(edit rng) }
  }

  book
}

// Among all the kinds, a table is too seldom inside a cell, or an item beside many others.
pub const lists_and_tables: List<Kind> = [
  :list,
  :list_item,
  :table,
  :table,
  :row,
  :row,
  :cell,
  :cell,
  :note_reference,
]

// Among all the kinds, a heading is too seldom in one structure inside another.
pub const boxes: List<Kind> = [
  :heading,
  :heading,
  :sidebar,
  :list,
  :note,
  :paragraph,
  :note_reference,
]

pub fn Book.generate_any(edit rng: random.Rng) -> Book {
  match rng.below(4) {
    0 => Book.generate(edit rng)
    1 => Book.generate_of(edit rng, boxes)
    2 => Book.generate_of(edit rng, lists_and_tables)
    else =>
      Book.generate_of(edit rng, [:list, :list_item, :list_item, :row, :cell, :heading, :page])
  }
}

// A book that has all that's under this one's root several times over.
pub fn Book.repeated(self, times: Int) -> Book {
  var entries = copy @entries[..1]
  for _ in 0..times { entries.extend(@entries[1..]) }
  Book.new(entries, List.filled_by(entries.size, index => u64(index)))
}

fn random_length(edit rng: random.Rng, may_be_long: Bool) -> u32 {
  match if may_be_long { rng.below(3) } else { 0 } {
    0 => u32(rng.below(5))
    1 => u32(rng.below(1 << 32))
    else => u32.max_value() - u32(rng.below(2))
  }
}

// Rising ids, with no gaps or with huge ones. They start at 0, cross 2^63 or end at the largest.
fn random_ids(edit rng: random.Rng, size: Int) -> List<NodeId> {
  widest_gap = [1, 10, 1 << 57][rng.below(3)]
  var ids: List<NodeId> = [0]
  for index in 1..size { ids.push(ids[index - 1] + u64(1 + rng.below(widest_gap))) }

  last = ids[size - 1]
  first = [0, (1 << 63) - last / 2, u64.max_value() - last][rng.below(3)]
  ids.map(id => first + id)
}

// The id of a node, or now and then the number beside one, which may not be an id.
pub fn Book.random_id(self, edit rng: random.Rng) -> NodeId {
  id = @ids[rng.below(@ids.size)]
  if rng.below(10) == 0 { id ^ 1 } else { id }
}

// The real player would read outside its book if it were asked about a node that it doesn't have.
pub fn Book.index_of(self, id: NodeId) -> Int {
  if @missing.has(id) { panic("node {id} is missing") }
  @ids.find(id) else panic("there's no node {id}")
}

pub fn Book.id(self, name: Str) -> NodeId {
  @ids[@entries.find_where(entry => entry.name == name) else panic("no node is called {name}")]
}

pub fn Book.name(self, id: NodeId) -> Text { @entries[@index_of(id)].name }

pub fn Book.has_clip(self, at: Int) -> Bool { (@entries[at].length_ms else 0) > 0 }

pub type Link = parent | previous | next | first_child | last_child

pub fn Book.set_link(edit self, at: Int, link: Link, wrong: NodeId?) {
  edit links = @links[at]
  match link {
    :parent => links.parent = wrong
    :previous => links.previous = wrong
    :next => links.next = wrong
    :first_child => links.first_child = wrong
    :last_child => links.last_child = wrong
  }
}

// The book in which that node has lost that link.
pub fn Book.losing(self, name: Str, link: Link) -> Book {
  var book = self
  book.set_link(@index_of(@id(name)), link, none)
  book
}

// The book in which that link of that node leads to the wrong one.
pub fn Book.mislinking(self, name: Str, link: Link, wrong: Str) -> Book {
  var book = self
  book.set_link(@index_of(@id(name)), link, @id(wrong))
  book
}

// The book in which that node's clip has another length, or is gone.
pub fn Book.with_clip(self, name: Str, length_ms: u32?) -> Book {
  var book = self
  book.entries[@index_of(@id(name))].length_ms = length_ms
  book
}

// The index after the node and all that's inside it.
pub fn Book.end_of(self, at: Int) -> Int {
  inside = @entries[at + 1..].find_where(entry => entry.depth <= @entries[at].depth)
  at + 1 + (inside else return @entries.size)
}

// Takes the node away, with all that's inside it.
pub fn Book.remove(edit self, at: Int) {
  for inner in at..@end_of(at) { @missing.push_unique(@ids[inner]) }
}

pub fn Book.without(self, names: [Str]) -> Book {
  var book = self
  for name in names { book.remove(@index_of(@id(name))) }
  book
}

// Makes one of the node's links wrong, or now and then loses it.
pub fn Book.damage(edit self, at: Int, edit rng: random.Rng) {
  wrong: NodeId? = if rng.below(5) == 0 { none } else { @random_id(edit rng) }
  @set_link(at, Link.all[rng.below(5)], wrong)
}

// Loses a few links, or many, and takes some nodes away. A node may lose several links at once.
pub fn Book.wear(edit self, edit rng: random.Rng) {
  size = @entries.size
  for _ in 0..=rng.below([3, size, 2 * size][rng.below(3)]) {
    at = rng.below(size)
    if at > 0 and rng.below(6) == 0 {
      @remove(at)
    } else {
      @set_link(at, Link.all[rng.below(5)], none)
    }
  }
}

// Gives some nodes a wrong parent, and takes some away.
pub fn Book.mix_up_parents(edit self, edit rng: random.Rng) {
  for at in 1..@entries.size {
    match rng.below(8) {
      0 => @remove(at)
      1 | 2 => @links[at].parent = @random_id(edit rng)
      else => {}
    }
  }
}

// Whether a sibling still links to the node and it to that sibling, and the sibling has its parent.
pub fn Book.has_witness(self, at: Int) -> Bool {
  links = @links[at]
  @ids.any(id => {
    other = @neighbors(1, id) else return false
    other.parent is not none
      and ((links.next == id and other.previous == @ids[at])
        or (links.previous == id and other.next == @ids[at]))
  })
}

// Some nodes lose their links to their parents. Each keeps a sibling that has its own.
pub fn Book.lose_parents(edit self, edit rng: random.Rng) {
  for at in 1..@links.size {
    if rng.below(2) == 0 { continue }
    parent = @links[at].parent.take()
    for other in 1..=at {
      if @links[other].parent is none and not @has_witness(other) { @links[at].parent = parent }
    }
  }
}

// The node has all its own links, or has lost only a parent that a sibling can tell.
pub fn Book.is_whole(self, at: Int, sound: Book) -> Bool {
  var links = @links[at]
  if links.parent is none and @has_witness(at) { links.parent = sound.links[at].parent }
  links == sound.links[at] and not @missing.has(@ids[at])
}

// Whether the node has lost both its child links, and so looks as if it never had children.
pub fn Book.is_hollow(self, at: Int) -> Bool {
  @end_of(at) > at + 1 and @links[at].first_child is none and @links[at].last_child is none
}

pub Book is Document {
  fn neighbors(self, _book: BookId, node: NodeId) -> Neighbors? {
    if @missing.has(node) { none } else { @links[try @ids.find(node)] }
  }

  fn kind(self, _book: BookId, node: NodeId) -> Kind { @entries[@index_of(node)].kind }

  fn clip(self, _book: BookId, node: NodeId) -> Clip? {
    Clip { audio: node, begin_ms: 7, length_ms: try @entries[@index_of(node)].length_ms }
  }

  fn heading_level(self, _book: BookId, node: NodeId) -> u8 {
    if @entries[@index_of(node)].kind != :heading { panic("only a heading has a level") }
    @entries[@index_of(node)].number else 1
  }

  fn page_number(self, _book: BookId, node: NodeId) -> u32? {
    if @entries[@index_of(node)].kind != :page { panic("only a page has a number") }
    u32(try @entries[@index_of(node)].number)
  }
}
