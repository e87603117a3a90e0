// A slow, plain reader, written from the rules. It reads the whole book as a flat list, follows no
// links, and measures time by listing all that's heard before or after the listener's place.

import ./document { Kind, NodeId, Problem }
import ./place { Heading, Page, Place }
import ./sample_books { Book }
import ./times { Span, Times }

// Nodes are given by their indexes.
pub data Position { scope: Int, node: Int, offset: Int = 0 }

// A part of a phrase, with the number of notes that are open while it's heard.
data Stretch { open_notes: Int, start: Position, length: Int }

// A move that's refused fails with the problem that the reader has to give.
pub data Model {
  book: Book,
  root: Int,
  off: List<Kind> = [],
  stack: List<Position> = [],
  remembered: List<Position>? = none,
}

fn Model.kind(self, node: Int) -> Kind { @book.entries[node].kind }
fn Model.length(self, node: Int) -> Int { @book.entries[node].length_ms else 0 }
fn Model.nodes(self) -> List<Int> { List.filled_by(@book.entries.size, node => node) }

// The node and its ancestors, innermost first.
fn Model.path(self, node: Int) -> List<Int> {
  var path: List<Int> = [node], depth = @book.entries[node].depth
  for earlier in reverse 0..node {
    if @book.entries[earlier].depth < depth {
      path.push(earlier)
      depth = @book.entries[earlier].depth
    }
  }

  path
}

fn Model.path_in(self, at: Position) -> List<Int> { @path(at.node).filter(node => node > at.scope) }

fn Model.enabled(self, scope: Int, off: [Kind]) -> List<Int> {
  @nodes().filter(node => {
    path = @path(node)
    path.has(scope) and path.all(outer => outer <= scope or not off.has(@kind(outer)))
  })
}

fn Model.phrases(self, scope: Int) -> List<Int> {
  @enabled(scope, @off).filter(node => @length(node) > 0)
}

pub fn Model.headings(self, level: u8) -> List<Int> {
  @enabled(@root, @off.filter(kind => kind != :heading))
    .filter(node => @kind(node) == :heading and (@book.entries[node].number else 1) <= level)
}

pub fn Model.pages(self) -> List<Int> { @enabled(@root, []).filter(node => @kind(node) == :page) }

// Plays the first phrase from `node` on, and leaves each note that has no more.
fn Model.go_on(edit self, node: Int) {
  at = @stack.pop() else return
  if @phrases(at.scope).first_where(phrase => phrase >= node) is some(phrase) {
    @stack.push(if phrase == at.node { at } else { Position { scope: at.scope, node: phrase } })
  } else if @stack.last() is some(entry) {
    @go_on(entry.node)
  }
}

pub fn Model.played_to(edit self, offset: Int) {
  if offset > (@stack.last().map(at => @length(at.node)) else 0) { fail Problem.past_end_of_clip }
  if not @stack.is_empty() { @stack[@stack.size - 1].offset = offset }
}

pub fn Model.set_enabled(edit self, kind: Kind, is_enabled: Bool) {
  @off.retain(other => other != kind)
  if not is_enabled { @off.push(kind) }
  if @stack.last() is some(at) { @go_on(at.node) }
}

pub fn Model.next_phrase(edit self) {
  if @stack.last() is some(at) { @go_on(at.node + 1) }
}

pub fn Model.previous_phrase(edit self) {
  if @stack.is_empty() { return @land(@phrases(@root).last() else @root, 0) }

  var limit = @stack[@stack.size - 1].node - 1
  while @stack.pop() is some(at) {
    if @phrases(at.scope).last_where(phrase => phrase <= limit) is some(node) {
      @stack.push(Position { scope: at.scope, node })
      return
    }

    if @stack.last() is some(entry) { limit = entry.node }
  }

  @land(@root, 0)
}

// All that's enabled before the listener's place, or from it on, in the order that it's heard.
fn Model.stretches(self, is_past: Bool) -> List<Stretch> {
  end: List<Position> = [Position { scope: @root, node: @book.entries.size }]
  var stretches = List<Stretch>()
  for open_notes, at in if @stack.is_empty() { end } else { @stack } {
    var part = List<Stretch>()
    for node in @phrases(at.scope) {
      heard = if node < at.node { @length(node) } else if node == at.node { at.offset } else { 0 }
      (offset, length) = if is_past { (0, heard) } else { (heard, @length(node) - heard) }
      part.push(Stretch { open_notes, start: Position { scope: at.scope, node, offset }, length })
    }

    stretches = if is_past { stretches + part } else { part + stretches }
  }

  stretches
}

// The times to rewind or to skip ahead by that lead exactly to the edge of a phrase.
pub fn Model.edges(self, is_past: Bool) -> List<Int> {
  var lengths = @stretches(is_past).map(stretch => stretch.length)
  if is_past { lengths.reverse() }
  List.filled_by(lengths.size + 1, count => lengths[..count].sum())
}

// Stops at the millisecond that's heard after `ms` of the stretches, or else at the book's end.
fn Model.stop_after(edit self, stretches: [Stretch], ms: i128) {
  var left = ms
  for stretch in stretches {
    if left < stretch.length {
      @stack.truncate(stretch.open_notes)
      return @stack.push(Position { ..stretch.start, offset: stretch.start.offset + Int(left) })
    }

    left -= stretch.length
  }

  @stack.clear()
}

pub fn Model.rewind(edit self, ms: i128) {
  past = @stretches(is_past: true)
  total = past.sum(stretch => stretch.length)
  if ms > total { @land(@root, 0) } else if ms > 0 { @stop_after(past, total - ms) }
}

pub fn Model.skip_ahead(edit self, ms: i128) { @stop_after(@stretches(is_past: false), ms) }

fn Model.block(self, at: Position) -> Int {
  inline: List<Kind> = [:phrase, :note_reference, :page, :line_number]
  @path_in(at).first_where(node => not inline.has(@kind(node))) else at.scope
}

// The phrase from whose first millisecond a reference counts as heard, if it's a silent one.
fn Model.carrier(self, reference: Position) -> Int? {
  phrases = @phrases(reference.scope)
  if phrases.any(phrase => @path(phrase).has(reference.node)) { return none }
  phrases.last_where(phrase => phrase < reference.node)
}

pub fn Model.follow_note(edit self) {
  at = @stack.last() else fail Problem.no_reference
  is_in_reference = @path(at.node).any(node => node >= at.scope and @kind(node) == :note_reference)
  reference = @enabled(at.scope, @off)
      .filter(node => @kind(node) == :note_reference)
      .filter(node => {
        node <= at.node or (not is_in_reference and @carrier(Position { ..at, node }) == at.node)
      })
      .last_where(node => @block(Position { ..at, node }) == @block(at))
    else fail Problem.no_reference
  id = @book.links[reference].note else fail Problem.no_note
  note = @book.ids.find(id) else fail Problem.no_note
  node = @phrases(note).first() else fail Problem.no_note
  @stack.push(Position { scope: note, node })
}

fn Model.structure(self, at: Position) -> Int? {
  @path_in(at)
    .first_where(node => @kind(node) is :list | :table | :note | :sidebar | :producer_note)
}

pub fn Model.escape(edit self) {
  at = @stack.last() else fail Problem.nothing_to_escape
  if @stack.size == 1 and @structure(at) is none { fail Problem.nothing_to_escape }
  outer = @structure(at) else at.scope
  @go_on(outer + @nodes().count(node => @path(node).has(outer)))
}

pub fn Model.go_to(edit self, id: NodeId, offset: Int) {
  node = @enabled(@root, []).first_where(node => @book.ids[node] == id)
    else fail Problem.unknown_node(id)
  @land(node, offset)
}

fn Model.land(edit self, node: Int, offset: Int) {
  found = @phrases(@root).first_where(phrase => phrase >= node)
  if found == node and offset > @length(node) { fail Problem.past_end_of_clip }

  @stack.clear()
  if found is some(phrase) {
    @stack.push(Position {
      scope: @root,
      node: phrase,
      offset: if phrase == node { offset } else { 0 },
    })
  }
}

pub fn Model.jump(edit self, to: Int?) {
  mark = to else fail Problem.not_found
  if not @phrases(@root).any(phrase => phrase >= mark) { fail Problem.not_found }
  @land(mark, 0)
}

pub fn Model.jump_ahead(edit self, marks: [Int]) {
  at = @stack.first() else fail Problem.not_found
  @jump(marks.first_where(mark => mark > at.node))
}

// Goes to the last mark that leads to an earlier phrase.
pub fn Model.jump_back(edit self, marks: [Int]) {
  here = @stack.first()?.node else @book.entries.size
  phrases = @phrases(@root)
  @jump(marks.last_where(mark => phrases.any(phrase => mark <= phrase < here)))
}

// The position of the innermost node of a kind, unless there's one of the `outer` kinds inside it.
fn Model.ordinal(self, path: [Int], kind: Kind, outer: [Kind]) -> Size? {
  node = try path.first_where(node => @kind(node) == kind or outer.has(@kind(node)))
  if @kind(node) != kind { return none }
  parent = @path(node).get(1)
  @nodes().count(other => other <= node and @kind(other) == kind and @path(other).get(1) == parent)
}

pub fn Model.place(self) -> Place {
  at = @stack[@stack.size - 1]
  path = @path_in(at)
  in_text = @stack[0]
  heading = @headings(255).last_where(node => {
    node <= in_text.node
      and @path(in_text.node).has(@structure(Position { ..in_text, node }) else @root)
  })

  page = @pages().last_where(node => node <= in_text.node)
  followed: Kind? = if @stack.size > 1 { :note } else { none }
  Place {
    heading: heading.map(node => Heading {
      node: @book.ids[node],
      level: @book.entries[node].number else 1,
    }),
    page: page.map(node => Page {
      node: @book.ids[node],
      number: @book.entries[node].number.map(n => u32(n)),
    }),
    open_notes: @stack.size - 1,
    inside: @structure(at).map(node => @kind(node)) else followed,
    list_depth: path.count(node => @kind(node) == :list),
    item: @ordinal(path, :list_item, [:list]),
    table_depth: path.count(node => @kind(node) == :table),
    row: @ordinal(path, :row, [:table]),
    column: @ordinal(path, :cell, [:row, :table]),
  }
}

// How much of the phrases is before the position, and how much is from it on.
fn Model.span(self, phrases: [Int], at: Position) -> Span {
  behind = phrases.sum(node => {
    if node < at.node { @length(node) } else if node == at.node { at.offset } else { 0 }
  })

  Span { behind_ms: u64(behind), ahead_ms: u64(phrases.sum(node => @length(node)) - behind) }
}

// The phrases that no dividing heading separates from the position.
fn Model.chapter(self, level: u8, at: Position) -> List<Int> {
  dividers = @headings(level).filter(node => @structure(Position { ..at, node }) is none)
  @phrases(@root)
    .filter(phrase => dividers.all(heading => (heading <= phrase) == (heading <= at.node)))
}

pub fn Model.book_length(self) -> Int { @phrases(@root).sum(node => @length(node)) }

pub fn Model.times(self, level: u8) -> Times {
  at = @stack.first() else Position { scope: @root, node: @book.entries.size }
  book = @span(@phrases(@root), at)
  length = @book_length()
  Times {
    book,
    percent: u8(if length == 0 { 100 } else { 100 * Int(book.behind_ms else 0) / length }),
    chapter: if @stack.is_empty() or length == 0 { none } else { @span(@chapter(level, at), at) },
    note: if @stack.size > 1 {
      @stack.last().map(inner => @span(@phrases(inner.scope), inner))
    } else {
      none
    },
  }
}

pub fn Model.go_to_time(edit self, ms: i128) {
  if ms > @book_length() { fail Problem.not_found }
  @land(@root, 0)
  @skip_ahead(ms)
}

pub fn Model.go_to_percent(edit self, percent: Int) {
  if percent > 100 { fail Problem.not_found }
  length = @book_length()
  var ms = length * percent / 100
  while 100 * ms < percent * length { ms += 1 }
  @go_to_time(ms)
}

pub fn Model.undo_jump(edit self) {
  place = @remembered else fail Problem.not_found
  (@stack, @remembered) = (place, @stack)
  if @stack.last() is some(at) { @go_on(at.node) }
}
