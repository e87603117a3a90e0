// A slow, plain reader, written from the rules. It reads the whole book as a flat list, follows no
// links, and measures time by listing every millisecond.

import ./document { Kind, Problem }
import ./place { Heading, Page, Place }
import ./sample_books { Book, id_at, index_of }

// Nodes are given by their indexes.
pub data Position { scope: Int, node: Int, offset: Int = 0 }

// One millisecond of a phrase, with the number of notes that are open while it's heard.
data Tick { open_notes: Int, position: Position }

// A move that's refused fails with the problem that the reader has to give.
pub data Model { book: Book, off: List<Kind> = [], stack: List<Position> = [] }

fn Model.kind(self, node: Int) -> Kind { @book.entries[node].kind }
fn Model.length(self, node: Int) -> Int { @book.entries[node].length_ms else 0 }
fn Model.nodes(self) -> List<Int> { List.filled_by(@book.entries.size, node => node) }

// The node and its ancestors, innermost first.
fn Model.path(self, node: Int) -> List<Int> {
  var path: List<Int> = [node], depth = @book.entries[node].depth
  for earlier in reverse 0..node {
    if @book.entries[earlier].depth < depth {
      path.push(earlier)
      depth = @book.entries[earlier].depth
    }
  }

  path
}

fn Model.path_in(self, at: Position) -> List<Int> { @path(at.node).filter(node => node > at.scope) }

fn Model.enabled(self, scope: Int, off: [Kind]) -> List<Int> {
  @nodes().filter(node => {
    path = @path(node)
    path.has(scope) and path.all(outer => outer <= scope or not off.has(@kind(outer)))
  })
}

fn Model.phrases(self, scope: Int) -> List<Int> {
  @enabled(scope, @off).filter(node => @length(node) > 0)
}

pub fn Model.headings(self, level: u8) -> List<Int> {
  @enabled(0, @off.filter(kind => kind != :heading))
    .filter(node => @kind(node) == :heading and (@book.entries[node].number else 1) <= level)
}

pub fn Model.pages(self) -> List<Int> { @nodes().filter(node => @kind(node) == :page) }

// Plays the first phrase from `node` on, and leaves each note that has no more.
fn Model.go_on(edit self, node: Int) {
  at = @stack.pop() else return
  if @phrases(at.scope).first_where(phrase => phrase >= node) is some(phrase) {
    @stack.push(if phrase == at.node { at } else { Position { scope: at.scope, node: phrase } })
  } else if @stack.last() is some(entry) {
    @go_on(entry.node)
  }
}

pub fn Model.played_to(edit self, offset: Int) {
  if offset > (@stack.last().map(at => @length(at.node)) else 0) { fail Problem.past_end_of_clip }
  if not @stack.is_empty() { @stack[@stack.size - 1].offset = offset }
}

pub fn Model.set_enabled(edit self, kind: Kind, is_enabled: Bool) {
  @off.retain(other => other != kind)
  if not is_enabled { @off.push(kind) }
  if @stack.last() is some(at) { @go_on(at.node) }
}

pub fn Model.next_phrase(edit self) {
  if @stack.last() is some(at) { @go_on(at.node + 1) }
}

pub fn Model.previous_phrase(edit self) {
  if @stack.is_empty() { return @go_to(@phrases(0).last() else 0, 0) }

  var limit = @stack[@stack.size - 1].node - 1
  while @stack.pop() is some(at) {
    if @phrases(at.scope).last_where(phrase => phrase <= limit) is some(node) {
      @stack.push(Position { scope: at.scope, node })
      return
    }

    if @stack.last() is some(entry) { limit = entry.node }
  }

  @go_to(0, 0)
}

// Every enabled millisecond before the listener's place, or every one from it on, in the order that
// they're heard.
fn Model.ticks(self, is_past: Bool) -> List<Tick> {
  end: List<Position> = [Position { scope: 0, node: @book.entries.size }]
  var ticks = List<Tick>()
  for open_notes, at in if @stack.is_empty() { end } else { @stack } {
    var part = List<Tick>()
    for node in @phrases(at.scope) {
      for offset in 0..@length(node) {
        if ((node, offset) < (at.node, at.offset)) == is_past {
          part.push(Tick { open_notes, position: Position { scope: at.scope, node, offset } })
        }
      }
    }

    ticks = if is_past { ticks + part } else { part + ticks }
  }

  ticks
}

fn Model.stop_at(edit self, tick: Tick) {
  @stack.truncate(tick.open_notes)
  @stack.push(tick.position)
}

pub fn Model.rewind(edit self, ms: Int) {
  past = @ticks(is_past: true)
  if ms > past.size { @go_to(0, 0) } else if ms > 0 { @stop_at(past[past.size - ms]) }
}

pub fn Model.skip_ahead(edit self, ms: Int) {
  if @ticks(is_past: false).get(ms) is some(tick) { return @stop_at(tick) }
  @stack.clear()
}

fn Model.block(self, at: Position) -> Int {
  inline: List<Kind> = [:phrase, :note_reference, :page, :line_number]
  @path_in(at).first_where(node => not inline.has(@kind(node))) else at.scope
}

pub fn Model.follow_note(edit self) {
  at = @stack.last() else fail Problem.no_reference
  reference = @enabled(at.scope, @off)
      .filter(node => node <= at.node and @kind(node) == :note_reference)
      .last_where(node => @block(Position { ..at, node }) == @block(at))
    else fail Problem.no_reference
  note = @book.links[reference].note else fail Problem.no_note
  node = @phrases(index_of(note)).first() else fail Problem.no_note
  @stack.push(Position { scope: index_of(note), node })
}

fn Model.structure(self, at: Position) -> Int? {
  @path_in(at)
    .first_where(node => @kind(node) is :list | :table | :note | :sidebar | :producer_note)
}

pub fn Model.escape(edit self) {
  at = @stack.last() else fail Problem.nothing_to_escape
  if @stack.size == 1 and @structure(at) is none { fail Problem.nothing_to_escape }
  outer = @structure(at) else at.scope
  @go_on(outer + @nodes().count(node => @path(node).has(outer)))
}

pub fn Model.go_to(edit self, node: Int, offset: Int) {
  if node >= @book.entries.size { fail Problem.unknown_node(id_at(node)) }
  found = @phrases(0).first_where(phrase => phrase >= node)
  if found == node and offset > @length(node) { fail Problem.past_end_of_clip }

  @stack.clear()
  if found is some(phrase) {
    @stack.push(Position {
      scope: 0,
      node: phrase,
      offset: if phrase == node { offset } else { 0 },
    })
  }
}

pub fn Model.jump(edit self, to: Int?) {
  mark = to else fail Problem.not_found
  if not @phrases(0).any(phrase => phrase >= mark) { fail Problem.not_found }
  @go_to(mark, 0)
}

pub fn Model.jump_ahead(edit self, marks: [Int]) {
  at = @stack.first() else fail Problem.not_found
  @jump(marks.first_where(mark => mark > at.node))
}

// Goes to the last mark that leads to an earlier phrase.
pub fn Model.jump_back(edit self, marks: [Int]) {
  here = @stack.first()?.node else @book.entries.size
  phrases = @phrases(0)
  @jump(marks.last_where(mark => phrases.any(phrase => mark <= phrase < here)))
}

// The position of the innermost node of a kind, unless there's one of the `outer` kinds inside it.
fn Model.ordinal(self, path: [Int], kind: Kind, outer: [Kind]) -> Size? {
  node = try path.first_where(node => @kind(node) == kind or outer.has(@kind(node)))
  if @kind(node) != kind { return none }
  parent = @path(node).get(1)
  @nodes().count(other => other <= node and @kind(other) == kind and @path(other).get(1) == parent)
}

pub fn Model.place(self) -> Place {
  at = @stack[@stack.size - 1]
  path = @path_in(at)
  heading = @headings(255).last_where(node => node <= @stack[0].node)
  page = @pages().last_where(node => node <= @stack[0].node)
  followed: Kind? = if @stack.size > 1 { :note } else { none }
  Place {
    heading: heading.map(node => Heading {
      node: id_at(node),
      level: @book.entries[node].number else 1,
    }),
    page: page.map(node => Page {
      node: id_at(node),
      number: @book.entries[node].number.map(n => u32(n)),
    }),
    open_notes: @stack.size - 1,
    inside: @structure(at).map(node => @kind(node)) else followed,
    list_depth: path.count(node => @kind(node) == :list),
    item: @ordinal(path, :list_item, [:list]),
    table_depth: path.count(node => @kind(node) == :table),
    row: @ordinal(path, :row, [:table]),
    column: @ordinal(path, :cell, [:row, :table]),
  }
}
