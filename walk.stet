// Walks forward and backward through the part of a book that a listener can hear.

import ./document { BookId, Document, Kind, Node, NodeId, Problem }
import ./rules { is_shown, is_target, parent_of }

const kind_count = Kind.all.size

// The nodes from `top` down, less those of a kind that's turned off and all that's inside them.
// `top` itself is always shown, so that a note can be heard on request while notes are off.
pub data View { book: BookId, top: NodeId, off: [Bool; kind_count] = [false; kind_count] }

pub fn View.with_kind(self, kind: Kind, is_on: Bool) -> View {
  var view = self
  view.off[Int(kind)] = not is_on
  view
}

pub fn View.under(self, top: NodeId) -> View { View { ..self, top } }

// The view in which to look for headings. They divide the book even if they aren't read out.
pub fn View.for_headings(self) -> View { @with_kind(:heading, is_on: true) }

// The view in which to look for pages. A printed page may turn anywhere, even in a sidebar that's
// off.
pub fn View.for_pages(self) -> View { View { book: @book, top: @top } }

// What a search is for. A phrase is any node that has a clip.
pub type Target = phrase | of_kind(Kind) | heading_down_to(u8) | page_numbered(u32)

fn Target.matches(self, node: Node) -> Bool {
  match self {
    :phrase => node.clip() is not none
    :of_kind(kind) => node.kind() == kind
    :heading_down_to(level) => node.kind() == :heading and node.heading_level() <= level
    :page_numbered(number) => node.kind() == :page and node.page_number() == number
  }
}

// Whether the node is shown, and is such a target.
pub fn View.has(self, target: Target, id: NodeId) -> Bool {
  claim if succeeds { result == is_target(self, target, id) }

  node = @surface(id)
  @is_on(node) and target.matches(node)
}

// The first target that comes after the node, which may itself be hidden.
pub fn View.first_after(self, target: Target, id: NodeId) -> NodeId? {
  claim terminates
  claim if succeeds and result is some(found) { found > id and is_target(self, target, found) }

  var node = @surface(id)
  loop {
    invariant @reaches(node)
    decreases u64.max_value() - node.id

    node = try @step_forward(node)
    if node.id > id and @is_on(node) and target.matches(node) { return node.id }
  }
}

// The last target that comes before the node, which may itself be hidden. The search goes back
// no further than `earliest`.
pub fn View.last_before(self, target: Target, id: NodeId, earliest: NodeId = 0) -> NodeId? {
  claim terminates
  claim if succeeds and result is some(found) {
    earliest <= found < id and is_target(self, target, found)
  }

  var node = @surface(id)
  loop {
    invariant @reaches(node) and node.id <= id
    decreases node.id

    node = try @step_back(node)
    if node.id < earliest { return none }
    if @is_on(node) and target.matches(node) { return node.id }
  }
}

pub fn View.first_from(self, target: Target, id: NodeId) -> NodeId? {
  if @has(target, id) { id } else { @first_after(target, id) }
}

pub fn View.last_up_to(self, target: Target, id: NodeId, earliest: NodeId = 0) -> NodeId? {
  if id >= earliest and @has(target, id) { id } else { @last_before(target, id, earliest) }
}

pub fn View.last(self, target: Target) -> NodeId? {
  @last_up_to(target, @last_inside(Node.read(@book, @top)).id)
}

// The first target that comes after the node and all that's inside it.
pub fn View.first_past(self, target: Target, outer: Node) -> NodeId? {
  @first_after(target, @last_inside(outer).id)
}

// The node and then its ancestors, up to `top` but without it.
pub fn View.path_up(self, id: NodeId) -> List<Node> {
  var path = List<Node>(), node = Node.read(@book, id)
  while node.id != @top {
    path.push(node)
    node = node.parent() else fail Problem.unknown_node(id)
  }

  path
}

fn View.is_on(self, node: Node) -> Bool { node.id == @top or not @off[Int(node.kind())] }

// A walk may stand on this node: it's as the player gave it, and nothing above it is turned off.
spec fn View.reaches(self, node: Node) -> Bool {
  node.book == @book
    and Document.neighbors(@book, node.id) == node.links
    and (node.id == @top
      or node.links.parent is some(parent) and parent < node.id and is_shown(self, parent))
}

// The outermost node that's turned off and hides this one, or else this one. A walk starts there,
// and never goes inside a node that's off, so it needn't look at any node's ancestors again.
fn View.surface(self, id: NodeId) -> Node {
  claim terminates
  claim if succeeds { @reaches(result) and result.id <= id }
  claim if succeeds {
    if @is_on(result) { result.id == id } else { not is_shown(self, id) }
  }

  var node = Node.read(@book, id)
  var surface = node
  while node.id != @top {
    invariant node.book == @book and Document.neighbors(@book, node.id) == node.links
    invariant surface.book == @book and node.id <= surface.id <= id
    invariant if is_shown(self, node.id) { @reaches(surface) }
    invariant if is_shown(self, id) { is_shown(self, node.id) }
    invariant surface.id == id or not (@is_on(surface) or is_shown(self, id))
    invariant surface == node or Document.neighbors(@book, surface.id) == surface.links
    decreases node.id

    if not @is_on(node) { surface = node }
    node = node.parent() else fail Problem.unknown_node(id)
  }

  surface
}

fn View.step_forward(self, from: Node) -> Node? {
  claim terminates
  claim if @reaches(from) and succeeds and result is some(to) { @reaches(to) and to.id > from.id }

  if @is_on(from) and from.first_child() is some(child) { return child }

  var node = from
  while node.id != @top {
    invariant if @reaches(from) { @reaches(node) }
    decreases node.id

    if node.next() is some(next) {
      if next.id <= from.id { fail Problem.broken_link(node.id) }
      return next
    }

    node = node.parent() else fail Problem.broken_link(node.id)
  }

  none
}

fn View.step_back(self, from: Node) -> Node? {
  claim if @reaches(from) and succeeds and result is some(to) { @reaches(to) and to.id < from.id }

  if from.id == @top { return none }

  previous = from.previous() else return from.parent()
  last = @last_inside(previous)
  if last.id >= from.id { fail Problem.broken_link(from.id) }
  last
}

// The last node that a walk through this one comes to.
fn View.last_inside(self, outer: Node) -> Node {
  claim terminates
  claim if succeeds and @reaches(outer) { @reaches(result) }

  var node = outer
  while @is_on(node) and node.last_child() is some(child) {
    invariant if @reaches(outer) { @reaches(node) }
    decreases u64.max_value() - node.id

    node = child
  }

  node
}
