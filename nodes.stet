// Reads the book's nodes from the player, and checks each link as it's followed.

import ./document { BookId, Clip, Document, Kind, Neighbors, NodeId, Problem }
import ./parents { parent_to_borrow }
import ./rules { is_node, links_of }

// A node that the book has. Its links are the player's, except that a lost parent is borrowed from
// a sibling where it can be. parents.stet has the rule. Only this module makes one.
pub type Node {
  pub readonly book: BookId,
  pub readonly id: NodeId,
  pub readonly links: Neighbors,
  pub readonly is_parent_borrowed: Bool = false,
}

pub inline fn Node.read(book: BookId, id: NodeId) -> Node {
  claim if is_node(book, id) {
    succeeds and result.book == book and result.id == id and result.is_as_read()
  } else {
    fails :unknown_node(id)
  }

  Node.find(book, id) else fail Problem.unknown_node(id)
}

// This and its callers are inline, since copying each node out of a call slows play by a fifth.
pub inline fn Node.find(book: BookId, id: NodeId) -> Node? {
  claim if result is some(node) {
    node.book == book and node.id == id and node.is_as_read()
  } else {
    not is_node(book, id)
  }

  links = try Document.neighbors(book, id)
  if links.parent is not none or (links.previous is none and links.next is none) {
    return Node { book, id, links }
  }

  parent = parent_to_borrow(book, id, links)
  Node { book, id, links: Neighbors { ..links, parent }, is_parent_borrowed: parent is not none }
}

// The book has this node, and these are the links that `Node.read` gives it.
pub spec fn Node.is_as_read(self) -> Bool { is_node(@book, @id) and @links == links_of(@book, @id) }

pub fn Node.kind(self) -> Kind { Document.kind(@book, @id) }

// A clip with no length has nothing to hear, so it counts as no clip.
pub fn Node.clip(self) -> Clip? {
  clip = try Document.clip(@book, @id)
  if clip.length_ms > 0 { clip } else { none }
}

pub fn Node.heading_level(self) -> u8 { Document.heading_level(@book, @id) }
pub fn Node.page_number(self) -> u32? { Document.page_number(@book, @id) }

// Real books have references whose notes are missing, so that isn't a broken link.
pub fn Node.note(self) -> NodeId? {
  note = try @links.note
  if Document.neighbors(@book, note) is none { none } else { note }
}

// Each link is checked as it's followed, so that a walk can't go round in a circle. One that's
// missing is checked against the opposite link, so that a walk can't silently leave out a chapter.

pub fn Node.parent(self) -> Node? {
  claim if @links.parent is some(id) {
    if id < @id and is_node(@book, id) {
      succeeds
        and result is some(found)
        and found.book == @book
        and found.id == id
        and found.is_as_read()
    } else {
      fails :broken_link(_)
    }
  } else {
    succeeds and result is none
  }

  parent = @follow(try @links.parent)
  if parent.id >= @id { fail Problem.broken_link(@id) }
  parent
}

// The parent of a node that has no previous sibling. The node may only have lost that link, so it's
// refused unless the parent says that this is its first child.
pub fn Node.parent_of_first(self) -> Node? {
  parent = try @parent()
  @check_edge(parent, parent.links.first_child)
  parent
}

// The same for a node that has no next sibling.
pub fn Node.parent_of_last(self) -> Node? {
  parent = try @parent()
  @check_edge(parent, parent.links.last_child)
  parent
}

fn Node.check_edge(self, parent: Node, edge: NodeId?) {
  if edge is none and not parent.is_childless() { fail Problem.broken_link(parent.id) }
  if edge != @id { fail Problem.broken_link(@id) }
}

pub fn Node.previous(self) -> Node? {
  previous = @follow(try @links.previous)
  if not are_adjacent(previous, self) { fail Problem.broken_link(@id) }
  previous
}

pub fn Node.next(self) -> Node? {
  next = @follow(try @links.next)
  if not are_adjacent(self, next) { fail Problem.broken_link(@id) }
  next
}

pub fn Node.first_child(self) -> Node? {
  if @is_childless() { return none }
  child = @follow(@links.first_child else fail Problem.broken_link(@id))
  if not @has_child(child) or child.links.previous is not none { fail Problem.broken_link(@id) }
  child
}

pub fn Node.last_child(self) -> Node? {
  if @is_childless() { return none }
  child = @follow(@links.last_child else fail Problem.broken_link(@id))
  if not @has_child(child) or child.links.next is not none { fail Problem.broken_link(@id) }
  child
}

inline fn Node.follow(self, id: NodeId) -> Node {
  Node.find(@book, id) else fail Problem.broken_link(@id)
}

pub fn Node.is_childless(self) -> Bool { @links.first_child is none and @links.last_child is none }

fn Node.has_child(self, child: Node) -> Bool { @id < child.id and child.links.parent == @id }

fn are_adjacent(first: Node, second: Node) -> Bool {
  first.id < second.id
    and first.links.parent is some(parent)
    and parent < first.id
    and second.links.parent == parent
    and first.links.next == second.id
    and second.links.previous == first.id
}
