// Reads the book's nodes from the player, and checks each link as it's followed.

import ./document { BookId, Clip, Document, Kind, Neighbors, NodeId, Problem }
import ./rules { is_node, is_sound, links_of, parent_of }

// A node that the book has.
pub data Node { book: BookId, id: NodeId, links: Neighbors }

pub inline fn Node.read(book: BookId, id: NodeId) -> Node {
  claim if is_node(book, id) {
    succeeds and result == Node { book, id, links: links_of(book, id) }
  } else {
    fails :unknown_node(id)
  }

  Node.find(book, id) else fail Problem.unknown_node(id)
}

// Siblings share a parent, so a node that has lost that link is given a sibling's. This and its
// callers are inline, since copying each node out of a call slows play by a fifth.
inline fn Node.find(book: BookId, id: NodeId) -> Node? {
  claim if result is some(node) {
    node.book == book and node.id == id and node.is_as_read()
  } else {
    not is_node(book, id)
  }

  links = try Document.neighbors(book, id)
  if links.parent is not none or (links.previous is none and links.next is none) {
    return Node { book, id, links }
  }

  Node { book, id, links: Neighbors { ..links, parent: parent_by_sibling(book, id, links) } }
}

fn parent_by_sibling(book: BookId, id: NodeId, links: Neighbors) -> NodeId? {
  (previous, next) = (neighbors_of(book, links.previous), neighbors_of(book, links.next))
  if previous?.next == id and previous?.parent is some(parent) { return parent }
  if next?.previous == id { next?.parent } else { none }
}

fn neighbors_of(book: BookId, id: NodeId?) -> Neighbors? { Document.neighbors(book, try id) }

// The book has this node, and these are the links that `Node.read` gives it.
pub spec fn Node.is_as_read(self) -> Bool { is_node(@book, @id) and @links == links_of(@book, @id) }

pub fn Node.kind(self) -> Kind { Document.kind(@book, @id) }

// A clip with no length has nothing to hear, so it counts as no clip.
pub fn Node.clip(self) -> Clip? {
  clip = try Document.clip(@book, @id)
  if clip.length_ms > 0 { clip } else { none }
}

pub fn Node.heading_level(self) -> u8 { Document.heading_level(@book, @id) }
pub fn Node.page_number(self) -> u32? { Document.page_number(@book, @id) }

// Real books have references whose notes are missing, so that isn't a broken link.
pub fn Node.note(self) -> NodeId? {
  note = try @links.note
  if Document.neighbors(@book, note) is none { none } else { note }
}

// Each link is checked as it's followed, so that a walk can't go round in a circle. One that's
// missing is checked against the opposite link, so that a walk can't silently leave out a chapter.

pub fn Node.parent(self) -> Node? {
  claim if @links.parent is some(id) {
    if id < @id and is_node(@book, id) {
      succeeds and result == Node { book: @book, id, links: links_of(@book, id) }
    } else {
      fails :broken_link(_)
    }
  } else {
    succeeds and result is none
  }

  parent = @follow(try @links.parent)
  if parent.id >= @id { fail Problem.broken_link(@id) }
  parent
}

// The parent of a node that no walk has led to, so that nothing has checked the link that names it.
pub fn Node.confirmed_parent(self) -> Node? {
  claim if is_sound(@book) and @is_as_read() { succeeds }

  parent = try @parent()
  has_own_link = neighbors_of(@book, @id)?.parent is not none
  is_confirmed = if has_own_link { @link_stands(parent) } else { @sibling_link_stands(parent) }
  if not is_confirmed { fail Problem.broken_link(@id) }
  parent
}

// The link may be wrong, so the parent or a sibling has to agree with it, unless both siblings are
// damaged themselves.
fn Node.link_stands(self, parent: Node) -> Bool {
  if parent.has_at_edge(@id) { return true }

  (before, after) = @parents_of_siblings()
  if before == parent.id or after == parent.id { return true }

  @links.previous is not none
    and @links.next is not none
    and parent.has_room_for(@id)
    and not (@is_nearer(before, parent) or @is_nearer(after, parent))
}

// Of two nodes that both have room for this one, the outer can't be its parent.
fn Node.is_nearer(self, rival: NodeId?, parent: Node) -> Bool {
  id = rival else return false
  id > parent.id and Node.find(@book, id) is some(node) and node.has_room_for(@id)
}

// The same for a parent that was taken from a sibling. If nothing near agrees with that sibling, it
// may only have lost links too, so the parent's other children decide.
fn Node.sibling_link_stands(self, parent: Node) -> Bool {
  (before, after) = @parents_of_siblings()
  if parent.has_at_edge(@id) or before == after { return true }

  for link in [@links.previous, @links.next] {
    if link is some(id) and Document.neighbors(@book, id) is some(links) {
      sibling = Node { book: @book, id, links }
      if links.parent == parent.id and sibling.link_stands(parent) { return true }
    }
  }

  not parent.passes_over(@id)
}

// These are as the player gave them, since a parent that's taken from a node only repeats its word.
fn Node.parents_of_siblings(self) -> (NodeId?, NodeId?) {
  (neighbors_of(@book, @links.previous)?.parent, neighbors_of(@book, @links.next)?.parent)
}

fn Node.has_at_edge(self, id: NodeId) -> Bool {
  @links.first_child == id or @links.last_child == id
}

// Whether the id lies between the node's first and last child, as far as it still knows them.
fn Node.has_room_for(self, id: NodeId) -> Bool {
  not @is_childless() and (@links.first_child else id) <= id <= (@links.last_child else id)
}

// Whether the links among the node's children hold as far as this id, and leave it out.
fn Node.passes_over(self, id: NodeId) -> Bool {
  spec is_child = is_sound(@book) and @is_as_read() and parent_of(@book, id) == @id
  claim terminates
  claim if is_child { succeeds and not result }

  {
    var child = @first_child() else return true
    while child.id < id {
      invariant if is_child {
        child.book == @book and child.is_as_read() and child.links.parent == @id and child.id <= id
      }

      decreases u64.max_value() - child.id

      child = child.next() else return @links.last_child == child.id
    }

    child.id != id
  } catch :broken_link(_) {
    false
  }
}

// The parent of a node that has no previous sibling. The node may only have lost that link, so it's
// refused unless the parent says that this is its first child.
pub fn Node.parent_of_first(self) -> Node? {
  parent = try @parent()
  @check_edge(parent, parent.links.first_child)
  parent
}

// The same for a node that has no next sibling.
pub fn Node.parent_of_last(self) -> Node? {
  parent = try @parent()
  @check_edge(parent, parent.links.last_child)
  parent
}

fn Node.check_edge(self, parent: Node, edge: NodeId?) {
  if edge is none and not parent.is_childless() { fail Problem.broken_link(parent.id) }
  if edge != @id { fail Problem.broken_link(@id) }
}

pub fn Node.previous(self) -> Node? {
  previous = @follow(try @links.previous)
  if not are_adjacent(previous, self) { fail Problem.broken_link(@id) }
  previous
}

pub fn Node.next(self) -> Node? {
  next = @follow(try @links.next)
  if not are_adjacent(self, next) { fail Problem.broken_link(@id) }
  next
}

pub fn Node.first_child(self) -> Node? {
  if @is_childless() { return none }
  child = @follow(@links.first_child else fail Problem.broken_link(@id))
  if not @has_child(child) or child.links.previous is not none { fail Problem.broken_link(@id) }
  child
}

pub fn Node.last_child(self) -> Node? {
  if @is_childless() { return none }
  child = @follow(@links.last_child else fail Problem.broken_link(@id))
  if not @has_child(child) or child.links.next is not none { fail Problem.broken_link(@id) }
  child
}

inline fn Node.follow(self, id: NodeId) -> Node {
  Node.find(@book, id) else fail Problem.broken_link(@id)
}

pub fn Node.is_childless(self) -> Bool { @links.first_child is none and @links.last_child is none }

fn Node.has_child(self, child: Node) -> Bool { @id < child.id and child.links.parent == @id }

fn are_adjacent(first: Node, second: Node) -> Bool {
  first.id < second.id
    and first.links.parent is some(parent)
    and parent < first.id
    and second.links.parent == parent
    and first.links.next == second.id
    and second.links.previous == first.id
}
