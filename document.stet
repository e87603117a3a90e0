// What the player reveals about a book, and the checks on the links that it gives.

import ./rules { is_node, is_sound, links_of, parent_of }

// The player's name for an open book. The library only passes it back.
pub type BookId = u64

// The player's name for a node. Ids rise in reading order, in which a node comes before its
// children, and they may have gaps.
pub type NodeId = u64

// An inline kind can be a part of a paragraph's running text. An escapable one can be left early.
pub table Kind   | is_inline: Bool | is_escapable: Bool {
  section        | false           | false
  heading        | false           | false
  page           | true            | false
  paragraph      | false           | false
  phrase         | true            | false
  list           | false           | true
  list_item      | false           | false
  table          | false           | true
  row            | false           | false
  cell           | false           | false
  caption        | false           | false
  note           | false           | true
  note_reference | true            | false
  sidebar        | false           | true
  producer_note  | false           | true
  line_number    | true            | false
}

pub data Neighbors {
  parent: NodeId? = none,
  previous: NodeId? = none,
  next: NodeId? = none,
  first_child: NodeId? = none,
  last_child: NodeId? = none,
  // The note that a note reference points to.
  note: NodeId? = none,
}

// A stretch of one of the player's audio files.
pub data Clip { audio: u64, begin_ms: u32, length_ms: u32 }

// The player provides this. Its answers about a book must never change.
pub port Document {
  // Returns none if the book has no such node. The other operations are only asked about nodes that
  // it has.
  neighbors(book: BookId, node: NodeId) pure -> Neighbors?

  kind(book: BookId, node: NodeId) pure -> Kind

  // What's heard for the node itself, before any of its children.
  clip(book: BookId, node: NodeId) pure -> Clip?

  // This is only asked about a heading. The highest level is 1.
  heading_level(book: BookId, node: NodeId) pure -> u8

  // This is only asked about a page. Returns none if it has no ordinary number, as in a preface.
  page_number(book: BookId, node: NodeId) pure -> u32?
}

// Why a call was refused.
pub type Problem =
  // The book has no such node.
  | unknown_node(NodeId)
  // One of this node's links is missing or out of reading order, or its other end disagrees.
  | broken_link(NodeId)
  // The offset is greater than the clip's length.
  | past_end_of_clip
  // No note reference has been heard in this paragraph.
  | no_reference
  // The reference's note is missing, or has no enabled phrase.
  | no_note
  // The listener isn't in a list, a table, a sidebar or a note.
  | nothing_to_escape
  // There's no such heading or page that has anything to hear from there on, or the time or
  // percentage is past the book's end, or there's no jump to undo.
  | not_found
  // The node's clip has gone or shrunk since the player first gave it.
  | changed_clip(NodeId)

// A node that the book has.
pub data Node { book: BookId, id: NodeId, links: Neighbors }

pub inline fn Node.read(book: BookId, id: NodeId) -> Node {
  claim if is_node(book, id) {
    succeeds and result == Node { book, id, links: links_of(book, id) }
  } else {
    fails :unknown_node(id)
  }

  Node.find(book, id) else fail Problem.unknown_node(id)
}

// Siblings share a parent, so a node that has lost that link is given a sibling's. This and its
// callers are inline, since copying each node out of a call slows play by a fifth.
inline fn Node.find(book: BookId, id: NodeId) -> Node? {
  claim if result is some(node) {
    node.book == book and node.id == id and node.is_as_given()
  } else {
    not is_node(book, id)
  }

  links = try Document.neighbors(book, id)
  if links.parent is not none or (links.previous is none and links.next is none) {
    return Node { book, id, links }
  }

  Node { book, id, links: Neighbors { ..links, parent: parent_by_sibling(book, id, links) } }
}

fn parent_by_sibling(book: BookId, id: NodeId, links: Neighbors) -> NodeId? {
  (previous, next) = (neighbors_of(book, links.previous), neighbors_of(book, links.next))
  if previous?.next == id and previous?.parent is some(parent) { return parent }
  if next?.previous == id { next?.parent } else { none }
}

fn neighbors_of(book: BookId, id: NodeId?) -> Neighbors? { Document.neighbors(book, try id) }

pub spec fn Node.is_as_given(self) -> Bool {
  is_node(@book, @id) and @links == links_of(@book, @id)
}

pub fn Node.kind(self) -> Kind { Document.kind(@book, @id) }

// A clip with no length has nothing to hear, so it counts as no clip.
pub fn Node.clip(self) -> Clip? {
  clip = try Document.clip(@book, @id)
  if clip.length_ms > 0 { clip } else { none }
}

pub fn Node.heading_level(self) -> u8 { Document.heading_level(@book, @id) }
pub fn Node.page_number(self) -> u32? { Document.page_number(@book, @id) }

// Real books have references whose notes are missing, so that isn't a broken link.
pub fn Node.note(self) -> NodeId? {
  note = try @links.note
  if Document.neighbors(@book, note) is none { none } else { note }
}

// Each link is checked as it's followed, so that a walk can't go round in a circle. One that's
// missing is checked against the opposite link, so that a walk can't silently leave out a chapter.

pub fn Node.parent(self) -> Node? {
  claim if @links.parent is some(id) {
    if id < @id and is_node(@book, id) {
      succeeds and result == Node { book: @book, id, links: links_of(@book, id) }
    } else {
      fails :broken_link(_)
    }
  } else {
    succeeds and result is none
  }

  parent = @follow(try @links.parent)
  if parent.id >= @id { fail Problem.broken_link(@id) }
  parent
}

// The parent of a node that no walk has led to, so that nothing has checked the link that names it.
pub fn Node.confirmed_parent(self) -> Node? {
  claim if is_sound(@book) and @is_as_given() { succeeds }

  parent = try @parent()
  has_own_link = neighbors_of(@book, @id)?.parent is not none
  is_confirmed = if has_own_link { @link_stands(parent) } else { @sibling_link_stands(parent) }
  if not is_confirmed { fail Problem.broken_link(@id) }
  parent
}

// The link may be wrong, so the parent or a sibling has to agree with it, unless both siblings are
// damaged themselves.
fn Node.link_stands(self, parent: Node) -> Bool {
  if parent.has_at_edge(@id) { return true }

  (before, after) = @parents_of_siblings()
  if before == parent.id or after == parent.id { return true }

  @links.previous is not none
    and @links.next is not none
    and parent.has_room_for(@id)
    and not (@is_nearer(before, parent) or @is_nearer(after, parent))
}

// Of two nodes that both have room for this one, the outer can't be its parent.
fn Node.is_nearer(self, rival: NodeId?, parent: Node) -> Bool {
  id = rival else return false
  id > parent.id and Node.find(@book, id) is some(node) and node.has_room_for(@id)
}

// The same for a parent that was taken from a sibling. If nothing near agrees with that sibling, it
// may only have lost links too, so the parent's other children decide.
fn Node.sibling_link_stands(self, parent: Node) -> Bool {
  (before, after) = @parents_of_siblings()
  if parent.has_at_edge(@id) or before == after { return true }

  for link in [@links.previous, @links.next] {
    if link is some(id) and Document.neighbors(@book, id) is some(links) {
      sibling = Node { book: @book, id, links }
      if links.parent == parent.id and sibling.link_stands(parent) { return true }
    }
  }

  not parent.passes_over(@id)
}

// These are as the player gave them, since a parent that's taken from a node only repeats its word.
fn Node.parents_of_siblings(self) -> (NodeId?, NodeId?) {
  (neighbors_of(@book, @links.previous)?.parent, neighbors_of(@book, @links.next)?.parent)
}

fn Node.has_at_edge(self, id: NodeId) -> Bool {
  @links.first_child == id or @links.last_child == id
}

// Whether the id lies between the node's first and last child, as far as it still knows them.
fn Node.has_room_for(self, id: NodeId) -> Bool {
  not @is_childless() and (@links.first_child else id) <= id <= (@links.last_child else id)
}

// Whether the links among the node's children hold as far as this id, and leave it out.
fn Node.passes_over(self, id: NodeId) -> Bool {
  spec is_child = is_sound(@book) and @is_as_given() and parent_of(@book, id) == @id
  claim terminates
  claim if is_child { succeeds and not result }

  {
    var child = @first_child() else return true
    while child.id < id {
      invariant if is_child {
        child.book == @book and child.is_as_given() and child.links.parent == @id and child.id <= id
      }

      decreases u64.max_value() - child.id

      child = child.next() else return @links.last_child == child.id
    }

    child.id != id
  } catch :broken_link(_) {
    false
  }
}

// The parent of a node that has no previous sibling. The node may only have lost that link, so it's
// refused unless the parent says that this is its first child.
pub fn Node.parent_of_first(self) -> Node? {
  parent = try @parent()
  @check_edge(parent, parent.links.first_child)
  parent
}

// The same for a node that has no next sibling.
pub fn Node.parent_of_last(self) -> Node? {
  parent = try @parent()
  @check_edge(parent, parent.links.last_child)
  parent
}

fn Node.check_edge(self, parent: Node, edge: NodeId?) {
  if edge is none and not parent.is_childless() { fail Problem.broken_link(parent.id) }
  if edge != @id { fail Problem.broken_link(@id) }
}

pub fn Node.previous(self) -> Node? {
  previous = @follow(try @links.previous)
  if not are_adjacent(previous, self) { fail Problem.broken_link(@id) }
  previous
}

pub fn Node.next(self) -> Node? {
  next = @follow(try @links.next)
  if not are_adjacent(self, next) { fail Problem.broken_link(@id) }
  next
}

pub fn Node.first_child(self) -> Node? {
  if @is_childless() { return none }
  child = @follow(@links.first_child else fail Problem.broken_link(@id))
  if not @has_child(child) or child.links.previous is not none { fail Problem.broken_link(@id) }
  child
}

pub fn Node.last_child(self) -> Node? {
  if @is_childless() { return none }
  child = @follow(@links.last_child else fail Problem.broken_link(@id))
  if not @has_child(child) or child.links.next is not none { fail Problem.broken_link(@id) }
  child
}

inline fn Node.follow(self, id: NodeId) -> Node {
  Node.find(@book, id) else fail Problem.broken_link(@id)
}

pub fn Node.is_childless(self) -> Bool { @links.first_child is none and @links.last_child is none }

fn Node.has_child(self, child: Node) -> Bool { @id < child.id and child.links.parent == @id }

fn are_adjacent(first: Node, second: Node) -> Bool {
  first.id < second.id
    and first.links.parent is some(parent)
    and parent < first.id
    and second.links.parent == parent
    and first.links.next == second.id
    and second.links.previous == first.id
}
