// Decides which node is another's parent, in a book whose links may be lost or wrong.
//
// A node's parent is the one that it names. If it has lost that link, it borrows the parent that's
// named by the sibling before it, or else the one after it, if the two still link to each other.
//
// A walk believes either kind, since it checks both ends of each link on its way to the node. A
// bookmark comes with no such checks, and a wrong parent could let in what's turned off. So above a
// bookmark, a parent is believed only if it names the node as its first or last child, or if:
// - The node names it, and so does a sibling.
// - The node names it, has both its sibling links and lies between its first and last child, and
//   neither sibling names a nearer parent that has room for the node too.
// - It's borrowed, and both siblings name it.
// - It's borrowed, and is believed of a sibling that names it.
// - It's borrowed, and the links among its children don't pass over the node.
//
// Only what a sibling names itself counts, since one that borrows would repeat the node's own word.

import ./document { BookId, Document, Neighbors, NodeId, Problem }
import ./nodes { Node }
import ./rules { is_sound, parent_of }

// The parent for a node that has lost that link, and whose other links are `given`.
pub fn parent_to_borrow(book: BookId, id: NodeId, given: Neighbors) -> NodeId? {
  (previous, next) = (given_links(book, given.previous), given_links(book, given.next))
  if previous?.next == id and previous?.parent is some(parent) { return parent }
  if next?.previous == id { next?.parent } else { none }
}

// The parent of a node that no walk has led to. It's refused if it isn't believed.
pub fn believed_parent(node: Node) -> Node? {
  claim if is_sound(node.book) and node.is_as_read() { succeeds }

  parent = try node.parent()
  is_believed = if node.is_parent_borrowed {
    believes_borrowed(node, parent)
  } else {
    believes_named(node.id, node.links, parent)
  }

  if not is_believed { fail Problem.broken_link(node.id) }
  parent
}

// Whether to believe the node with this id, whose own links name that parent.
fn believes_named(id: NodeId, links: Neighbors, parent: Node) -> Bool {
  if has_at_edge(parent, id) { return true }

  (before, after) = named_by_siblings(parent.book, links)
  if before == parent.id or after == parent.id { return true }

  // Both siblings may be damaged themselves.
  links.previous is not none
    and links.next is not none
    and has_room_for(parent, id)
    and not (is_nearer_parent(before, parent, id) or is_nearer_parent(after, parent, id))
}

fn believes_borrowed(node: Node, parent: Node) -> Bool {
  (before, after) = named_by_siblings(node.book, node.links)
  if has_at_edge(parent, node.id) or before == after { return true }

  for sibling in [node.links.previous, node.links.next] {
    if sibling is some(id) and given_links(node.book, id) is some(given) {
      if given.parent == parent.id and believes_named(id, given, parent) { return true }
    }
  }

  // This comes last, since it may go over all the siblings before the node.
  not passes_over(parent, node.id)
}

// The player's own answer, in which no parent is borrowed.
fn given_links(book: BookId, id: NodeId?) -> Neighbors? { Document.neighbors(book, try id) }

fn named_by_siblings(book: BookId, links: Neighbors) -> (NodeId?, NodeId?) {
  (given_links(book, links.previous)?.parent, given_links(book, links.next)?.parent)
}

fn has_at_edge(parent: Node, id: NodeId) -> Bool {
  parent.links.first_child == id or parent.links.last_child == id
}

// Whether the id lies between the parent's first and last child, as far as it still knows them.
fn has_room_for(parent: Node, id: NodeId) -> Bool {
  not parent.is_childless()
    and (parent.links.first_child else id) <= id <= (parent.links.last_child else id)
}

// Of two nodes that both have room for a child, the outer can't be its parent.
fn is_nearer_parent(rival: NodeId?, parent: Node, child: NodeId) -> Bool {
  id = rival else return false
  id > parent.id and Node.find(parent.book, id) is some(node) and has_room_for(node, child)
}

// Whether the links among the parent's children hold as far as this id, and leave it out.
fn passes_over(parent: Node, id: NodeId) -> Bool {
  spec is_child =
    is_sound(parent.book) and parent.is_as_read() and parent_of(parent.book, id) == parent.id
  claim terminates
  claim if is_child { succeeds and not result }

  {
    var child = parent.first_child() else return true
    while child.id < id {
      invariant if is_child {
        child.book == parent.book
          and child.is_as_read()
          and child.links.parent == parent.id
          and child.id <= id
      }

      decreases u64.max_value() - child.id

      child = child.next() else return parent.links.last_child == child.id
    }

    child.id != id
  } catch :broken_link(_) {
    false
  }
}
