// The terms that the claims are written in. They're defined by the player's answers alone, and none
// of this is built.

import ./document { BookId, Document, NodeId }
import ./walk { Target, View }

pub spec fn is_node(book: BookId, id: NodeId) -> Bool { Document.neighbors(book, id) is not none }

pub spec fn parent_of(book: BookId, id: NodeId) -> NodeId? {
  links = try Document.neighbors(book, id)
  links.parent
}

// The node is under the view's top, and neither it nor any node between them is turned off.
pub spec fn is_shown(view: View, id: NodeId) -> Bool {
  decreases id
  claim if result { id >= view.top and is_node(view.book, id) }

  if not is_node(view.book, id) { return false }
  if id == view.top { return true }
  parent = parent_of(view.book, id) else return false
  parent < id and not view.off[Int(Document.kind(view.book, id))] and is_shown(view, parent)
}

pub spec fn length_of(book: BookId, id: NodeId) -> Int {
  if Document.clip(book, id) is some(clip) { clip.length_ms } else { 0 }
}

pub spec fn is_target(view: View, target: Target, id: NodeId) -> Bool {
  kind = Document.kind(view.book, id)
  is_shown(view, id) and match target {
    :phrase => length_of(view.book, id) > 0
    :of_kind(wanted) => kind == wanted
    :heading_down_to(level) => kind == :heading and Document.heading_level(view.book, id) <= level
    :page_numbered(number) => kind == :page and Document.page_number(view.book, id) == number
  }
}
