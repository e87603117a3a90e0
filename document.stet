// What the player reveals about a book, and the problems that it may be told of.

// The player's name for an open book. The library only passes it back.
pub type BookId = u64

// The player's name for a node. Ids rise in reading order, in which a node comes before its
// children, and they may have gaps.
pub type NodeId = u64

// An inline kind can be a part of a paragraph's running text. An escapable one can be left early.
pub table Kind   | is_inline: Bool | is_escapable: Bool {
  section        | false           | false
  heading        | false           | false
  page           | true            | false
  paragraph      | false           | false
  phrase         | true            | false
  list           | false           | true
  list_item      | false           | false
  table          | false           | true
  row            | false           | false
  cell           | false           | false
  caption        | false           | false
  note           | false           | true
  note_reference | true            | false
  sidebar        | false           | true
  producer_note  | false           | true
  line_number    | true            | false
}

pub data Neighbors {
  parent: NodeId? = none,
  previous: NodeId? = none,
  next: NodeId? = none,
  first_child: NodeId? = none,
  last_child: NodeId? = none,
  // The note that a note reference points to.
  note: NodeId? = none,
}

// A stretch of one of the player's audio files.
pub data Clip { audio: u64, begin_ms: u32, length_ms: u32 }

// The player provides this. Its answers about a book must never change.
pub port Document {
  // Returns none if the book has no such node. The other operations are only asked about nodes that
  // it has.
  neighbors(book: BookId, node: NodeId) pure -> Neighbors?

  kind(book: BookId, node: NodeId) pure -> Kind

  // What's heard for the node itself, before any of its children.
  clip(book: BookId, node: NodeId) pure -> Clip?

  // This is only asked about a heading. The highest level is 1.
  heading_level(book: BookId, node: NodeId) pure -> u8

  // This is only asked about a page. Returns none if it has no ordinary number, as in a preface.
  page_number(book: BookId, node: NodeId) pure -> u32?
}

// Why a call was refused.
pub type Problem =
  // The book has no such node.
  | unknown_node(NodeId)
  // One of this node's links is missing or out of reading order, or its other end disagrees.
  | broken_link(NodeId)
  // The offset is greater than the clip's length.
  | past_end_of_clip
  // No note reference has been heard in this paragraph.
  | no_reference
  // The reference's note is missing, or has no enabled phrase.
  | no_note
  // The listener isn't in a list, a table, a sidebar or a note.
  | nothing_to_escape
  // There's no such heading or page that has anything to hear from there on, or the time or
  // percentage is past the book's end, or there's no jump to undo.
  | not_found
  // The node's clip has gone or shrunk since the player first gave it.
  | changed_clip(NodeId)
