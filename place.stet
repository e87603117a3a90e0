// Describes where the listener is, as facts that the player can put into words.

import ./document { Document, Kind, NodeId, Problem }
import ./headings { Searches, are_up_to_date, search_headings }
import ./landings { last_open_heading, last_target, shares_structures }
import ./moves { Spot }
import ./nodes { Node }
import ./rules { is_in_book, is_sound }
import ./searches { Origin, Region, Search, is_up_to_date, search }
import ./walk { View }

pub data Heading { node: NodeId, level: u8 }
pub data Page { node: NodeId, number: u32? }

pub data Place {
  // The latest page, and the latest heading that hasn't ended with the list, table, sidebar or note
  // that holds it. In a note that was followed, they're those of the text that play will return to.
  heading: Heading? = none,
  page: Page? = none,
  // How many notes have been followed and not yet left.
  open_notes: Size = 0,
  // The kind of structure that `escape` would leave.
  inside: Kind? = none,
  // How many lists the phrase is in, and its item in the innermost one, counted from 1.
  list_depth: Size = 0,
  item: Size? = none,
  // The same for tables.
  table_depth: Size = 0,
  row: Size? = none,
  column: Size? = none,
  // The book is damaged at this node, and a heading, page, item, row or column that could only be
  // found by way of it is left out. Tell the listener, who can go on listening.
  broken_link: NodeId? = none,
}

// What the last description found. Without it, each phrase of a long list, or of a book with no
// pages, would search all the way back. It only holds for the view that it was made with.
pub data Memo {
  // Where the listener is in the book's own text, for every search that starts from there.
  region: Region = :whole_book,
  headings: Searches = Map(),
  page: Search? = none,
  counts: Counts = Map(),
}

// For each node that the listener is in, the child of each kind that was last counted there.
pub type Counts = Map<(NodeId, Kind), Count>

// A count that came to a broken link had got back as far as the sibling `reached`.
pub data Count {
  node: NodeId,
  position: Size? = none,
  broken_link: NodeId? = none,
  reached: NodeId = 0,
}

const counted_kinds: [Kind; 3] = [:list_item, :row, :cell]

pub spec fn Memo.fits(self, view: View) -> Bool {
  are_up_to_date(view.for_headings(), @headings)
    and is_up_to_date(view.for_pages(), :of_kind(:page), @page)
    and if is_sound(view.book) { are_unbroken(@counts) }
}

spec fn are_unbroken(counts: Counts) -> Bool {
  every _, count in counts { count.broken_link is none }
}

// The place has the latest page before the trail's first spot, and the latest heading that hasn't
// ended there, as the player gave them. It reports no damage.
pub spec fn Place.locates(self, view: View, trail: [Spot]) -> Bool {
  from = trail.first() else return false
  @open_notes == trail.size - 1
    and @broken_link is none
    and @heading?.node == last_open_heading(view.for_headings(), from.node, from.node)
    and @page?.node == last_target(view.for_pages(), :of_kind(:page), from.node)
    and (if @heading is some(heading) {
      heading.level == Document.heading_level(view.book, heading.node)
        and shares_structures(view.book, heading.node, from.node)
    })
    and (if @page is some(page) { page.number == Document.page_number(view.book, page.node) })
}

pub fn describe(view: View, trail: [Spot], memo: Memo) -> (Place, Memo) {
  require not trail.is_empty()
  claim terminates

  // Wherever a move has got to can be described, however damaged the rest of the book is.
  claim if is_in_book(view, trail) and memo.fits(view) { succeeds and result.1.fits(view) }
  claim if succeeds and is_sound(view.book) and result.1.fits(view) {
    result.0.locates(view, trail)
  }

  in_book = trail[0]
  current = trail[trail.size - 1]
  var path = view.path_up(in_book.node)
  from = Origin { node: in_book.node, region: Region.along(path) }
  (heading, searches) = search_headings(view.for_headings(), from, path, memo.headings)
  proof headings.open_shares_structures(view.for_headings(), heading.value() else 0, in_book.node)
  page = search(view.for_pages(), :of_kind(:page), from, memo.page)

  var place = Place { open_notes: trail.size - 1 }, counts: Counts = Map()
  if place.open_notes > 0 { place.inside = :note }
  if heading is :found(node) {
    place.heading = Heading { node, level: Node.read(view.book, node).heading_level() }
  }

  if page.finding is :found(node) {
    place.page = Page { node, number: Node.read(view.book, node).page_number() }
  }

  if place.open_notes > 0 { path = view.under(current.scope).path_up(current.node) }
  var item: Count? = none, row: Count? = none, column: Count? = none
  for at, node in reverse path {
    invariant if is_sound(view.book) and is_in_book(view, trail) and memo.fits(view) {
      are_unbroken(counts)
    }

    invariant every key, _ in counts { at < path.size and key.0 < path[at].id }
    invariant if are_unbroken(counts) {
      item?.broken_link is none and row?.broken_link is none and column?.broken_link is none
    }

    kind = node.kind()
    if kind.is_escapable { place.inside = kind }
    count = count_in(edit counts, node, memo.counts)
    match kind {
      :list => (place.list_depth, item) = (place.list_depth + 1, none)
      :list_item => item = count
      :table => (place.table_depth, row, column) = (place.table_depth + 1, none, none)
      :row => (row, column) = (count, none)
      :cell => column = count
      else => {}
    }
  }

  // The other counts are only kept for later, so their damage takes nothing from this place.
  (place.item, place.row, place.column) = (item?.position, row?.position, column?.position)
  in_counts = item?.broken_link else row?.broken_link else column?.broken_link
  place.broken_link = heading.broken_link() else page.finding.broken_link() else in_counts

  (place, Memo { region: from.region, headings: searches, page, counts })
}

// Counts the node if it's an item, a row or a cell. What's known of its siblings of other kinds is
// kept, so that a page number between two items doesn't make the list be counted again.
fn count_in(edit counts: Counts, node: Node, known: Counts) -> Count? {
  claim succeeds
  claim if is_sound(node.book)
      and node.is_as_read()
      and are_unbroken(known)
      and are_unbroken(old counts) {
    are_unbroken(counts)
  }

  // It only adds counts among the node's siblings, and the result is one of them.
  claim every key, _ in counts { (old counts).has(key) or key.0 == node.links.parent }
  claim every key, count in old counts { key.0 == node.links.parent or counts.get(key) == count }
  claim if succeeds and result is some(count) and are_unbroken(counts) { count.broken_link is none }

  (parent, kind) = (try node.links.parent, node.kind())
  for other in counted_kinds {
    if known.get((parent, other)) is some(count) { counts[(parent, other)] = count }
  }

  if not counted_kinds.has(kind) { return none }
  last = known.get((parent, kind))
  var count = Count { node: node.id }
  count.position = ordinal(node, last, edit count.reached) catch :broken_link(at) {
    count.broken_link = at
    none
  }

  counts[(parent, kind)] = count
  count
}

// The node's position among those of its siblings that are of its kind, counted from 1. Returns
// none if that's more than a Size holds.
fn ordinal(node: Node, last: Count?, edit reached: NodeId) -> Size? {
  claim terminates
  claim if is_sound(node.book) and node.is_as_read() and last?.broken_link is none { succeeds }
  claim if fails { fails :broken_link(_) }

  // The later count came this way, and went on to a broken link.
  if last is some(later)
      and later.broken_link is some(at)
      and later.reached <= node.id <= later.node {
    reached = later.reached
    fail Problem.broken_link(at)
  }

  if last is some(later)
      and later.node > node.id
      and later.position is some(position)
      and distance(node, later.node) is some(count) {
    return Size.of(position - count)
  }

  kind = node.kind()
  var count: i128 = 0, found: Node? = node
  while found is some(sibling) {
    invariant if node.is_as_read() and found is some(other) {
      other.book == node.book and other.is_as_read()
    }

    decreases if found is some(other) { other.id + 1 } else { 0 }

    if last is some(earlier) and earlier.node == sibling.id {
      reached = earlier.reached
      if earlier.broken_link is some(at) { fail Problem.broken_link(at) }
      return Size.of((try earlier.position) + count)
    }

    reached = sibling.id
    if sibling.kind() == kind { count += 1 }
    found = sibling.previous()
    if found is none { _ = sibling.parent_of_first() }  // A lost link would cut the count short.
  }

  Size.of(count)
}

// How many siblings of the node's kind there are from it up to a later one, which isn't counted.
fn distance(node: Node, later: NodeId) -> Size? {
  claim terminates
  claim if is_sound(node.book) and node.is_as_read() { succeeds }

  kind = node.kind()
  var count: i128 = 0, sibling = node
  while sibling.id != later {
    invariant if node.is_as_read() { sibling.book == node.book and sibling.is_as_read() }
    decreases u64.max_value() - sibling.id

    if sibling.kind() == kind { count += 1 }
    sibling = try sibling.next()
  }

  Size.of(count)
}
