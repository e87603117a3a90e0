// Describes where the listener is, as facts that the player can put into words.

import ./document { BookId, Document, Kind, NodeId }
import ./headings { Searches, are_up_to_date, search_headings }
import ./landings { last_open_heading, last_target, shares_structures }
import ./moves { Spot }
import ./nesting { Counts, are_unbroken, find_nesting }
import ./nodes { Node }
import ./rules { is_in_book, is_sound }
import ./searches { Finding, Origin, Region, Search, is_up_to_date, search }
import ./walk { View }

pub data Heading { node: NodeId, level: u8 }
pub data Page { node: NodeId, number: u32? }

pub data Place {
  // The latest page, and the latest heading that hasn't ended with the list, table, sidebar or note
  // that holds it. In a note that was followed, they're those of the text that play will return to.
  heading: Heading? = none,
  page: Page? = none,
  // How many notes have been followed and not yet left.
  open_notes: Size = 0,
  // The kind of structure that `escape` would leave.
  inside: Kind? = none,
  // How many lists the phrase is in, and its item in the innermost one, counted from 1.
  list_depth: Size = 0,
  item: Size? = none,
  // The same for tables.
  table_depth: Size = 0,
  row: Size? = none,
  column: Size? = none,
  // The book is damaged at this node, and a heading, page, item, row or column that could only be
  // found by way of it is left out. Tell the listener, who can go on listening.
  broken_link: NodeId? = none,
}

// What the last description found. Without it, each phrase of a long list, or of a book with no
// pages, would search all the way back. It only holds for the view that it was made with.
pub data Memo {
  // The region of the trail's first spot. Every search from there needs it, even the one that
  // `times` makes for its chapter, and finding it takes a walk up to the root.
  region: Region = :whole_book,
  headings: Searches = Map(),
  page: Search? = none,
  counts: Counts = Map(),
}

pub spec fn Memo.fits(self, view: View) -> Bool {
  are_up_to_date(view.for_headings(), @headings)
    and is_up_to_date(view.for_pages(), :of_kind(:page), @page)
    and if is_sound(view.book) { are_unbroken(@counts) }
}

// The place has the latest page before the trail's first spot, and the latest heading that hasn't
// ended there, as the player gave them. It reports no damage.
pub spec fn Place.locates(self, view: View, trail: [Spot]) -> Bool {
  from = trail.first() else return false
  @open_notes == trail.size - 1
    and @broken_link is none
    and @heading?.node == last_open_heading(view.for_headings(), from.node, from.node)
    and @page?.node == last_target(view.for_pages(), :of_kind(:page), from.node)
    and (if @heading is some(heading) {
      heading.level == Document.heading_level(view.book, heading.node)
        and shares_structures(view.book, heading.node, from.node)
    })
    and (if @page is some(page) { page.number == Document.page_number(view.book, page.node) })
}

pub fn describe(view: View, trail: [Spot], memo: Memo) -> (Place, Memo) {
  require not trail.is_empty()
  claim terminates

  // Wherever a move has got to can be described, however damaged the rest of the book is.
  claim if is_in_book(view, trail) and memo.fits(view) { succeeds and result.1.fits(view) }
  claim if succeeds and is_sound(view.book) and result.1.fits(view) {
    result.0.locates(view, trail)
  }

  (in_book, current, open_notes) = (trail[0], trail[trail.size - 1], trail.size - 1)
  var path = view.path_up(in_book.node)
  from = Origin { node: in_book.node, region: Region.along(path) }
  (heading, searches) = search_headings(view.for_headings(), from, path, memo.headings)
  proof headings.open_shares_structures(view.for_headings(), heading.value() else 0, in_book.node)
  page = search(view.for_pages(), :of_kind(:page), from, memo.page)

  if open_notes > 0 { path = view.under(current.scope).path_up(current.node) }
  (nesting, counts) = find_nesting(path, memo.counts)

  place = Place {
    heading: read_heading(view.book, heading),
    page: read_page(view.book, page.finding),
    open_notes,
    inside: nesting.inside else if open_notes > 0 { :note } else { none },
    list_depth: nesting.list_depth,
    item: nesting.item.value(),
    table_depth: nesting.table_depth,
    row: nesting.row.value(),
    column: nesting.column.value(),
    broken_link: heading.broken_link() else page.finding.broken_link() else nesting.broken_link(),
  }

  (place, Memo { region: from.region, headings: searches, page, counts })
}

fn read_heading(book: BookId, finding: Finding<NodeId>) -> Heading? {
  node = try finding.value()
  Heading { node, level: Node.read(book, node).heading_level() }
}

fn read_page(book: BookId, finding: Finding<NodeId>) -> Page? {
  node = try finding.value()
  Page { node, number: Node.read(book, node).page_number() }
}
