import ./sample_books { Book }

const outline = """
  paragraph
    phrase 100ms
    phrase 0ms
  paragraph
  """

test "a node leads to its neighbors" with Document = Book.parse(outline) {
  paragraph = Node.read(1, 10)
  expect paragraph.kind() == :paragraph
  expect paragraph.parent()?.id == 0
  expect paragraph.previous() is none
  expect paragraph.next()?.id == 40
  expect paragraph.first_child()?.id == 20
  expect paragraph.last_child()?.id == 30
  expect Node.read(1, 30).previous()?.id == 20
  expect Node.read(1, 15) fails :unknown_node(15)
}

test "a clip with no length counts as no clip" with Document = Book.parse(outline) {
  expect Node.read(1, 20).clip() == Clip { audio: 20, begin_ms: 7, length_ms: 100 }
  expect Node.read(1, 30).clip() is none
}

test "a note that the book doesn't have counts as no note" {
  var book = Book.parse(outline)
  book.links[2].note = 40
  book.links[3].note = 50
  with Document = book {
    expect Node.read(1, 20).note() == 40
    expect Node.read(1, 30).note() is none
  }
}

test "a link to anything but the right neighbor is refused" {
  wrong: NodeId = each(0, 10, 15, 20, 30, 40)
  var book = Book.parse(outline)
  book.links[1] = Neighbors {
    parent: wrong,
    previous: wrong,
    next: wrong,
    first_child: wrong,
    last_child: wrong,
  }

  with Document = book {
    paragraph = Node.read(1, 10)
    expect paragraph.previous() fails :broken_link(10)
    expect paragraph.next() fails :broken_link(10)
    if wrong != 0 { expect paragraph.parent() fails :broken_link(10) }
    if wrong != 20 { expect paragraph.first_child() fails :broken_link(10) }
    if wrong != 30 { expect paragraph.last_child() fails :broken_link(10) }
  }
}

test "a parent is refused on the way out if it doesn't agree that the child is at its edge" {
  var book = Book.parse(outline)
  book.links[2].next = none
  book.links[3].previous = none
  if each(true, false) { (book.links[2].parent, book.links[3].parent) = (0, 0) }
  if each(true, false) { book.links[0] = Neighbors {} }

  with Document = book {
    expect Node.read(1, 20).parent_of_last() fails :broken_link(20)
    expect Node.read(1, 30).parent_of_first() fails :broken_link(30)
  }
}
