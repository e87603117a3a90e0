import ./document { Document, Neighbors }
import ./sample_books { Book }

const book = Book.parse("""
  heading title 100ms
  paragraph
    phrase a 100ms
    note outer
      phrase b 100ms
      note inner
        phrase c 100ms
    phrase silent 0ms
  paragraph spoken 100ms
    phrase d 100ms
  sidebar
    phrase e 100ms
  """)

with Document = book

const whole = View { book: 1, top: 0 }
const no_notes = whole.with_kind(:note, is_on: false)

fn forward(view: View) -> Text {
  var names = List<Text>(), found = view.first_from(:phrase, view.top)
  while found is some(id) {
    names.push(book.name(id))
    found = view.first_after(:phrase, id)
  }

  names.join(" ")
}

fn backward(view: View) -> Text {
  var names = List<Text>(), found = view.last(:phrase)
  while found is some(id) {
    names.push(book.name(id))
    found = view.last_before(:phrase, id)
  }

  names.join(" ")
}

test "a walk finds each phrase in reading order, in either direction" {
  expect forward(whole) == "title a b c spoken d e"
  expect backward(whole) == "e d spoken c b a title"
}

test "a kind that's off is left out, with all that's inside it" {
  view = no_notes.with_kind(:sidebar, is_on: false)
  expect forward(view) == "title a spoken d"
  expect backward(view) == "d spoken a title"
}

test "a walk can start from a node that's hidden" {
  expect not no_notes.has(:phrase, book.id("c"))
  expect no_notes.first_after(:phrase, book.id("b")) == book.id("spoken")
  expect no_notes.last_before(:phrase, book.id("c")) == book.id("a")
}

test "a walk stays under its top, which is shown even if its kind is off" {
  expect forward(View { ..whole, top: book.id("outer") }) == "b c"
  expect backward(View { ..no_notes, top: book.id("outer") }) == "b"
  expect View { ..whole, top: book.id("outer") }.has(:phrase, book.id("d")) fails :unknown_node(_)
}

test "a search can be for a kind" {
  expect whole.first_after(:of_kind(:note), 0) == book.id("outer")
  expect whole.last(:of_kind(:note)) == book.id("inner")
  expect no_notes.last(:of_kind(:note)) is none
}

test "a walk refuses ids that aren't in reading order" {
  // These are numbered level by level, so the child of 10 comes after that node's sibling.
  var by_level = Book.parse("paragraph\nphrase 100ms\nphrase 100ms")
  by_level.links = [
    Neighbors { first_child: 10, last_child: 20 },
    Neighbors { parent: 0, next: 20, first_child: 30, last_child: 30 },
    Neighbors { parent: 0, previous: 10 },
    Neighbors { parent: 10 },
  ]

  with Document = by_level {
    expect whole.first_after(:phrase, 30) fails :broken_link(10)
    expect whole.last_before(:phrase, 20) fails :broken_link(20)
  }
}
