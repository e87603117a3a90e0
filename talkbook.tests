import ./document { Document }
import ./sample_books { Book }

const book = Book.parse("""
  heading title 1000ms
  paragraph
    phrase a 2000ms
    note_reference ref 300ms
    phrase b 1500ms
  note footnote
    phrase n1 700ms
    phrase n2 800ms
  paragraph
    phrase c 500ms
  """)

with Document = book

// A phrase's name, with the offset if there is one, as in "a+250".
fn Playback.brief(self) -> Text {
  :play(cue) = self else return "end"
  name = Document.name(cue.node)
  if cue.offset_ms == 0 { name } else { "{name}+{cue.offset_ms}" }
}

fn Reader.listen_to_end(edit self) -> Text {
  var heard = [@current().brief()] + List<Text>()
  while heard.last() != "end" { heard.push(@next_phrase().brief()) }
  heard.join(" ")
}

// Opens the book, and plays it as far as that moment.
fn reader_at(name: Str, offset_ms: u32 = 0) -> Reader {
  var reader = Reader.open(1, 0)
  while reader.current().brief() != name {
    if reader.next_phrase() is :end_of_book { panic("{name} was never played") }
  }

  reader.played_to(offset_ms)
  reader
}

test "a cue has the player's own clip" {
  :play(cue) = reader_at("a", 250).current() else panic("nothing to play")
  expect cue.clip == Clip { audio: book.id("a"), begin_ms: 7, length_ms: 2000 }
  expect cue.offset_ms == 250
}

test "continuous play visits each phrase once, and stays at the end" {
  var reader = Reader.open(1, 0)
  expect reader.listen_to_end() == "title a ref b n1 n2 c end"
  expect reader.next_phrase() is :end_of_book
  expect reader.previous_phrase().brief() == "c"
}

test "kinds that are off are left out in both directions" {
  var reader = Reader.open(1, 0)
  _ = reader.set_enabled(:note, false)
  _ = reader.set_enabled(:note_reference, false)
  expect reader.listen_to_end() == "title a b c end"
  for name in ["c", "b", "a", "title", "title"] { expect reader.previous_phrase().brief() == name }
}

test "turning a kind off moves the listener only if they're in it" {
  var reader = reader_at("n1", 250)
  expect reader.set_enabled(:sidebar, false).brief() == "n1+250"
  expect reader.set_enabled(:note, false).brief() == "c"
  expect reader.set_enabled(:note, true).brief() == "c"
  expect reader.previous_phrase().brief() == "n2"
}

test "an offset has to be in the clip" {
  var reader = reader_at("c", 500)
  expect reader.played_to(501) fails :past_end_of_clip
  expect reader.current().brief() == "c+500"
  _ = reader.next_phrase()
  expect reader.played_to(0) succeeds
  expect reader.played_to(1) fails :past_end_of_clip
}

test "a book with nothing to hear is at its end" with Document = Book.parse("paragraph") {
  var reader = Reader.open(1, 0)
  expect reader.current() is :end_of_book
  expect reader.previous_phrase() is :end_of_book
  expect Reader.open(1, 5) fails :unknown_node(5)
}
