// What the tests share for getting a reader to a place, and for reading its answers by name.

import ./document { Document }
import ./place { Place }
import ./sample_books { Book }
import ./talkbook { Playback, Reader }

// This only says that the fake is a `Book`. The helpers read the book of the test that calls them.
with Document = Book.parse("")

// A phrase's name, with the offset if there is one, as in "A+250".
pub fn brief(answer: Playback) -> Text {
  :play(cue) = answer else return "end"
  name = Document.name(cue.node)
  if cue.offset_ms == 0 { name } else { "{name}+{cue.offset_ms}" }
}

pub fn place_of(answer: Playback) -> Place {
  :play(cue) = answer else panic("the end of the book has no place")
  cue.place
}

// The name of the heading that a cue is under, or "-" if it has none.
pub fn heading_of(answer: Playback) -> Text {
  place_of(answer).heading.map(found => Document.name(found.node)) else "-"
}

// Plays on as far as that moment, with no jump.
pub fn play_to(edit reader: Reader, name: Str, offset_ms: u32 = 0) {
  while reader.current() is not :play(cue) or cue.node != Document.id(name) {
    if reader.next_phrase() is :end_of_book { panic("{name} was never played") }
  }

  reader.played_to(offset_ms)
}

// A reader that has played from the book's start to that moment, and so has no jump to undo.
pub fn reader_played_to(name: Str, offset_ms: u32 = 0) -> Reader {
  var reader = Reader.open(1, 0)
  play_to(edit reader, name, offset_ms)
  reader
}

// A reader that has jumped there, past any damage. Undoing takes it back to the book's start.
pub fn reader_jumped_to(name: Str, offset_ms: u32 = 0) -> Reader {
  var reader = Reader.open(1, 0)
  _ = reader.go_to(Document.id(name), offset_ms)
  reader
}

// The names of the phrase that's playing and of all that follow it, and then "end".
pub fn listen_to_end(edit reader: Reader) -> Text {
  var heard: List<Text> = [brief(reader.current())]
  while heard.last() != "end" { heard.push(brief(reader.next_phrase())) }
  heard.join(" ")
}
