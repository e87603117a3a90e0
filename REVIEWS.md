# Reviews

## 2027-01-07, at a4ab935
I found two bugs, both in damaged books, and none in sound ones.

### What I tried
All of it went through the built C library.
- Millions of random sessions of 50 moves in small books: sound, with a node missing, and with one to four links wrong or lost. I compared moves, descriptions and times with those of the sound book and of a fresh reader, undid jumps with a question in between, and went to the times that were told. In sound books, I counted items, rows and columns independently. With one link or node damaged, no move or time was wrong.
- The work of stepping both ways through 8,000 shapes of book at two sizes, in notes and past lost links, with and without times. It stayed in proportion.
- A million nodes with the longest clips, where no call took over 0.2 s, and 8,000 nested lists, 20,000 open notes and the largest arguments.
- Valgrind, which found nothing, and the sample player, with README.md's session and odd commands.

### Bug 1: two lost links give wrong times, places and rewinds, with no warning
The root is node 0, and times are in milliseconds.

    1 section                      7 section
      2 page 1 (500)                 8 page 2 (500)
      3 heading, level 1 (1,000)     9 heading, level 1 (1,000)
      4, 5, 6 phrase (3,000 each)   10 phrase (3,000)

| Lost | Calls | Right answer | What it did |
|-|-|-|-|
| 4's `next` and 1's `last_child` | `times(1)` at the start | 15,000 ahead, or else no figure and `broken_link` | 9,000 ahead, and no `broken_link` |
| The same | `next_phrase` from 4 | 5, or else refused with `broken_link` | Played 8, so 5 and 6 are never heard. That one cue's place names node 1, as it does when nothing has been missed |
| 10's `previous` and 7's `first_child` | `go_to(10, 0)` | Heading 9 and page 2, or else left out with `broken_link` | Heading 3 and page 1, and no `broken_link` |
| The same | then `rewind(500)` | 9 at 500, or else refused with `broken_link` | 6 at 2,500, in the chapter before, and no `broken_link` |

NOTES.md's rules 4, 7 and 13 rule these out. With only 4's `next` lost, the damage is reported, so losing a second link takes the warning away. NOTES.md excuses links that are "damaged to match", but I don't read these as matching: the section has a first child and no last one, or the reverse, which no sound book has. With the first pair lost, `previous_phrase` from 8 is refused for that very link.

### Bug 2: one lost parent link puts every chapter under it out of reach
    1 heading (1,000)
    2 section, the book's body, which has lost its `parent`
      3 section: 4 heading (1,000), 5 phrase (3,000)
      6 section: 7 heading (1,000), 8 phrase (3,000)
    9 heading (1,000)

The book opens at 1, and `next_phrase` is refused with `broken_link(1)`. `go_to(7, 0)` should then play 7. NOTES.md says that "the player can `go_to` any later node", rule 8 keeps later chapters within reach, and both chapters' own links are whole. It does play 7 if node 2 loses any other link instead.

But `go_to` 4, 7 and 8 are all refused with `broken_link(2)`. So are `next_heading` and `go_to_time` from 1, and `previous_phrase`, `previous_heading` and `rewind` from 9, naming other nodes. No call reaches nodes 3 to 8.

### For the owner to decide
I saw each of these known gaps, and they could hurt a listener.
- **A section that has lost both its `first_child` and its `last_child` vanishes,** from play and from the times, with no warning.
- **Only `go_to` gets past a lost link.** With one lost in chapter 1, `next_heading`, `next_page` and `go_to_percent` are refused there. `go_to_page` for a page of chapter 3 is refused even from chapter 2. A player with no table of contents has no key that leads on.
- **A book doesn't open if the way to its first phrase is broken,** so its sound chapters and the listener's bookmark in them can't be reached from that root.
- **A sentence with two silent references only gives the second's note,** at any millisecond. If notes are off, the first can't be heard at all.
- **Turning references off also turns off `follow_note`.** A listener can't silence the spoken numbers and still ask for a note.
- **A place can report damage although it lacks nothing.** In a list with a caption and two items, of which the first has lost its `next`, the caption has no `broken_link` at first, but has one after a visit to the second item. The last session noticed this too.

## 2027-01-07, a second review, at a23c3f1
I found two more bugs, both refusals in damaged books, and none in sound ones. The code hasn't changed since the review above, so its bugs still stand.

### What I tried
All of it went through the built C library, and I looked where the review above didn't.
- Two million random sessions, each beside the same one in the sound book: with runs of nodes missing or the book cut short, with one node that has lost several links, with two damaged links, and with one damaged link in a book that's opened at an inner node. No wrong move or figure came without a warning, apart from those of links damaged to match and of bug 1 above.
- Moves that are refused for damage that they don't need, ids out of reading order, and a clip that's changed while the book is open.
- The work of going through ten shapes of book at two sizes, by heading, page and time, and with a note followed or a jump undone at each step. Going by heading, page or time stayed in proportion. A jump or a return from a note into a long table counts its rows, and `follow_note` at a page number between paragraphs goes back over the section, which took 0.1 s in a million nodes.
- Five readers at once, four of them on threads with 128 KB stacks and handed from thread to thread, for 1.2 million calls each. They all gave the same answers, and memory stayed level. The header also compiles as C++.

### Bug 3: a sound chapter between two damaged ones can't be reached
The root is node 0, and has five chapters. Each is a section with a heading of level 1 (1,000 ms) and a phrase (3,000 ms).

    1 section: 2 heading, 3 phrase
    4 section: 5 heading, 6 phrase       missing
    7 section: 8 heading, 9 phrase
    10 section: 11 heading, 12 phrase    missing
    13 section: 14 heading, 15 phrase

`neighbors` gives none for the missing nodes, and every link is as it was in the sound book. The book opens at 2, and `go_to(8, 0)` should play 8. Rule 8 says that damage in one chapter doesn't keep me from the ones after it, and NOTES.md says that "the player can `go_to` any later node". It does play 8 if only one of the two chapters is missing.

But `go_to` 7, 8 and 9 are all refused with `broken_link(7)`. I tried every sequence of three calls from a set of 38, and only 2, 3, 14 and 15 ever played. So the third chapter is lost to the listener, with any bookmark in it. The same happens if the second chapter is missing and the book is cut short after the third, or if no node is missing, and 4 and 10 have each lost their `parent`.

This isn't bug 2 again, since here every link from 8 up to the root is whole.

### Bug 4: damage at the end of a table keeps the listener from escaping it
    1 table
      2 row: 3 cell, 4 cell (500 ms each)
      5 row: 6 cell, 7 cell (500 ms each)
    8 phrase (1,000 ms)

| Damage | Right answer to `escape` from 3 | What it did |
|-|-|-|
| 1 has lost its `last_child` | 8. `next_phrase` plays on through the table to 8 | Refused with `broken_link(1)` |
| 7 is missing | 8, as it is if 4 or 6 is missing instead | Refused with `broken_link(5)`. Play stops at 6, and `escape` is refused there too |

NOTES.md refuses a move that needs a wrong or missing link, and says that "if only the description needs it, the move is made". The links from 3 up to the table and on to 8 are whole, and in both books, turning tables off goes from 3 to 8. This is the lesser bug, since the listener is told and keeps their place. The owner may also hold that escaping needs the table's end, but no rule says so.

### For the owner to decide
- **Ids out of reading order can skip the rest of a book, with no warning.** README.md tells the player not to give such ids, but `broken_link` is also said to cover them, and plain play does report them. A book has heading 1, sidebar 2 and phrases 3 and 4 (3,000 ms each), and the sidebar holds spoken page 100 and phrase 101, as if they'd been added later. Turning sidebars off at 100 gives the end of the book, and `times` then says 100% with no damage, though 3 and 4 are unheard. With sidebars off, `next_page` from 1 is refused as `not_found`.
- **A spoken line number takes a sentence's silent reference, as a page number does.** A paragraph has sentence A with a silent reference to note 1, and sentence B, which holds a spoken line number and then a silent reference to note 2. In B, `follow_note` plays note 1. That follows README.md's general rule, but not rule 9, and both README.md's "three limits" and NOTES.md name only page numbers.
- **A clip that changes while the book is open gives wrong times, with no `changed_clip`.** README.md rules such a change out. In the first two chapters of bug 3's book, with nothing missing, ask for the times, shorten 6 to 1,000 ms, go to it and ask again. The book has 3,000 ms ahead, though the cue's own clip is all that's left.
