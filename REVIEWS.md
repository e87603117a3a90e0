# Reviews

## 2027-01-07, at a4ab935
I found two bugs, both in damaged books, and none in sound ones.

### What I tried
All of it went through the built C library.
- Millions of random sessions of 50 moves in small books: sound, with a node missing, and with one to four links wrong or lost. I compared moves, descriptions and times with those of the sound book and of a fresh reader, undid jumps with a question in between, and went to the times that were told. In sound books, I counted items, rows and columns independently. With one link or node damaged, no move or time was wrong.
- The work of stepping both ways through 8,000 shapes of book at two sizes, in notes and past lost links, with and without times. It stayed in proportion.
- A million nodes with the longest clips, where no call took over 0.2 s, and 8,000 nested lists, 20,000 open notes and the largest arguments.
- Valgrind, which found nothing, and the sample player, with README.md's session and odd commands.

### Bug 1: two lost links give wrong times, places and rewinds, with no warning
The root is node 0, and times are in milliseconds.

    1 section                      7 section
      2 page 1 (500)                 8 page 2 (500)
      3 heading, level 1 (1,000)     9 heading, level 1 (1,000)
      4, 5, 6 phrase (3,000 each)   10 phrase (3,000)

| Lost | Calls | Right answer | What it did |
|-|-|-|-|
| 4's `next` and 1's `last_child` | `times(1)` at the start | 15,000 ahead, or else no figure and `broken_link` | 9,000 ahead, and no `broken_link` |
| The same | `next_phrase` from 4 | 5, or else refused with `broken_link` | Played 8, so 5 and 6 are never heard. That one cue's place names node 1, as it does when nothing has been missed |
| 10's `previous` and 7's `first_child` | `go_to(10, 0)` | Heading 9 and page 2, or else left out with `broken_link` | Heading 3 and page 1, and no `broken_link` |
| The same | then `rewind(500)` | 9 at 500, or else refused with `broken_link` | 6 at 2,500, in the chapter before, and no `broken_link` |

NOTES.md's rules 4, 7 and 13 rule these out. With only 4's `next` lost, the damage is reported, so losing a second link takes the warning away. NOTES.md excuses links that are "damaged to match", but I don't read these as matching: the section has a first child and no last one, or the reverse, which no sound book has. With the first pair lost, `previous_phrase` from 8 is refused for that very link.

### Bug 2: one lost parent link puts every chapter under it out of reach
    1 heading (1,000)
    2 section, the book's body, which has lost its `parent`
      3 section: 4 heading (1,000), 5 phrase (3,000)
      6 section: 7 heading (1,000), 8 phrase (3,000)
    9 heading (1,000)

The book opens at 1, and `next_phrase` is refused with `broken_link(1)`. `go_to(7, 0)` should then play 7. NOTES.md says that "the player can `go_to` any later node", rule 8 keeps later chapters within reach, and both chapters' own links are whole. It does play 7 if node 2 loses any other link instead.

But `go_to` 4, 7 and 8 are all refused with `broken_link(2)`. So are `next_heading` and `go_to_time` from 1, and `previous_phrase`, `previous_heading` and `rewind` from 9, naming other nodes. No call reaches nodes 3 to 8.

### For the owner to decide
I saw each of these known gaps, and they could hurt a listener.
- **A section that has lost both its `first_child` and its `last_child` vanishes,** from play and from the times, with no warning.
- **Only `go_to` gets past a lost link.** With one lost in chapter 1, `next_heading`, `next_page` and `go_to_percent` are refused there. `go_to_page` for a page of chapter 3 is refused even from chapter 2. A player with no table of contents has no key that leads on.
- **A book doesn't open if the way to its first phrase is broken,** so its sound chapters and the listener's bookmark in them can't be reached from that root.
- **A sentence with two silent references only gives the second's note,** at any millisecond. If notes are off, the first can't be heard at all.
- **Turning references off also turns off `follow_note`.** A listener can't silence the spoken numbers and still ask for a note.
- **A place can report damage although it lacks nothing.** In a list with a caption and two items, of which the first has lost its `next`, the caption has no `broken_link` at first, but has one after a visit to the second item. The last session noticed this too.
