# Notes

## Rules that must always hold
1. If I just listen, I hear every enabled phrase once, in reading order.
2. I never hear a kind that I've turned off, apart from a note that I ask for.
3. When a note ends, I'm back at the very millisecond where I asked for it.
4. Rewinding takes me back by exactly that much enabled material, and stops at the book's start.
5. A move that can't be made doesn't lose my place.
6. A damaged book never hangs or crashes my player.
7. However many links are lost or nodes are missing, I get the sound book's answer or am told of the damage. I don't silently miss what a lost link led to, and I'm never told a time that silently leaves out a damaged part. The exceptions are a node without either child link, and a reference without its note. A bookmark in a missing node is refused with `unknown_node`, which counts as being told.
8. Once the book is open, damage in other chapters never keeps me from a whole one, or from any that comes after them.
9. With references on, when just one is read as a part of the sentence that I'm hearing, the note that I get is that reference's.
10. I'm never told that I'm under the heading of a sidebar or other structure that has ended.
11. My heading doesn't depend on how I got to the place. Nor does whether the place reports damage, with any number of lost links and missing nodes, or with one wrong link.
12. The time left that I'm told is, to the millisecond, what I'd hear if I just listened on from my place in the book's own text, however I got there and whatever I've turned on or off.
13. If I go to the time that I was told, with the same kinds on, I'm at that very moment of the book again. The one exception is the very end of the last clip before a lost link.
14. If I undo a jump straight away, or undo twice in a row, I'm where I began. After such a jump, the book plays on as if I had never made it.

## Other rules
- The root that a book is opened at is always on, and so is a note while it's being followed, though not the kinds inside it.
- If only a part of a book is opened, a reference may lead outside it, but a bookmark outside it is refused with `unknown_node`.
- Turning off the phrase that's playing moves on to the next enabled one, or back to the note's entry if its note has no more. Turning it on again doesn't move back.
- A clip of no length is never played. A bookmark in it, or in any other node that isn't an enabled phrase, gives the start of the next enabled one, whatever its offset.
- From the end of the book, the listener can still go back.
- Continuous play doesn't follow references by itself. A note plays where it stands in the book, and the listener may also ask for it at a reference.
- A reference may point to a node of any kind, which is then played as its note. Notes may be followed from notes to any depth, even in a circle.
- A reference can be followed from the rest of its own paragraph, heading, item or cell, but not from a list or other block inside that, and not while references are off. One whose note has nothing enabled is refused with `no_note`.
- A spoken reference is playing while any phrase in it is, however deep. Until it ends, no silent reference counts before play has passed it.
- `follow_note` looks ahead as far as the next phrase or the block's end, and is refused with `broken_link` if that stretch is damaged.
- If the place that a note was entered from is turned off before the note ends, play goes on at the next enabled phrase after that place.
- Stepping back from the first phrase of a followed note leaves it, and goes on back from where it was entered.
- While notes are open, a bookmark, a description's heading and page, and a jump to the next or previous heading or page count from where the first was entered.
- The previous heading or page is the top of the latest one, even if that heading has ended, unless its first phrase is playing.
- A jump to a heading or a page plays the first enabled phrase from there on, even if headings or pages are turned off. A heading inside something that's off doesn't count, but a page does.
- A rewind or a skip that lands between two phrases gives the start of the later one.
- A jump to a percentage lands on the first millisecond where at least that much is behind. The book's whole length and 100% give its end, and anything more is refused with `not_found`.
- A jump remembers the place that it left even if it lands there again. Undoing opens that place's notes even while notes are off, and each still returns to its own entry.
- Items, rows and columns are counted from 1 among siblings of the same kind. A cell that spans several columns counts as one.
- If a node can't be left because it has lost its link to its first or last child, `broken_link` names that node.
- If damage keeps a place's page from being found, and the book has no later page, every later place reports it. Damage that only keeps an outer list's item, or an outer table's row or column, from being counted isn't reported.
- A time is left out if play couldn't get from one end of that stretch to the other. So is a chapter's time if a jump by heading couldn't find that end of it. The percentage needs both of the book's times, unless nothing is ahead.
- A jump to a time works if play could get from the book's start to the phrase that it lands in. A jump to a percentage needs the whole book's length.
