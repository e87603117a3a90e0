# Notes

## Rules that must always hold
1. If I just listen, I hear every enabled phrase once, in reading order.
2. I never hear a kind that I've turned off, apart from a note that I ask for.
3. When a note ends, I'm back at the very millisecond where I asked for it.
4. Rewinding takes me back by exactly that much enabled material, and stops at the book's start.
5. A move that can't be made doesn't lose my place.
6. A damaged book never hangs or crashes my player.
7. However many links are lost or nodes are missing, I get the sound book's answer or am told of the damage. I don't silently miss what a lost link led to, and I'm never told a time that silently leaves out a damaged part. The exceptions are a node without either child link, and a reference without its note. A bookmark in a missing node is refused with `unknown_node`, which counts as being told.
8. Once the book is open, damage in other chapters never keeps me from a whole one, or from any that comes after them.
9. With references on, when just one is read as a part of the sentence that I'm hearing, the note that I get is that reference's.
10. I'm never told that I'm under the heading of a sidebar or other structure that has ended.
11. My heading doesn't depend on how I got to the place. Nor does whether the place reports damage, with any number of lost links and missing nodes, or with one wrong link.
12. The time left that I'm told is, to the millisecond, what I'd hear if I just listened on from my place in the book's own text, however I got there and whatever I've turned on or off.
13. If I go to the time that I was told, with the same kinds on, I'm at that very moment of the book again. The one exception is the very end of the last clip before a lost link.
14. If I undo a jump straight away, or undo twice in a row, I'm where I began. After such a jump, the book plays on as if I had never made it.

## Other rules
- Any kind can be turned off. The book's root is always on, and so is a note while it's being followed, though not the kinds inside it.
- Turning off the phrase that's playing moves on to the next enabled one. Turning it on again doesn't move back.
- A clip of no length is never played.
- Ids have to rise in reading order, with any gaps.
- Continuous play doesn't follow references by itself. A note plays where it stands in the book, and the listener may also ask for it at a reference.
- If the place that a note was entered from is turned off before the note ends, play goes on at the next enabled phrase after that place.
- A reference can be followed from the rest of its own paragraph, heading, item or cell, but not from a list or other block inside that, and not while references are off. One whose note is missing or silent is refused, and play can go on.
- A silent reference doesn't go with any phrase if the nearest one before it is in another block, such as a list inside its paragraph.
- A silent reference after a sentence's spoken page or line number goes with that number, even if the narrator read it in the sentence's own clip.
- A spoken reference is playing while any phrase in it is, however deep. Until it ends, no silent reference counts before play has passed it.
- `follow_note` looks ahead as far as the next phrase or the block's end, and is refused with `broken_link` if that stretch is damaged.
- Notes may be followed from notes to any depth, even in a circle.
- Going back from the start of a followed note leaves it, and goes on from where it was entered. Skipping ahead past its end does the same.
- Every jump closes all open notes. One to the next or previous heading or page counts from where the first was entered. So do a bookmark, a description's heading and page, and the book's and the chapter's times.
- The previous heading or page is the top of the latest one, even if that heading has ended, unless its first phrase is playing. A jump with nowhere to go is refused.
- Headings and pages can be jumped to while they're turned off, and play starts at the next enabled phrase.
- A heading inside something that's off doesn't count, but a page does.
- Items, rows and columns are counted from 1 among siblings of the same kind. A cell that spans several columns counts as one.
- A move by time that lands between two phrases gives the start of the later one.
- From the end of the book, the listener can still go back.
- Every jump that isn't refused remembers the place that it left, even if it lands there again. The jumps are those to a heading, a page, a bookmark or other node, a time and a percentage.
- Undoing returns to the remembered place, and remembers the one that it leaves instead. No other call replaces it. Before the first jump, undoing is refused with `not_found`.
- A remembered place may be the end of the book. It includes the notes that were open, so undoing opens them again, even while notes are off, and each still returns to its own entry.
- If the remembered phrase is turned off at the time of undoing, play goes on as if it had been turned off while it played: at the next enabled phrase, or at the note's entry if its note has no more.
- Damage between the two places doesn't hinder undoing. Only if the remembered phrase is off, and the way on from it is damaged, is undoing refused with `broken_link`. The place then stays remembered.
- Times count only enabled material. They're given behind and ahead for the book, the chapter and the innermost followed note, and the book's percentage is rounded down.
- A chapter runs from a heading of the level that's asked for, or a higher one, up to the next or the book's end. What comes before the first is a chapter too. A heading that's turned off still divides chapters, but one inside a sidebar, note, producer's note, list or table never does.
- At the end of the book, and in a book with nothing enabled, the percentage is 100 and there's no chapter.
- A jump to a percentage lands on the first millisecond where at least that much is behind. The book's whole length and 100% give its end, and anything more is refused with `not_found`.
- Play stops at a damaged link that it needs, with `broken_link` and the node's id. The player can `go_to` past it, but a book doesn't open if the way to its first phrase is broken.
- If a node can't be left because it has lost its link to its first or last child, `broken_link` names that node.
- A move that needs a wrong or missing link is refused. If only the description needs it, the move is made, and its place has `broken_link` and leaves out what couldn't be found. In a book with no later page, every later place has it. Damage that only keeps an outer list's item, or an outer table's row or column, from being counted isn't reported.
- A time is left out, and the answer has `broken_link`, if play couldn't get from one end of that stretch to the other. So is a chapter's time if a jump by heading couldn't find that end of it. If several nodes are damaged, one of them is named. The percentage needs both of the book's times, unless nothing is ahead.
- A jump to a time works if play could get from the book's start to the phrase that it lands in. A jump to a percentage needs the whole book's length. Otherwise they're refused with `broken_link`.
- The time at the very end of the last clip before a lost link belongs to the phrase after the link, so a jump to it is refused with `broken_link`.
- A node that has lost both its child links looks empty, and may go unnoticed by play and by times alike. So may a wrong link that other damage matches, and a reference to the wrong node.
- A reference may point to a node of any kind, which is then played as its note.
