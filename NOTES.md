# Notes

## Open questions
- **Should continuous play follow note references by itself?** It doesn't. A note with two references would then be heard twice, and the spec says that every phrase is heard once. A note plays where it stands in the book, and the listener may also ask for it at a reference.
- **What if the place that a note was entered from is turned off before the note ends?** Two rules meet here. Leaving out what's turned off wins, so play goes on at the next enabled phrase after that place.
- **Can the player number its nodes in reading order?** The spec doesn't say how nodes are named. The library asks for ids that rise in reading order, with any gaps, since that lets it notice links that go round in a circle.

## Rules that must always hold
1. If I just listen, I hear every enabled phrase once, in reading order.
2. I never hear a kind that I've turned off, apart from a note that I ask for.
3. When a note ends, I'm back at the very millisecond where I asked for it.
4. Rewinding takes me back by exactly that much enabled material, and stops at the book's start.
5. A move that can't be made doesn't lose my place.
6. A damaged book never hangs or crashes my player.
