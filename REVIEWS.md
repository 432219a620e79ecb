# Reviews

## 2027-01-08, at 304f562

### Bugs
**1. Dragging an item can drop it from the hour without warning, and bring a dropped one back in its place.** Take an hour that hasn't begun, with 3:00 of news, and add these recordings in this order: Mayor (normal, 20:00), Choir (normal, 20:00), Quiz (normal, 18:00) and Floods (high, 10:00). The running order is Mayor, Choir, Floods and 7:00 of filler, and Quiz is dropped. The presenter drags Mayor down one row, to between Choir and Floods.
- **The right answer** is Choir 3:00, Mayor 23:00 and Floods 43:00, with Quiz still dropped. The presenter sets the order, that order fits with 7:00 to spare, and no time was freed for Quiz. It's also what they get by dragging Choir up one row, which is the same swap.
- **The program** gave Choir 3:00, Quiz 23:00 and Floods 41:00, and listed Mayor as dropped, for its producer to place again. It asked nothing and showed no message. Mayor can't be dragged back, since dropped items have no handle.
- **It also happens by keyboard, in a move that passes no unfixed row.** Add Travel (essential, 2:00, fixed at 10:00), Mayor (normal, 20:00), Quiz (normal, 30:00) and Floods (high, 10:00), which drops Quiz. Move Mayor up one row, above Travel. It doesn't fit there, so it should stay at 12:00. The program dropped Mayor and planned Quiz at 12:00.

### For the owner to decide
README.md or NOTES.md already names these, so they aren't counted as bugs. I saw each one.
1. **If filler is left on air, a producer can move or withdraw an item that really aired.** The log reaches 29:30, and filler leads up to the travel at 30:00, with a 20:00 phone-in planned at 32:00. The presenter carries on without pressing anything. At 55:00 the phone-in is shown as dropped, and its producer can move it to the next hour, where it would air again. Likewise a 0:30 spot that's fixed at 59:30 can be withdrawn at 59:45, and leaves no record. SPEC.md says that producers never change an item that has aired. Should these stay locked until the filler is logged?
2. **A producer's copy of someone else's item has no note,** although the ticket gives every copy one. This is the open question in NOTES.md. The presenter gets that copy with no cue, and no sign that the original had one.
3. **A copied note outlasts the right to read the original.** Pat presents an hour, copies Bo's item with a guest's number in its note, and is then made a producer. Pat can no longer read Bo's note, but still reads the number in the copy. The item's form tells Bo, "Only you, the hour's presenter and the managers can read this."

### What I tried
I used the built server, by its API and in Chromium, and scenes for the cases that need a set time. Nothing else went wrong, apart from the small things below, and the server never panicked.
- **The plan:** 14 random hours, some with fixed items, against a planner that I wrote from NOTES.md. The server agreed after every add, and so did the page's 48 forecasts.
- **The studio:** double clicks on logging and skipping, three swaps in a row, a question left open while its row was dropped, filler run past a fixed start, and a real top of the hour with the log unfinished.
- **Callers:** a stranger, eight copies of a fixed item to one hour at once, a copy pressed while the server was killed, a double click on a copy, and another person signing in over a half-typed note.
- **Odd input:** the years 0 and 9999, markup, emoji and control characters in titles, and the longest title and note.
- **Size:** a year of hours with 52,560 copied items. Each list took under 0.6 s, and the choice of hours 0.06 s. "My items" then sends up to 24 MB, and still opens.

Small things that I don't count as bugs: a length that's typed in the studio stays in the box for the next item after "Skip it". A title of 100 letters with no space runs off the side of the copy dialog. An hour shows no presenter's name once that person's invitation is withdrawn.
