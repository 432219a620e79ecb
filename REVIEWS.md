# Reviews

## 2027-01-08, at 304f562

### Bugs
**1. Dragging an item can drop it from the hour without warning, and bring a dropped one back in its place.** Take an hour that hasn't begun, with 3:00 of news, and add these recordings in this order: Mayor (normal, 20:00), Choir (normal, 20:00), Quiz (normal, 18:00) and Floods (high, 10:00). The running order is Mayor, Choir, Floods and 7:00 of filler, and Quiz is dropped. The presenter drags Mayor down one row, to between Choir and Floods.
- **The right answer** is Choir 3:00, Mayor 23:00 and Floods 43:00, with Quiz still dropped. The presenter sets the order, that order fits with 7:00 to spare, and no time was freed for Quiz. It's also what they get by dragging Choir up one row, which is the same swap.
- **The program** gave Choir 3:00, Quiz 23:00 and Floods 41:00, and listed Mayor as dropped, for its producer to place again. It asked nothing and showed no message. Mayor can't be dragged back, since dropped items have no handle.
- **It also happens by keyboard, in a move that passes no unfixed row.** Add Travel (essential, 2:00, fixed at 10:00), Mayor (normal, 20:00), Quiz (normal, 30:00) and Floods (high, 10:00), which drops Quiz. Move Mayor up one row, above Travel. It doesn't fit there, so it should stay at 12:00. The program dropped Mayor and planned Quiz at 12:00.

### For the owner to decide
README.md or NOTES.md already names these, so they aren't counted as bugs. I saw each one.
1. **If filler is left on air, a producer can move or withdraw an item that really aired.** The log reaches 29:30, and filler leads up to the travel at 30:00, with a 20:00 phone-in planned at 32:00. The presenter carries on without pressing anything. At 55:00 the phone-in is shown as dropped, and its producer can move it to the next hour, where it would air again. Likewise a 0:30 spot that's fixed at 59:30 can be withdrawn at 59:45, and leaves no record. SPEC.md says that producers never change an item that has aired. Should these stay locked until the filler is logged?
2. **A producer's copy of someone else's item has no note,** although the ticket gives every copy one. This is the open question in NOTES.md. The presenter gets that copy with no cue, and no sign that the original had one.
3. **A copied note outlasts the right to read the original.** Pat presents an hour, copies Bo's item with a guest's number in its note, and is then made a producer. Pat can no longer read Bo's note, but still reads the number in the copy. The item's form tells Bo, "Only you, the hour's presenter and the managers can read this."

### What I tried
I used the built server, by its API and in Chromium, and scenes for the cases that need a set time. Nothing else went wrong, apart from the small things below, and the server never panicked.
- **The plan:** 14 random hours, some with fixed items, against a planner that I wrote from NOTES.md. The server agreed after every add, and so did the page's 48 forecasts.
- **The studio:** double clicks on logging and skipping, three swaps in a row, a question left open while its row was dropped, filler run past a fixed start, and a real top of the hour with the log unfinished.
- **Callers:** a stranger, eight copies of a fixed item to one hour at once, a copy pressed while the server was killed, a double click on a copy, and another person signing in over a half-typed note.
- **Odd input:** the years 0 and 9999, markup, emoji and control characters in titles, and the longest title and note.
- **Size:** a year of hours with 52,560 copied items. Each list took under 0.6 s, and the choice of hours 0.06 s. "My items" then sends up to 24 MB, and still opens.

Small things that I don't count as bugs: a length that's typed in the studio stays in the box for the next item after "Skip it". A title of 100 letters with no space runs off the side of the copy dialog. An hour shows no presenter's name once that person's invitation is withdrawn.

## 2027-01-08, second review, at b3f6757

### Bugs
I found no new one. The code hasn't changed since the review above, so its bug is still open.

### For the owner to decide
README.md or NOTES.md names the rule behind each of the first six, so they aren't counted as bugs. I saw all seven. Each hour has 3:00 of news.
1. **A planned item can be dropped although everything runs to time.** Add Travel (essential, 2:00, fixed at 30:00), Drama (normal, 28:00), Mayor (high, 26:00) and Guest (low, 20:00), in that order. Until the news ends, everyone sees Drama dropped and Guest planned at 32:00. Logging the news at exactly 3:00 drops Guest and plans Drama there, with no warning in the studio. NOTES.md says that a dropped item may come back like this, but not that it can cost another its place. Should the running order show this beforehand?
2. **After a skip, a recording can be cued with no time to finish by the clock.** A live guest is on air from 35:00 and never turns up. At 43:00 the presenter presses "Skip it". Concert (20:00 or 15:00) goes on in full, "planned to 09:55:00", since start times follow the log. Played from then, it would run 3:00 into the news, though its short version would fit. The presenter has to know to press "Filler instead" first. Should a skip ask what happened to the time?
3. **Placing a dropped item in an hour whose log is behind can strand it.** At 10:50, with nothing logged in an empty 10:00, the choice says of a 5:00 item, "Fits in full. Leaves 52:00 of filler." Once placed there, it's planned at 10:03 and locked at once, as one that may have aired. It leaves the dropped list, and stays locked after the hour until the presenter deals with it. Should the choice warn of that, or leave the hour out?
4. **Correcting a mistyped length can leave a fixed item on air early.** The hour has Mayor (live, 17:00), Choir (8:00) and Travel (fixed at 30:00). At 20:10 the presenter logs Mayor as 27:10 by mistake, which puts Travel on, and corrects that to 17:10. Travel stays on air from 20:10, marked "9:50 early", although Choir fits before 30:00. Nothing asks first, as it does when a fixed item is put on early by hand.
5. **A producer who has left keeps their fixed times.** Bo has the travel fixed at 30:00, and his account is disabled. Even once the presenter drops it, Ann's travel at 30:00 is refused as overlapping his, and a manager can't withdraw his or cancel the hour. That would go for every hour that he copied it to. Should a manager be able to free the time?
6. **After an underrun that isn't logged yet, a producer can withdraw the item that's playing.** Mayor is planned from 3:00 to 23:00, and Song follows. If Mayor ends at 18:00 and the presenter plays Song before logging that, Song's producer can still withdraw it at 20:00, and it can then never be logged. This is the first question in the review above, with no filler involved.
7. **The log can call an overrun "under".** Mayor (live, high, 20:00 or 10:00) is cued short, ahead of Choir (47:00). It runs 12:00, so the studio says "Over by 2:00" and Choir is dropped. The log then marks Mayor "8:00 under", since it compares with the full length. Neither README.md nor NOTES.md says which it should be. Should it compare with the version that was cued?

### What I tried
I used the built server, by its API and in Chromium, and scenes for the cases that need a set time. The server never panicked.
- **Accounts:** joining with an address that's invited or taken, inviting someone again, a double click on "Let in", two managers demoting each other at once (30 times), disabling a presenter whose screen showed a note, Back after signing out, and restarting with ADMIN_EMAIL set to a demoted or waiting member.
- **Saved data:** upgrading from 43e4130, before fixed starts, with an item on air and an edit form left open across the upgrade. A journal that's cut short and a second server on the same folder were both refused.
- **Forms and lists:** odd lengths, two tabs whose edits clash, an item leaving the list in the middle of an edit, a reload during a booking, typing into the day and zone pickers, sorting and searching "My items", a phone's width, a browser in another zone, and nine tabs at once.
- **The studio:** swaps, drops and corrections mixed together, Enter held on "Skip it", and calls that the page would never send. I also dragged while another item was added or dropped, and twice in a row on a slow line.
- **Clock changes:** a year round the clock in nine awkward zones, against Python's zoneinfo. Seven agreed on every hour. Havana and Casablanca were an hour apart for part of the year, which I put down to older zone data on Python's side (2025b against 2026f), but couldn't confirm.
- **Size:** 600 items in one hour beside a fixed one. An add, a reorder and a read each took under 0.1 s.
- **Releasing:** `stet release` passes. I couldn't try `--verify`, `stet deploy docker` or its backup tool, since this toolchain doesn't have them.

Small things that I don't count as bugs: searching "My items" doesn't match an item's kind, lengths or note, or the word "Yours", though all are shown. On a slow line, a second drag jumps back until the first has been saved, and then both take effect.
