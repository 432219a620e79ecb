# Notes

## Open questions
None.

## Rules that always hold

### Who may do what
- Someone who has just joined sees nothing of the station until a manager gives them a role.
- A **producer** sees every running order, and adds items to any hour that isn't over. A **presenter** can also schedule hours, and in their own they set the order, drop items by hand and keep the log. A **manager** can also stand in for any presenter, gives out roles and sets the station's name and time zone.
- Nobody edits, moves or withdraws someone else's item, or adds one in their name. That goes for managers too.
- An item's note is seen only by its producer, the presenter of its hour and the managers. That goes by the roles that people have now, and the hour that it's in now. It's deleted with its item.

### Items
- No item goes missing. Until its producer withdraws it, it's in just one place: in the log, on air, planned or listed as dropped.
- An item that has aired never changes. Its producer can't change one that's on air or locked either, and nothing that a producer does unlocks one.
- An item only ever moves to a later hour, and nothing is added to or edited in an hour that's over.
- A fixed item is essential. At its fixed start and full length it ends by the news, and overlaps none of its hour's other fixed items, even one that's dropped or has aired. A fixed start isn't set, changed or moved into an hour once the clock is past it.
- Nobody is told that an item fits, without a warning, where it would be locked at once.
- A copy is planned, cut and locked as if its copier had typed it in, and nothing in the original's hour changes. It gets the original's note only if they may read that at the press. Otherwise nothing tells them whether there is one.

### The plan
- The news begins exactly on the hour. What has gone out, what's planned and the filler add up to 60:00, to the second.
- A recording is planned, played and logged only at one of its supplied lengths, and never goes on air without time to finish before the news.
- The plan has fixed items in time order, and never starts one early. One is late only if the log, what's on air or an earlier fixed item is in its way, and then it follows at once.
- Unfixed items keep their order, and each goes as early as it can. One that would overlap a fixed item waits until after it, as do those behind it, and filler covers each gap. Items **fit** if that layout ends by the news.
- Nothing is cut while everything fits, and nothing is dropped while shortening would do. No item is shortened if it would fit in full with the less important ones shortened.
- No item is dropped to make room for a less important one, on either side of a fixed item, or while it would fit in its turn. Filler may stand where it would only fit out of turn.
- A drag gives the order that was asked for, and one that passes only fixed rows changes nothing. With nothing fixed, it never changes which items are dropped. With a fixed item, it drops one only if the planned ones no longer fit in that order, or one of a higher priority comes back.

### Hours
- Nothing is logged before its hour begins. A length in the log can be corrected, but no line is ever removed.
- No two hours overlap.

## Other rules

### Cuts and order
- From the most important down, each item is kept if it fits at its shortest, and then given its full length if that still fits. So an essential item goes short before a low one is lost, and a low one can play in full while a more important one is cut. An hour may be overbooked, and is then cut at once.
- Of two unfixed items with the same priority, the later gives way first. A new, copied or moved item goes last. One whose fixed start is removed takes the place that it would have had without it.
- A dropped item keeps its place in the order. It comes back there by itself if time is freed, unless the presenter dropped it, when it stays out until they put it back. If a drag would drop a planned item, each dropped one first moves back until it's behind all the planned ones of its priority.
- A fixed item can't be dragged, and no item can be put before one that has aired.
- The plan is made afresh once an item is on air. So one that was dropped from before it may come back after it, even if everything runs to time. With a fixed item in the hour, that can drop a planned one with no warning.

### Adding, moving and copying
- A fixed start is from 0:01 to 59:59 past the hour. A move keeps it, so an item whose time is taken in every later hour has to be edited first, or withdrawn and added again if its own hour is over.
- An hour refuses an item if, by the clock, even its shortest version would run into the news.
- The choice of a later hour lists up to 25, and offers no move or copy that would be refused. Hours in which a fixed item's time is taken don't count toward the 25.
- Anyone who can add items can copy any item that hasn't been withdrawn, as it is at the press, to any later hour that would take it as a new one. Later changes to one never reach the other. A copied note belongs to the copy, so its presenter sees it, and the copier still does after losing the right to read the original's.
- One press makes one copy, and an unfixed item may be copied to the same hour twice. The choice stays open and says where the copy went, even if the original leaves the list that it was chosen from.

### Locks
- A lock begins in the second after the item's start, or its fixed start even if it's running late. So it covers the next item during an overrun. It outlasts the hour, when it covers all that's still on air or planned, even behind filler, until the presenter logs or drops it.
- The locks follow the running order, and don't limit how the presenter runs the hour. A dropped item isn't locked.
- A producer's change is refused if it would drop a locked item or delay it until it's free, even if that producer is the presenter. It may shorten one, which can still be logged at either length.
- Where an item would be locked at once, its forecast says that the hour's log is behind, and the hour still takes it. In an hour that's going out, the form gives no forecast until the page has read the server's clock.

### In the studio
- Each hour opens with its own news, which can overrun like any live item. The next news cuts off a live item, so a length that would pass the hour is refused.
- Logging a length, or skipping an item to drop it, puts the plan's next line on air, which may be filler, and no later change to the plan can cut it. Filler goes last, or just before a fixed item. Once it's on air it runs by the clock, until it's logged or the hour is over.
- A length that ends more than three seconds ahead of the clock can be logged, but the page asks first.
- One press logs filler as ending at the fixed start that it leads up to, even if the clock has passed that, and puts the item on. A live overrun past a fixed start is logged as it ran.
- "Ended now" goes by the server's clock. It's disabled until the page has read that, and again after the device's clock is set or the device sleeps. A length can still be typed.
- The studio counts down to the next planned fixed start, or up from the first that's still to come if they've all passed. "If it ends now" shows once a live item overruns or passes a planned fixed start, and says how late each fixed item would be.
- The presenter can play another item or filler in place of what's on air, which then never went out. That's also how a recording that breaks down is logged as filler. They're told first if a fixed item will be early, late or dropped.
- Only the presenter can put on a live item that's too long. The page says how long it will get, and its line ends at 60:00. After the hour, a dropped live item can replace the closing filler in that way. If that filler has been logged, they first correct it to 0:01.
- "Skip it" asks whether the time went as filler if the hour is going out, and the clock is over three seconds past the item's start or hasn't been read. "No" logs nothing, and canceling changes nothing. Either answer is refused if the hour has moved on since the question, and "Yes" is also refused once the hour is over.
- A correction takes an item off air just if it leaves it no time, would run a recording into the news, or would move a fixed item from at or after its fixed start to before it while the clock hasn't reached that. The item waits again, and the plan's first line goes on.
- The log compares a live item with the version that it went on air as, and says "Short version" only if that was cued and ran to time. A recording, or a line that was logged before cues were saved, says that if it has the short length, and is otherwise compared with the full one.

### The schedule and the lists
- A show repeats for up to a year, and keeps to its clock times, so it gains or loses an hour on a night when the clocks change.
- A booking is refused whole if any of its hours is taken, or it's too far ahead. That refusal gives the last day that's allowed, and a show on that day may run past midnight.
- An hour can only be canceled while it has no items and no log. A series is canceled one hour at a time.
- Nobody can withdraw the items of a producer who has left. The presenter can drop them, but their fixed times stay taken, and their hours can't be canceled.
- Your own dropped items are listed until you deal with them, and other people's for a week. A list shows two lines of a note, and all of it once it's pressed.
- Every time is shown in the station's time zone, which is UTC until a manager sets it. A new zone is refused if a show that's scheduled wouldn't start on the hour there.
