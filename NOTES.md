# Notes

## Open questions
None.

## Rules that always hold

### Who may do what
- Someone who has just joined sees nothing of the station until a manager gives them a role.
- A **producer** sees every running order, and adds items to any hour that isn't over.
- A **presenter** can also schedule hours. In the hours that they present, they set the order, drop items by hand and record what went out.
- A **manager** can also stand in for any hour's presenter, gives out roles and sets the station's name and time zone.
- An item's note is seen only by its producer, the presenter of its hour and the managers. That goes by the roles that people have now, and the hour that it's in now. It's deleted with its item.
- A copy gets the original's note only if whoever copies it may read that at the press. Otherwise the copy has no note, and nothing tells them whether the original has one.

### Items
- Nobody edits, moves to another hour or withdraws someone else's item, or adds one in their name. That goes for managers too.
- An item that has aired never changes. Its producer can't change one that's on air either.
- Once the clock is past a planned item's start, nothing that a producer does changes that item or frees it. For a fixed item that's its fixed start, even if it's running late.
- An item only ever moves to a later hour, and nothing is added to or edited in an hour that's over.
- Nobody is told that an item fits, without a warning, where it would be locked at once.
- Copying never changes the original, or anything else in its hour.
- A copy is planned, cut and locked just as if the same person had typed it into that hour.
- No item goes missing. Until its producer withdraws it, it's in just one place: in the log, on air, planned or listed as dropped.
- Cuts never change the order of the unfixed items that stay, and fixed items go in time order.
- A drag gives the order that was asked for, and one that passes only fixed rows changes nothing.
- With nothing fixed, a drag never changes which items are dropped. With a fixed item, it drops one only if the planned ones no longer fit in that order, or one of a higher priority comes back.
- A fixed item is essential. At its fixed start and full length it ends by the news, and overlaps none of its hour's other fixed items, even one that's dropped or has aired.
- A fixed start isn't set, changed or moved into an hour once the clock is past it.

### Time
- The news begins exactly on the hour. What has gone out, what's planned and the filler add up to 60:00, to the second.
- A recording is planned, played and logged only at one of its supplied lengths.
- A recording never goes on air without time to finish before the news.
- The plan never starts a fixed item early, and never plans an unfixed item that delays one. It's late only if the log, what's on air or an earlier fixed item is in its way, and then it follows at once.
- Each unfixed item goes as early as it can. One that would overlap a fixed item waits until after it, as do those behind it, and filler covers each gap. Items **fit** if that layout ends by the news.
- Nothing is cut while everything fits, and nothing is dropped while shortening would do.
- No item is shortened if it would fit in full with the less important ones shortened.
- No item is dropped to make room for a less important one, on either side of a fixed item, or while it would fit in its turn. Filler may stand where it would only fit out of turn.
- Nothing is logged before its hour begins. A length in the log can be corrected, but no line is ever removed.
- No two hours overlap.

## Other rules
- Everything is shortened before anything is dropped, so even an essential item goes to its short version before a low one is lost.
- A small cut is undone when a bigger one is needed anyway. So a low item can play in full while a more important one is shortened or dropped.
- A fixed start is from 0:01 to 59:59 past the hour. Fixed items are the most important, earliest first. From the top down, each item is kept if it fits at its shortest, and then given its full length if that still fits.
- Of two unfixed items with the same priority, the one that's later in the running order gives way first. A new, copied or moved item goes last. One whose fixed start is removed takes the place that it would have had without it.
- A dropped item keeps its place in the order, and comes back there. But if a drag would drop a planned item, each dropped one first moves back until it's behind all the planned ones of its priority.
- An hour may be overbooked. The same cuts apply at once, so producers know before it begins.
- An item isn't added or moved to an hour if, by the clock, even its shortest version would run into the news.
- An item that was cut for time comes back by itself if time is freed, until its producer moves it. One that the presenter dropped stays out until they put it back.
- Each hour opens with its own news bulletin, which can overrun like any live item. Filler goes last, or just before a fixed item.
- The news cuts off a live item that talks through the top of the hour, so a length that would pass the hour is refused.
- If a recording breaks down partway, the presenter logs that time as filler, and can drop the recording for its producer to place again.
- Recording a length or skipping puts the plan's next line on air, which may be filler. Later changes to the plan can't cut an item that's on air. The presenter can play another item or filler in its place, which means that it never went out.
- While the hour is going out and the clock is more than three seconds past the item's start, "Skip it" first asks whether that time went as filler. It also asks if the page hasn't read the server's clock.
- If it did, the answer drops the item, logs filler from its start until that answer by the server's clock, and puts the new plan's first line on air. If not, nothing is logged. Canceling changes nothing.
- Either answer is refused if the hour has moved on since the question. Once the hour is over, so is the answer that logs filler.
- The plan is made afresh once an item is on air. So one that was dropped from before it may come back after it, even if everything runs to time. With a fixed item in the hour, that can drop a planned one, and nobody is warned beforehand.
- One press logs filler as ending at the fixed start that it leads up to, even if the clock has passed that, and puts the item on. A live overrun past a fixed start is logged as it ran.
- That press asks first if the fixed start is more than three seconds ahead, as for any length that ends ahead of the clock.
- The studio counts down to the next planned fixed start. If they've all passed, it counts up from the first whose item is still to come.
- "If it ends now" says how late each fixed item would be. It shows once a live item overruns, or runs past a planned fixed start.
- The presenter can't drag a fixed item. They can drop it, put it on early or put on an item that delays it. For those last two they're told first how early or late it will be, or that it will be dropped.
- While the log has any time left, the presenter may put a live item on air by hand, at either of its lengths. If that's too long, the page says how long it will get, its line ends at 60:00, and it's logged at no more than the time left. The plan never does this by itself.
- After the hour they can do the same in place of its closing filler, with a live item that's still listed as dropped from it. Closing filler that has been logged keeps its line, so they first correct it to 0:01, and the item gets the rest.
- A correction leaves a live item on air, even if the news will now cut it off. A recording that would now run into the news is taken off, as is an item with no time left at all, and the plan's first line goes on.
- A correction also takes a fixed item off air if it would move it from at or after its fixed start to before it, and the clock hasn't yet reached that start. The item waits again, and the plan's first line goes on.
- The log compares a live item with the version that it went on air as, and says "Short version" only if that was cued and ran to time. A recording, or a line that was logged before cues were saved, says that if it has the short length, and is otherwise compared with the full one.
- Start times follow the log, and not the clock, so a presenter can catch up after a busy spell. The exception is filler that's on air, which runs by the clock until the presenter ends it or the hour is over.
- A presenter may log a length that ends ahead of the clock, as for a recording that has just begun. The page asks first.
- "Ended now" goes by the server's clock, and never the device's. It's disabled until the page has read that clock, and again after the device's is set or the device sleeps. A length can still be typed.
- Where a move, a copy or a new item would be locked at once, its forecast warns of that instead, and says that the hour's log is behind. The hour is still offered, and still takes the item. In an hour that's going out, the form gives no forecast until the page has read the server's clock.
- The choice of a later hour lists up to 25. For a fixed item, hours in which its time is taken don't count toward that.
- A move keeps an item's fixed start. So one that was dropped from an hour that's over has to be withdrawn and added again if its time is taken in every later one.
- Anyone who can add items can copy any item, whoever's it is and whatever has become of it. The copy is their own new item, with the title, kind, priority, lengths and fixed start that the original has at the press. Later changes to one never reach the other.
- A copied note belongs to the copy. Its presenter sees it, and whoever copied it still does after losing the right to read the original's.
- A copy's hour has to be later than the original's. Beyond that, it's refused only for the same reasons as a new item, or because the original has been withdrawn. An unfixed item may be copied to the same hour twice.
- A copy's hour is chosen as a move's is, from just the hours that would take it. One press makes one copy, and the choice stays open and says where it went, even if the original leaves the list that it was chosen from.
- A list shows two lines of a note, and all of it once it's pressed.
- While an hour is going out, a planned item is locked from the second after its start in the running order, or its fixed start, since it may have aired. Its producer can't edit it or its note, move it or withdraw it. That goes for the next item during an overrun, and for one that's added where the clock has already passed.
- An add, edit, move or withdrawal is refused if it would unlock another item, by dropping it or delaying its start. That goes for a presenter's own items too. The choice of a later hour offers no move that would be refused.
- A producer's change to another item may shorten a locked one. It stays locked, and the presenter can still log it at either length.
- The locks don't limit how the presenter runs the hour, and they follow the new running order. A dropped item isn't locked.
- Filler that's left on air can push any item out of the hour, and its producer can then move or withdraw it, even if it really aired. So a 0:30 spot that's fixed at 59:30 counts as dropped from 59:31, until the presenter ends the filler at 59:30 or the hour is over.
- An item that's played early, after an underrun that isn't logged yet, isn't locked until its planned start has passed or the log puts it on air.
- An item can't be put before one that has already aired.
- If an hour ends with its log unfinished, the items that were still planned may have aired. They're locked until the presenter logs or drops them. That goes for items that were waiting behind filler too, until the presenter says how long it ran.
- Nobody can withdraw the items of a producer who has left. The presenter can drop them, but their fixed times stay taken, and their hours can't be canceled.
- A show repeats for up to a year, and keeps to its clock times, so it gains or loses an hour on a night when the clocks change. If any of its hours is taken, none is scheduled.
- A whole booking is refused if its day, or the day when its repeats end, is more than 730 days after today's date at the station. The refusal gives the last day that's allowed. A show on that day may run past midnight, and hours that were scheduled further ahead stay.
- An hour can only be canceled while it has no items and no log. A series is canceled one hour at a time.
- Your own dropped items are listed until you deal with them, and other people's for a week.
- Every time is shown in the station's time zone, which is UTC until a manager sets it. A new zone is refused if a show that's scheduled wouldn't start on the hour there.
