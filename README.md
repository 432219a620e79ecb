# Airtime

The running order for a small radio station, where the news begins exactly on the hour.

Producers add items to an hour, each with a full length, perhaps a short version, and a priority. In the studio, the presenter sees what's on air, the countdown to the news and what an overrun is about to cost, and logs each item with one press. The start times then move, and items are shortened and dropped from the lowest priority up. An essential item can have a fixed start, such as the travel at half past, and the rest are planned around it. A dropped item's producer sees how it would fit in each later hour, and picks one. Anyone who can add items can also copy any item to a later hour, as their own.

    ADMIN_EMAIL=you@example.com ADMIN_PASSWORD=… stet run --watch    # then open http://127.0.0.1:8081

That account is the first manager. Set the time zone under Station, schedule a show, and invite people or let them in under People. With no mail settings, `stet run` prints the invitations and codes that it would mail. The tests and `--watch` need Node 22.15 or later. NOTES.md has the roles, the rules and the open questions.

## What's proved and what's tested

### Proved
**The plan,** for any items and any time left:
- Fixed items go in time order, and none starts early. One is late only if it comes first in the plan, or straight after another fixed item. So what's on air can delay it, but an unfixed item that's still to come can't.
- The other items keep their order, each with no gap before it. One waits until after a fixed item only if it, or one ahead of it, would have overlapped that.
- Items *fit* if that layout ends by the news. With nothing fixed, that's just when their lengths add up to no more than the time left.
- The planned items and the filler add up to that time exactly, and each item is planned at a supplied length or dropped.
- Nothing is cut while everything fits, and nothing is dropped while shortening would do.
- An item is dropped only if it wouldn't fit beside just the more important ones that stay, on either side of any fixed item. It's shortened only if it wouldn't fit in full with the less important ones shortened. Fixed items are the most important, earliest first.

**The running order that the server sends.** An item is *waiting* until it goes on air, unless the presenter has dropped it.
- It has the log, then what's on air, and then just the plan's items, at their planned starts and lengths. Filler that's still to come is last, or just before a fixed item. The lines follow one another with no gap and end at 60:00.
- The plan is made from all of the hour's waiting items, in their saved order, for all of the time after what's on air.
- Each waiting item is on one line or listed once as dropped, never both, and is labeled to match. Cuts never change the order of the unfixed items, or of the fixed ones.
- Once an hour is over, its plan goes by the log alone, and not by the clock. That log counts as unfinished while it has room for a waiting item.
- Each of a producer's dropped items is in their list of dropped items.

**Every change that anyone makes:**
- Only its producer adds, edits, moves or withdraws an item, or changes its note. They can't while it's on air, and nobody can once it's logged.
- A planned item is *locked* once the clock is past its start, or its fixed start if it has one. Nobody then edits, moves or withdraws it, or changes its note.
- Adding, editing, moving or withdrawing another item never drops or unlocks a locked one, though it may change its planned start or length. That's checked on every such call, which is refused otherwise.
- Once an hour is over, even with its log unfinished, only an item that was dropped from it can be moved or withdrawn.
- No item is added to or edited in an hour that's over, though the proof leaves out a dropped item's note. No item moves to an earlier hour.
- Every item is in a scheduled hour, and every note has its item.
- An item that's added, edited or moved with a fixed start is essential. At that start and its full length it ends by the news, and overlaps none of that hour's other fixed items, even a dropped one. No start is set, changed or moved into an hour once the clock is past it.
- Only an hour's presenter or a manager changes the hour or its log, reorders its items or drops one by hand.
- If none of an hour's waiting items is fixed, a drag never changes which are dropped.
- A log gets no line before its hour, never loses one, and has a recording only at a supplied length.
- An item goes on air only at a supplied length. A recording goes on, or stays on after a correction, only if the log leaves it time to end by the news.
- Logging a length records what the presenter saw on air, at the length that the page sent, and puts the new plan's first line on air. That's an item at its planned length, or filler if no item fits or the first is a fixed one that isn't due yet.
- An item that's logged keeps the version that it went on air as, and the server sends that with it. The log's "over" and "under" marks are only tested.
- Skipping an item and answering that its time went as filler drops it, and logs just the filler from its start up to the server's clock, if that's past it. As with any length, the new plan's first line then goes on air. When the page asks, and which answers are refused, is only tested.
- While the log has any time left, a live item that the presenter chooses isn't refused for being too long.
- Correcting a length leaves what's on air alone, unless that's a recording which would now run into the news, no time is left for it, or it's a fixed item that the correction would make early.
- Logging or correcting a length never puts a fixed item on air early, or makes the one on air early. *Early* means that neither the log nor the clock has reached its fixed start. What goes on air in its place after a correction is only tested.
- Only presenters and managers schedule hours, and never one that's over or overlaps another. A booking's day, and the day when its repeats end, are at most 730 days after the station's date. Finding that date, and the hours that a booking covers, is only tested.
- Only managers change the station's settings.

**A copy that's accepted:**
- It's a new item of the copier's, with the title, kind, priority, lengths and fixed start that the original has then. It's in the chosen hour, which is later than the original's, and waits behind all the other items there. Nothing marks it as a copy, so all of the above applies to it as to a typed item.
- The original's hour is just as it was, and no other item, note, hour or log is edited. Like any new item, though, the copy can get others in its own hour shortened or dropped.
- It has no note unless the copier may read the original's. That it then has the same note is only tested.

**Notes:**
- A note is read only for its item's producer, a manager, or the presenter of the item's hour while they still have that role. A copied note belongs to the copy, so the copy's presenter can read it, and the copier still can after losing the right to read the original's.
- For anyone else, the lists of hours and items are the same whatever the note says, and whether or not there is one.

### Where the proofs stop
- The plan goes by the log, and not by the clock. So if an item is skipped late, the plan doesn't allow for the time that has passed unless that's logged, and a recording that's cued then can run into the news. "Skip it" offers to log that time as filler.
- The locks go by the log and the running order. An item that's played early, out of order or while filler is shown as on air isn't locked until it's logged, unless it's a planned one whose fixed start has passed. Filler that's left on air can push even that out of the plan, which frees it.
- The proof that a hidden note changes no list covers the replies and refusals of the seven queries in src/privacy.stet. It doesn't cover the reply to a change, or how long a reply takes.
- The proofs take an hour's saved order as given. That a drag gives the order that was asked for, and what it may drop beside a fixed item, are only tested.
- Apart from putting a live item on by hand, the proofs say what a call may do, and not that an allowed call succeeds. They trust Stet's store and sign-in, and they end at the server's reply.

### Checked on every save, but not proved
The log agrees with the items on what's on air and what has aired. What's proved about an item that's on air or logged rests on that, as does each waiting item being in just one place.

### Only tested
- **Which calls are accepted.** Random runs compare the server with a plain version (src/model.tests) on each refusal, each line, the cuts and the dropped list. That covers the order in which items are saved, copies, skips, swaps and corrections too, and that a fixed item can't be reordered.
- **Drags.** On drawn hours, each item is dragged to each place. The order has to be the one that was asked for, and passing only fixed rows has to change nothing. An item may be dropped only if the planned ones no longer fit, or one of a higher priority comes back.
- **Forecasts.** On drawn hours, "If it ends now" and "Fits in full" are compared with what happens once the length is logged or the item is placed. So are the warning that the item would be locked at once, the form's refusals for a log that's behind or a fixed start, and the choice of later hours, for a move or a copy. A choice that's open can be about two seconds behind the clock. What the presenter is told before playing another item is tested on examples.
- **The press that ends filler at a fixed start.** The page works out that length, and the server logs it like any other.
- **That the plan holds still** when a dropped item is taken away, or an item runs to time. With fixed items it may change if that item came after a dropped one.
- **The studio's clock,** on a device whose own is wrong, is set during an item, or can't reach the server's. On a slow connection it can be out by up to a second and a half.
- **That the reply to a change doesn't give a note away,** including after a move, a copy, a handover or a change of role.
- Keeping newcomers out of each route, that only managers invite people and give roles, time zones, and all that the page shows.

The tests also try races, stale screens, lost replies, crashes and random clicks. Run them with `stet test --scripts`, and the proofs with `stet prove`.

## Reading the code

Start with share/planner.stet, which chooses lengths, share/timetable.stet, which gives them starts, and share/running_order.stet. Both the server and the page use those. In src/, state.stet has what's saved, rules.stet has the rules for every change, and access.stet says who may do what. The screens are in site/src/. Run `stet accept` after changing a saved type.

The running order uses extra/sortable and not extra/data_table, since it has one true order and its rows are dragged. That part can't pin a row, so a style hides a fixed item's handle, and the server refuses to reorder it. The studio doesn't use widgets/shortcuts, since a stray key would put a line in the log for good.

## Putting it online
Stet's pages are experimental, and `stet doc KNOWN.pages` lists their known bugs.

For a hosting service, run `stet release --verify --target x86_64-linux-gnu` and then `stet deploy docker`, which adds a Dockerfile and out/backup. Ship everything in out/, and give it these settings. `stet doc DEPLOY BACKUPS` has the rest.
- HOST=0.0.0.0 serves other machines, and PORT is 8080 by default. HOSTS lists the names that people call it by, separated by commas, such as notes.example.com or a router's nas.lan or nas.fritz.box. The server refuses any other, apart from an address or a local name such as localhost.
- STET_BEHIND_PROXY=https says that a proxy in front of it handles TLS. With no proxy, as on a local network, set it to `none`. Passwords and cookies then travel unencrypted.
- DATA is the folder that it saves in, which has to be on a disk that lasts. After the first start, set DATA_THERE=1, so that it won't start empty if that disk is missing. Back it up with `out/backup --from FOLDER --to NEW_FOLDER`, and never with cp.
- ADMIN_EMAIL and ADMIN_PASSWORD add a manager. Use an address that's yours, since its mail can reset the password. If no manager can sign in, a new address adds another. Managers can demote or disable each other.
- SMTP is the mail relay's HOST:PORT, and SMTP_LOGIN is user:password@HOST if it needs a login. MAIL_FROM is the sender's address, and SITE_URL is where a mail's links lead.
