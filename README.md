# Airtime

Airtime keeps the running order for a small radio station, where the news begins exactly on the hour.

Producers add items to an hour, each with a full length, perhaps a short version, and a priority. In the studio, the presenter logs how long each item really ran. After an overrun the app moves the start times, and shortens and then drops items from the lowest priority up. A dropped item's producer sees how it would fit in each later hour, and picks one. An essential item can have a fixed start, such as the travel at half past, and any item can be copied to a later hour.

SPEC.md is the owner's brief. NOTES.md has the roles and the rest of the rules.

## Try it

1. Start the app with an empty station. It's ready when it prints `ready 8080`.

       DATA=$(mktemp -d) ADMIN_EMAIL=you@example.com ADMIN_PASSWORD=a-long-trial-password stet run

2. Open http://127.0.0.1:8080, and sign in with that address and password. You're now the station's first manager, who can also produce and present.

3. Only an hour that has begun can be logged. Run this in another terminal to get a time zone, a date and an hour that has at least 30 minutes left. India's hours begin half an hour after UTC's, so one of the two zones always has such an hour.

       if [ "$(date -u +%M)" -lt 30 ]; then date -u '+UTC %F %H:00'; else TZ=IST-5:30 date '+Asia/Kolkata %F %H:00'; fi

   If it prints Asia/Kolkata, choose that time zone under **Station**, and press **Save**.

4. Under **Schedule**, press **Schedule a show**. Call it Morning Mix, give it that date and start, and press **Add to the schedule**. Then open the hour.

5. Within the next quarter of an hour, press **Add an item** for each of these in turn. With 3:00 of news they all fit, and leave 2:00 of filler. The hour is already going out, so the form may warn that an item would be locked at once. Add it anyway.

   | Title | Kind | Priority | Full length | Short version |
   |-|-|-|-|-|
   | Mayor | Live | High | 15:00 | |
   | Floods | Live | Essential | 15:00 | |
   | Choir | Recording | Normal | 15:00 | 12:00 |
   | Quiz | Recording | Low | 10:00 | |

6. The dark panel shows the news on air. Type 3:00 in its box and press **Log it**, which puts Mayor on. Then log Mayor as 29:00. If the page asks about a length that's ahead of the clock, press **Log it early**.

Mayor has overrun by 14:00, so Choir is shortened, and Quiz is listed under "Dropped from this hour" with a button to place it later. If you scheduled 09:00, the running order is now this:

    09:00:00  News     3:00
    09:03:00  Mayor   29:00  14:00 over
    09:32:00  Floods  15:00  (on air)
    09:47:00  Choir   12:00  Shortened
    09:59:00  Filler   1:00
    10:00:00  News, on the hour

For a real station, leave out `DATA=…`, and the app saves in the folder data. Set the time zone first, and then invite people or let them in under **People**. With no mail settings, `stet run` prints the invitations and codes that it would mail.

## What's proved and what's tested

`stet prove` checks the proofs, which cover every input. `stet test --scripts` runs the tests, and needs Node 22.15 or later.

### SPEC.md's promises, which are all proved

- **The news begins exactly on the hour.** The running order has the log, then what's on air, and then the plan. Its lines follow one another with no gap and end at 60:00, so the planned items and the filler add up to the time left, to the second.
- **The start times follow what really ran.** Logging a length records what the presenter saw on air, at the length that the page sent. The plan is then made again for all of the time that's left, and its first line goes on air. It's made from every *waiting* item, which is one that hasn't gone on air or been dropped by the presenter.
- **Items are shortened and then dropped, from the lowest priority up.** Nothing is cut while everything fits, and nothing is dropped while shortening would do. An item is dropped only if it wouldn't fit beside just the more important ones that stay. It's shortened only if it wouldn't fit in full with the less important ones shortened. Cuts never change the order of the unfixed items, or of the fixed ones.
- **Dropped items are listed for their producers.** Each waiting item is on one line or listed once as dropped, and is labeled to match. Each of a producer's dropped items is in their list of dropped items, and no item moves to an earlier hour.
- **A recording plays only at one of its supplied lengths.** It's planned, put on air and logged at no other. It goes on, or stays on after a correction, only if the log leaves it time to end by the news.
- **Producers change only their own items, and never one that has aired.** Only its producer adds, edits, moves or withdraws an item, or changes its note. They can't while it's on air, and nobody can once it's logged.

### What else is proved

- **Locks.** A planned item is *locked* once the clock is past its start, or its fixed start if it has one, since it may have aired. Nobody then edits, moves or withdraws it, or changes its note. A producer's change to another item never drops or unlocks it, which is checked on every such call.
- **Hours that are over.** No item is added to or edited in one, though the proof leaves out a dropped item's note. Only an item that was dropped from it can be moved or withdrawn. Its plan goes by the log alone, which counts as unfinished while it has room for a waiting item.
- **Fixed starts.** An item that's added, edited or moved with a fixed start is essential. At that start and full length it ends by the news, and overlaps none of its hour's other fixed items. No start is set, changed or moved into an hour once the clock is past it.
- **The plan around fixed items.** They're the most important, earliest first, and none is planned early. One is late only if it comes first in the plan, or straight after another fixed item. An unfixed item waits until after a fixed one only if it, or one ahead of it, would have overlapped that.
- **The log.** It gets no line before its hour, and never loses one. A logged item keeps the version that it went on air as. While the log has any time left, a live item that the presenter chooses isn't refused for being too long.
- **Corrections.** Neither logging nor correcting a length makes a fixed item on air *early*, which means before both the log and the clock have reached its start. A correction leaves what's on air alone, unless it would be made early, has no time left, or is a recording that would run into the news.
- **A late skip.** Answering that a skipped item's time went as filler drops it, and logs just the filler from its start up to the server's clock, if that's past it.
- **Drags.** If none of an hour's waiting items is fixed, a drag never changes which are dropped.
- **Copies.** A copy is a new item of the copier's, with the original's title, kind, priority, lengths and fixed start. It waits behind all the other items in a later hour, and no other item, note, hour or log is edited. It has no note unless the copier may read the original's.
- **Notes.** A note is read only for its item's producer, a manager, or the presenter of its hour while they still have that role. For anyone else, the lists of hours and items are the same whatever it says, and whether or not there is one. Every note has its item.
- **Roles and the schedule.** Only an hour's presenter or a manager changes the hour or its log, reorders its items or drops one by hand. Only managers change the station's settings. Only presenters and managers schedule hours, and never one that's over or overlaps another. A booking's first day, and the day when its repeats end, are at most 730 days after the station's date. Every item is in a scheduled hour.

The proofs trust Stet's store and sign-in, and they end at the server's reply. They take an hour's saved order as given. Apart from putting a live item on by hand, they say what a call may do, and not that an allowed call succeeds. The one about hidden notes covers the seven queries in src/privacy.stet, but not the reply to a change, or how long a reply takes.

### Checked on every save, but not proved

The log agrees with the items on what's on air and what has aired. What's proved about an item that's on air or logged rests on that, as does each waiting item being in just one place. Each save also checks that the item on air still has a supplied length, and time to go out.

### Only tested

- **Which calls are accepted.** Random runs compare the server with a plain version (src/model.tests) on each refusal, each line, the cuts and the dropped list. That covers the saved order, copies, skips and swaps too, and what goes on air when a correction takes an item off.
- **Drags.** On random hours, each item is dragged to each place. That checks the order that it gives, and what it may drop beside a fixed item.
- **Forecasts.** On random hours, "If it ends now" and "Fits in full" are compared with what then happens. So are the warning that an item would be locked at once, the form's refusals and the choice of later hours. What the presenter is told before playing another item is tested on examples.
- **The studio.** The tests cover the log's "over" and "under" marks, when "Skip it" asks its question, and the press that ends filler at a fixed start. They also try devices whose clocks are wrong.
- **That the plan holds still** when a dropped item is taken away, or an item runs to time. With fixed items it may change if that item came after a dropped one.
- **Notes.** The tests check that a copy gets the note when its copier may read it, and that the reply to a change doesn't give one away.
- **Everything else.** That includes keeping newcomers out, invitations and roles, time zones, finding the station's date and a booking's hours, all that the page shows, and the example above.

The tests also try races, stale screens, lost replies, crashes and random clicks.

## Limits

- **A late skip can run a recording into the news.** The plan goes by the log, and not by the clock. So it doesn't allow for the time that has passed unless that's logged, which "Skip it" offers to do as filler.
- **An item can air without being locked,** since the locks go by the log and the running order. One that's played early, out of order or while filler is shown as on air isn't locked until its planned or fixed start has passed, or the log puts it on air.
- **Filler that's left on air can unlock an item,** by pushing it out of the hour. Its producer can then move or withdraw it, even if it really aired. A 0:30 spot that's fixed at 59:30 counts as dropped from 59:31, until the presenter ends the filler at 59:30 or the hour is over.
- **The page can be a little behind the clock.** An open choice of later hours can be about two seconds old, and on a slow connection the studio's clock can be out by a second and a half.

## Reading the code

Start with share/planner.stet, which chooses lengths, share/timetable.stet, which gives them starts, and share/running_order.stet. Both the server and the page use those. In src/, state.stet has what's saved, rules.stet lists the rules for every change, and access.stet says who may do what. The screens are in site/src/, and `stet run --watch` serves them at http://127.0.0.1:8081 as you edit. Run `stet accept` after changing a saved type.

The running order uses extra/sortable and not extra/data_table, since it has one true order and its rows are dragged. That part can't pin a row, so a style hides a fixed item's handle, and the server refuses to reorder it. The studio doesn't use widgets/shortcuts, since a stray key would put a line in the log for good.

## Putting it online
Stet's pages are experimental, and `stet doc KNOWN.pages` lists their known bugs.

For a hosting service, run `stet release --verify --target x86_64-linux-gnu` and then `stet deploy docker`, which adds a Dockerfile and out/backup. Ship everything in out/, and give it these settings. `stet doc DEPLOY BACKUPS` has the rest.
- HOST=0.0.0.0 serves other machines, and PORT is 8080 by default. HOSTS lists the names that people call it by, separated by commas, such as notes.example.com or a router's nas.lan or nas.fritz.box. The server refuses any other, apart from an address or a local name such as localhost.
- STET_BEHIND_PROXY=https says that a proxy in front of it handles TLS. With no proxy, as on a local network, set it to `none`. Passwords and cookies then travel unencrypted.
- DATA is the folder that it saves in, which has to be on a disk that lasts. After the first start, set DATA_THERE=1, so that it won't start empty if that disk is missing. Back it up with `out/backup --from FOLDER --to NEW_FOLDER`, and never with cp.
- ADMIN_EMAIL and ADMIN_PASSWORD add a manager. Use an address that's yours, since its mail can reset the password. If no manager can sign in, a new address adds another. Managers can demote or disable each other.
- SMTP is the mail relay's HOST:PORT, and SMTP_LOGIN is user:password@HOST if it needs a login. MAIL_FROM is the sender's address, and SITE_URL is where a mail's links lead.
