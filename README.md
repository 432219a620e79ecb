# Airtime

The running order for a small radio station, where the news begins exactly on the hour.

Producers add items to an hour, each with a full length, perhaps a short version, and a priority. In the studio, the presenter sees what's on air, the countdown to the news and what an overrun is about to cost, and logs each item with one press. The start times then move, and items are shortened and dropped from the lowest priority up. A dropped item's producer sees how it would fit in each later hour, and picks one.

    ADMIN_EMAIL=you@example.com ADMIN_PASSWORD=… stet run --watch    # then open http://127.0.0.1:8081

That account is the first manager. Set the time zone under Station, schedule a show, and invite people or let them in under People. With no mail settings, `stet run` prints the invitations and codes that it would mail. The tests and `--watch` need Node 22.15 or later. NOTES.md has the roles, the rules and the open questions.

## What's proved and what's tested

`stet prove` shows, for any items and any time left:
- The planned items and the filler add up to that time exactly, and each item is planned at a supplied length or dropped.
- Nothing is cut while everything fits, and nothing is dropped while shortening would do.
- An item is dropped only if it wouldn't fit beside just the more important ones that stay, and shortened only if using the filler and shortening the less important ones wouldn't do.
- A running order's lines follow one another with no gap and end at 60:00, and each item in its queue is on a line or listed as dropped.

It also shows, for every mutation:
- Only its producer adds, edits, moves or withdraws an item, or changes its note. They can't while it's on air, and nobody can once it has aired.
- No item is added to or edited in an hour that's over, or moved to an earlier one.
- Only an hour's presenter or a manager changes the hour or its log, reorders its items or drops one by hand.
- A log gets no line before its hour, never loses one, and has a recording only at a supplied length.

One function alone can read a note, and it's proved to give one only to its producer, its hour's presenter or a manager.

These are checked on every save, but aren't proved: only managers change the station's settings, only presenters and managers schedule hours, hours don't overlap, every item is in a scheduled hour, and the log agrees with the items on what's on air and what has aired.

The rest is only tested. That includes gathering an hour's saved items for the planner, laying out just the cuts that it chose, picking what goes on air next, locking the items of an unfinished log, keeping newcomers out, time zones, that allowed calls succeed, and all that the page shows. The tests also try races, stale screens, lost replies, crashes and random runs of calls. Run them with `stet test --scripts`.

## Reading the code

Start with share/planner.stet and share/running_order.stet, which both the server and the page use. In src/, state.stet has what's saved, rules.stet has the rules for every change, and access.stet says who may do what. The screens are in site/src/. Run `stet accept` after changing a saved type.

The running order uses extra/sortable and not extra/data_table, since it has one true order and its rows are dragged. The studio doesn't use widgets/shortcuts, since a stray key would put a line in the log for good.

## Putting it online
Stet's pages are experimental, and `stet doc KNOWN.pages` lists their known bugs.

For a hosting service, run `stet release --verify --target x86_64-linux-gnu` and then `stet deploy docker`, which adds a Dockerfile and out/backup. Ship everything in out/, and give it these settings. `stet doc DEPLOY BACKUPS` has the rest.
- HOST=0.0.0.0 serves other machines, and PORT is 8080 by default. HOSTS lists the names that people call it by, separated by commas, such as notes.example.com or a router's nas.lan or nas.fritz.box. The server refuses any other, apart from an address or a local name such as localhost.
- STET_BEHIND_PROXY=https says that a proxy in front of it handles TLS. With no proxy, as on a local network, set it to `none`. Passwords and cookies then travel unencrypted.
- DATA is the folder that it saves in, which has to be on a disk that lasts. After the first start, set DATA_THERE=1, so that it won't start empty if that disk is missing. Back it up with `out/backup --from FOLDER --to NEW_FOLDER`, and never with cp.
- ADMIN_EMAIL and ADMIN_PASSWORD add a manager. Use an address that's yours, since its mail can reset the password. If no manager can sign in, a new address adds another. Managers can demote or disable each other.
- SMTP is the mail relay's HOST:PORT, and SMTP_LOGIN is user:password@HOST if it needs a login. MAIL_FROM is the sender's address, and SITE_URL is where a mail's links lead.
