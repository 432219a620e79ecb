// Hours that are drawn at random, and may be partway through going out.
import calls { Seen }
import server/scenarios { TestClient }
import ../share/details { Details, FixedStart, Priority }
import ../share/hours { HourId }
import ../share/length { Length }
import ../share/refusals
import ./fixtures { add_item, drop_by_hand, nine, set_clock, sheet_of, swap }
import ./studio

// Lengths are in steps of five minutes, so that items often overbook an hour or fill it exactly.
pub type Fives = Int where 1 <= it <= 7

// A fixed item is essential, and is under five minutes long, so that several can share an hour.
pub data Drawn { priority: Priority, full: Fives, short: Fives, start: FixedFives }

// An item is fixed at this many times five minutes, or isn't fixed if that's not above 0.
pub type FixedFives = Int where -22 <= it <= 11

// Every drawn hour has at least these.
pub data DrawnHour { first: (Drawn, Drawn, Drawn, Drawn), more: List<Drawn> } where more.size <= 4

// How the hour has gone so far. `pulled` picks an item that the presenter has dropped by hand, and
// with `is_held` they've just put filler on air.
pub data Progress { pulled: u8?, logged: List<Fives>, is_held: Bool, minute: Minute }
  where logged.size <= 3

pub type Minute = Int where 0 <= it <= 59

// How many seconds a step misses its mark by, since one either way decides whether something fits.
pub type Miss = Int where -2 <= it <= 1

pub fn details_of(drawn: Drawn, title: Str) -> Details {
  is_fixed = drawn.start > 0
  unit = if is_fixed { 40 } else { 300 }
  Details {
    title,
    kind: :live,
    priority: if is_fixed { :essential } else { drawn.priority },
    full: Length { seconds: drawn.full * unit },
    short: if drawn.short < drawn.full { Length.of(drawn.short * unit) } else { none },
    fixed_start: if is_fixed { FixedStart { seconds: drawn.start * 300 } } else { none },
  }
}

pub fn fill(producer: TestClient, hour: HourId, drawn: DrawnHour) {
  (a, b, c, d) = drawn.first
  for i, item in [a, b, c, d] + drawn.more {
    entered = details_of(item, "Item {i} at {hour}")
    is_refused = refusals.refusal_to_add(sheet_of(producer, hour), entered, 0) is not none
    add_item(
      producer,
      hour,
      if is_refused { Details { ..entered, fixed_start: none } } else { entered },
    )
  }
}

// Plays the first part of an hour, and sets the clock.
pub fn begin(presenter: TestClient, hour: HourId, progress: Progress) {
  set_clock(presenter, hour - nine + progress.minute * 60)
  if progress.pulled is some(pick) {
    listed = sheet_of(presenter, hour).items
    drop_by_hand(presenter, listed[pick % listed.size].details.title, hour)
  }

  for size in progress.logged {
    cue = sheet_of(presenter, hour).cue
    if cue.start + size * 300 >= 3600 { break }
    presenter.send(Server.studio.record(Seen.of(cue), Length { seconds: size * 300 }))
  }

  if progress.is_held and sheet_of(presenter, hour).cue.on_air.content is :item(_) {
    swap(presenter, :filler, hour: hour)
  }
}
