// An item is locked while it may have aired, but the log doesn't say. Its producer can't change it
// then. `RunningOrder.locked` finds the planned items whose starts the clock has passed.
import ./hours { Phase }
import ./sheet { Status }

// One lock lasts from an item's start until it's logged or dropped. Only the words for it change
// when its hour ends.
pub table Lock | reason: Str {
  in_live_hour | "It may have aired. Ask the presenter to bring the log up to date."
  after_hour   | "It may have aired. Ask the presenter to finish that hour's log."
}

// Once the hour is over, the item that was left on air is locked along with the planned ones.
pub table lock_of(phase: Phase, status: Status, is_past_start: Bool) -> Lock? {
  :over | _                                 | true  => :after_hour
  :over | :planned or :shortened or :on_air | _     => :after_hour
  _     | _                                 | true  => :in_live_hour
  _     | _                                 | false => none
}

// Why a producer's change is refused if it would unlock another item.
pub const unlock_refusal = "The log is behind, and that would drop or delay an item that may have "
  + "aired. Ask the presenter to bring the log up to date."
