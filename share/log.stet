// What has gone out in an hour, and what's going out now.
import ./hours { hour_seconds }
import ./length { Length, Seconds }

pub type Content = news | filler | item(Text)

pub data Entry { content: Content, seconds: Seconds }

// `on_air` has the length that it was put on for. Filler has none, since it can be cut at any
// moment.
pub data HourLog { aired: List<Entry>, on_air: Entry } where total(aired) <= hour_seconds

pub const open_filler = Entry { content: :filler, seconds: 0 }

pub fn total(entries: [Entry]) -> Int { entries.sum(entry => Int(entry.seconds)) }

// Every hour opens with its news.
pub fn HourLog.new(news: Length) -> HourLog {
  HourLog { aired: [], on_air: Entry { content: :news, seconds: news.seconds } }
}

// The time from the start of what's on air to the next news.
pub fn HourLog.time_left(self) -> Seconds { hour_seconds - total(@aired) }

// How long what's on air is expected to run. The news may cut a live item off.
pub fn HourLog.expected_seconds(self) -> Seconds { min(@on_air.seconds, @time_left()) }

// Logs what's on air, which leaves filler in its place.
pub fn HourLog.with_ended(self, seconds: Seconds) -> HourLog {
  require seconds <= @time_left()

  var aired = copy @aired
  aired.push(Entry { content: @on_air.content, seconds })
  HourLog { aired, on_air: open_filler }
}

pub fn HourLog.with_corrected(self, line: Int, seconds: Seconds) -> HourLog {
  require 0 <= line < @aired.size
  require seconds - @aired[line].seconds <= @time_left()

  var aired = copy @aired
  aired[line].seconds = seconds
  HourLog { aired, on_air: @on_air }
}
