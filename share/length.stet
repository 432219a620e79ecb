// Lengths of airtime, which people read and type as minutes and seconds.
import ./hours { hour_seconds }

pub type Seconds = Int where 0 <= it <= hour_seconds

// How long something runs, which is never nothing.
pub data Length { seconds: Seconds } where seconds > 0

pub fn Length.of(seconds: Int) -> Length? {
  if 0 < seconds <= hour_seconds { Length { seconds } } else { none }
}

pub fn minutes(seconds: Int) -> Text { "{seconds / 60}:{(seconds % 60).zero_pad(2)}" }

pub Length is Shown {
  fn text(self) -> Text { minutes(@seconds) }
}

pub Length is FromText {
  misfit = "must be minutes and seconds, from 0:01 to 60:00"

  // A bare number is refused, since 45 could be seconds or minutes.
  fn read(text: Str) -> Length? {
    (before, some(after)) = text.cut(':') else return none
    (whole, rest) = (try before.parse_digits(10), try after.parse_digits(10))
    if after.size != 2 or whole > 60 or rest > 59 { return none }
    Length.of(whole * 60 + rest)
  }
}
