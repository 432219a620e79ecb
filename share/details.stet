// What a producer says about an item.
import ./hours { hour_seconds }
import ./length { Length, minutes, Seconds }

// A live item runs as long as it runs, and a recording only at one of its supplied lengths.
pub table Kind | label: Str {
  live         | "Live"
  recording    | "Recording"
}

pub table Priority | label: Str  | rank: Int {
  essential        | "Essential" | 3
  high             | "High"      | 2
  normal           | "Normal"    | 1
  low              | "Low"       | 0
}

claim Priority.essential.rank > Priority.high.rank > Priority.normal.rank > Priority.low.rank

pub type Title = Text
  where not it.is_blank() and it.char_count() <= 100, "Enter a title of up to 100 characters."

// The time past the hour that an item is held to.
pub data FixedStart { seconds: Seconds } where 0 < seconds < hour_seconds

pub FixedStart is Shown {
  fn text(self) -> Text { minutes(@seconds) }
}

pub FixedStart is FromText {
  misfit = "must be minutes and seconds past the hour, from 0:01 to 59:59"

  fn read(text: Str) -> FixedStart? {
    seconds = (try Length.read(text)).seconds
    if seconds < hour_seconds { FixedStart { seconds } } else { none }
  }
}

pub data Details {
  title: Title,
  kind: Kind,
  priority: Priority,
  full: Length,
  short: Length?,
  fixed_start: FixedStart? = none,
}
  where (short?.seconds else 0) < full.seconds,
    "The short version has to be shorter than the full one."

pub type NoteText = Text where it.char_count() <= 2_000, "Keep the note to 2,000 characters."

// The whole station sees an item's details, but not its note, which may have a guest's number.
pub data ItemForm { details: Details, note: NoteText = "" }

pub fn Details.shortest(self) -> Seconds {
  claim 0 < result <= @full.seconds and @is_supplied(result)
  claim if @short is some(short) { result <= short.seconds }

  @short?.seconds else @full.seconds
}

pub fn Details.is_fixed(self) -> Bool { @fixed_start is not none }

pub fn Details.earliest_start(self) -> Seconds { @fixed_start?.seconds else 0 }

pub fn Details.is_supplied(self, seconds: Int) -> Bool {
  seconds == @full.seconds or @short?.seconds == seconds
}

// Whether the item can really have gone out at this length.
pub fn Details.can_run(self, seconds: Int) -> Bool {
  claim if result and @kind is :recording { seconds == @full.seconds or seconds == @shortest() }

  @kind is :live or @is_supplied(seconds)
}

// Whether the item can be on air for this length, with this long until the news. A live item can
// stop at the news, but a recording has to have all of its time.
pub fn Details.can_be_on_air(self, seconds: Int, time_left: Int) -> Bool {
  if @kind is :live { time_left > 0 } else { seconds <= time_left }
}

pub fn Details.lengths_text(self) -> Text {
  if @short is some(short) { "{@full} or {short}" } else { "{@full}" }
}

// Says how late or early the item is if it starts at this second, or gives none if it's neither.
pub fn Details.mistiming(self, start: Int) -> Text? {
  late_by = start - (try @fixed_start).seconds
  if late_by == 0 { return none }
  if late_by > 0 { "{minutes(late_by)} late" } else { "{minutes(-late_by)} early" }
}
