// An hour of airtime, which runs from one news bulletin to the next.
import time
import ./length { Length, Seconds }

pub const hour_seconds = 3600

// An hour is known by when it starts, in seconds since 1970. The limit is the end of the year 9999.
pub type HourId = Int where 0 <= it <= 253_402_300_799

pub fn seconds(moment: Moment) -> Int { moment.ms().floor_div(1000) }

pub fn seconds_into(id: HourId, now: Moment) -> Seconds {
  claim result == 0 or (id + result) * 1000 <= now.ms()
  claim result == 3600 or now.ms() < (id + result + 1) * 1000

  (seconds(now) - id).clamp(0, hour_seconds)
}

pub type Phase = upcoming | live | over

pub fn phase(id: Int, now: Moment) -> Phase {
  claim (result is :upcoming) == (now.ms() < id * 1000)
  claim (result is :over) == (now.ms() >= (id + 3600) * 1000)

  second = seconds(now)
  if second < id { :upcoming } else if second - hour_seconds < id { :live } else { :over }
}

// An hour as the station's own clock and calendar show it. `minute` is 0, unless the hour was over
// before the station changed its zone.
pub data HourTime {
  id: HourId,
  date: time.Date,
  of_day: time.Hour,
  minute: time.MinuteOrSecond = 0,
}

pub fn HourTime.start_text(self) -> Text { "{@of_day.zero_pad(2)}:{@minute.zero_pad(2)}" }

// Returns what the clock shows this many seconds into the hour, such as 09:04:30.
pub fn HourTime.clock_text(self, offset: Int) -> Text {
  past = Int(@minute) * 60 + offset
  hour = (@of_day + past / hour_seconds) % 24
  "{hour.zero_pad(2)}:{(past / 60 % 60).zero_pad(2)}:{(past % 60).zero_pad(2)}"
}

pub type ShowTitle = Text
  where not it.is_blank() and it.char_count() <= 80, "Name the show, in up to 80 characters."

pub data Show { title: ShowTitle, presenter_id: Text, news: Length }
