// What the scenes share. Each begins on Monday 2027-03-01, just after 09:00 UTC.
import time
import ../share/hours { Show }
import ../share/length { Length }

pub fn length(text: Str) -> Length { Length.read(text) else panic("not a length") }

pub fn march(day: Int) -> time.Date { time.Date.of(2027, 3, day) else panic("not a day") }

pub fn morning_show(presenter_id: Str) -> Show {
  Show { title: "Morning Mix", presenter_id, news: length("3:00") }
}
