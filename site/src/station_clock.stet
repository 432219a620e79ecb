// The server's time. A studio computer's own clock may be out by more than a presenter can afford.
import ../../share/hours { HourId, seconds_into }
import ../../share/length { Seconds }
import ../../src/schedule

var skew = 0ms
var device_time = Clock.now()

pub fn elapsed_in(hour: HourId) -> Seconds { seconds_into(hour, @device_time + @skew) }

// The clock runs for as long as this is drawn.
pub view Ticking() {
  task tick {
    loop {
      @device_time = Clock.now()
      await sleep(250ms)
    }
  }

  task synchronize {
    loop {
      // In an outage the last reading stands, and the page already says that it's out of touch.
      is_set = await read_server_clock() catch _ { false }
      await sleep(if is_set { 1m } else { 5s })
    }
  }
}

// Returns false if the reply took too long to go by.
fn read_server_clock() -> Bool {
  asked = Clock.now()
  answer = await Server.schedule.clock()
  round_trip = Clock.now() - asked
  if round_trip > 3s { return false }
  @skew = answer - (asked + round_trip / 2)
  true
}
