// The server's time. A studio computer's own clock may be out by more than a presenter can afford.
import ../../share/hours { HourId, seconds_into }
import ../../share/length { Seconds }
import ../../src/schedule

var skew = 0ms
var device_time = Clock.now()
var steady_time = Clock.monotonic()
var jump_count = 0

// While this is false, the time is only the device's guess, so nothing may be logged by it.
pub var is_set = false

pub fn elapsed_in(hour: HourId) -> Seconds { seconds_into(hour, @device_time + @skew) }

// The clock runs for as long as this is drawn.
pub view Ticking() {
  task tick {
    loop {
      read_device_clock()
      await sleep(250ms)
    }
  }

  task synchronize {
    restart on @jump_count

    loop {
      // In an outage the last reading stands, and the page already says that it's out of touch.
      is_exact = await read_server_clock() catch _ { false }
      await sleep(if is_exact { 1m } else { 5s })
    }
  }
}

// The device's two clocks part if someone sets its time, or if it sleeps. There's no telling which
// of them is still right, so the server has to be asked again.
fn read_device_clock() {
  (now, steady) = (Clock.now(), Clock.monotonic())
  jump = (now - @device_time) - (steady - @steady_time)
  (@device_time, @steady_time) = (now, steady)
  if not (-500ms < jump < 500ms) {
    @is_set = false
    @jump_count += 1
  }
}

// Returns false if the reply took too long to be right to the second. It can be out by half of the
// time that it took, so a slow one is only used for want of any other.
fn read_server_clock() -> Bool {
  asked = Clock.now()
  answer = await Server.schedule.clock()
  round_trip = Clock.now() - asked
  is_exact = round_trip < 1s
  if round_trip > 3s or (@is_set and not is_exact) { return false }
  @skew = answer - (asked + round_trip / 2)
  @is_set = true
  is_exact
}
