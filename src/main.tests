// Scenes run the real main on a simulated network, disk and clock. fixtures.tests has what they
// share.
import server/scenarios
import ./account { joined }  // so that stet eval has it

// Starts the server and runs a scene.
pub fn play(scene: fn()) { play_with(main, scene) }

// The same, but `move_clock` then moves only the browsers' clocks, and not the server's.
pub fn play_with_steady_server(scene: fn()) {
  play_with(
    () => with Clock = SteadyClock { set_to: Clock.now(), set_at: Clock.monotonic() } { main() },
    scene,
  )
}

shared type SteadyClock { set_to: Moment, set_at: MonotonicTime }

SteadyClock is Clock {
  fn now(self) -> Moment { @set_to + (Clock.monotonic() - @set_at) }
  forward monotonic, monotonic_micros
}

fn play_with(program: concurrent fn() -> u8, scene: fn()) {
  settings: [Str] = [
    "ADMIN_EMAIL=admin@example.com",
    "ADMIN_PASSWORD=a-password",
    "SMTP={scenarios.mail_relay_address("smtp")}",
    "MAIL_FROM=app@example.com",
    "SITE_URL=https://app.example",
  ]

  scenarios.run(program, settings: settings, scene)
}
