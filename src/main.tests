// Scenes run the real main on a simulated network, disk and clock.
import server/scenarios
import ./account { joined, signed_in }          // so that stet eval has them
import ./sample { load_sample, sample_member }  // and these

// Starts the server and runs a scene. Put any settings that the server needs here, as in "LIMIT=5".
pub fn play(scene: fn()) {
  settings: [Str] = [
    "ADMIN_EMAIL=admin@example.com",
    "ADMIN_PASSWORD=a-password",
    "SMTP={scenarios.mail_relay_address("smtp")}",
    "MAIL_FROM=app@example.com",
    "SITE_URL=https://app.example",
  ]

  scenarios.run(main, settings: settings, scene)
}

// Moves the clock on to `moment`, and gives the server's jobs five seconds to notice.
pub fn go_to(moment: Moment) {
  scenarios.move_clock(moment - Moment.from_ms(scenarios.checkpoint().at))
  scenarios.wait(5s)
}
