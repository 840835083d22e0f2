// Scenes run the real main on a simulated network, disk and clock. Their other helpers are in
// helpers/.
import server/scenarios
import ./helpers/accounts { joined, load_sample, sample_member, signed_in }  // for stet eval

// Starts the server and runs a scene.
pub fn play(scene: fn()) { scenarios.run(main, settings: scene_settings(), scene) }

// The same, but the first lot is always drawn. So whoever joined first wins, unless another has
// priority, and the standbys are in the order that they joined.
pub fn play_rigged(scene: fn()) {
  scenarios.run(rigged_main, settings: scene_settings(), scene)
}

fn rigged_main() -> u8 {
  with Random = FirstLot {} { main() }
}

shared type FirstLot {}

FirstLot is Random {
  forward bytes

  fn below(self, count: Int) -> Int {
    if count <= 100 { 0 } else { Random.below(count) }
  }
}

fn scene_settings() -> List<Text> {
  [
    "ADMIN_EMAIL=admin@example.com",
    "ADMIN_PASSWORD=a-password",
    "SMTP={scenarios.mail_relay_address("smtp")}",
    "MAIL_FROM=app@example.com",
    "SITE_URL=https://app.example",
  ]
}
