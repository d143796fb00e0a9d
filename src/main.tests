// Scenes run the real main on a simulated network, disk and clock.
import server/scenarios
import ./clients { joined, signed_in }  // so that stet eval has them

// Starts the server and runs a scene.
pub fn play(scene: fn()) { play_with([], scene) }

pub fn play_with(settings: [Text], scene: fn()) {
  scenarios.run(main, settings: usual_settings() + settings, scene)
}

pub fn usual_settings() -> List<Text> {
  [
    "ADMIN_EMAIL=admin@example.com",
    "ADMIN_PASSWORD=a-password",
    "SMTP={scenarios.mail_relay_address("smtp")}",
    "MAIL_FROM=app@example.com",
    "SITE_URL=https://app.example",
  ]
}
