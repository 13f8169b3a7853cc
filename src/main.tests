// Scenes run the real main on a simulated network, disk and clock.
import server/scenarios
import ./helpers/accounts { beekeeper, crew }  // These are for `stet eval`.
import ./helpers/hold_calls { held_tags }
import ./helpers/season { season }

// Starts the server and runs a scene.
pub fn play(scene: fn()) {
  settings: [Str] = [
    "ADMIN_EMAIL=bea@example.com",
    "ADMIN_PASSWORD=a-password",
    "SMTP={scenarios.mail_relay_address("smtp")}",
    "MAIL_FROM=app@example.com",
    "SITE_URL=https://app.example",
  ]

  scenarios.run(main, settings: settings, scene)
}

test "a season's records hold the hives that were worked out by hand" with scenarios {
  play(() => {
    expect held_tags(season().1) == "A-05 A-07 A-12 A-23 C-02 C-04 C-09 C-11"
  })
}
