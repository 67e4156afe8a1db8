// Scenes run the real main on a simulated network, disk and clock.
import server/scenarios
import ./account { joined }  // so that stet eval has it
import ./relay

fn test_settings() -> List<Text> {
  [
    "ADMIN_EMAIL=admin@example.com",
    "ADMIN_PASSWORD=a-password",
    "SMTP={scenarios.mail_relay_address("smtp")}",
    "MAIL_FROM=app@example.com",
    "SITE_URL=https://app.example",
  ]
}

// Starts the server and runs a scene.
pub fn play(scene: fn()) { scenarios.run(main, settings: test_settings(), scene) }

// Starts the server on data that has already been saved. Each file is a name and its bytes.
pub fn play_on_data(files: [(Str, [u8])], scene: fn()) {
  scenarios.run(main, autostart: false, settings: test_settings(), () => {
    for (name, bytes) in files { scenarios.write_file("data/{name}", bytes) }
    scenarios.start([])
    scene()
  })
}

// The store's time never goes back, so a scene that needs 09:00 sharp has to start before then.
pub fn play_an_hour_early(scene: fn()) {
  scenarios.run(main, autostart: false, settings: test_settings(), () => {
    scenarios.move_clock(-1h)
    scenarios.start([])
    scene()
  })
}

// The scene can then move to the relay in relay.tests, with `use_relay`.
pub fn play_with_relay(scene: fn()) {
  scenarios.run(main, settings: test_settings(), beside: relay.serve, scene)
}
