// Scenes run the real main on a simulated network, disk and clock.
import server/scenarios
import ./helpers { joined }  // so that stet eval has it

// Starts the server and runs a scene.
pub fn play(scene: fn()) {
  with_settings(settings => scenarios.run(main, settings: settings, scene))
}

// Starts it on a disk that has these files. Every scene numbers its calls alike, so this first
// waits until the server wouldn't take them for repeats of those in the scene that saved the files.
pub fn play_on(files: [(Str, [u8])], scene: fn()) {
  with_settings(
    settings => scenarios.run(main, autostart: false, settings: settings, files: files, () => {
      scenarios.wait(48h)
      scenarios.start([])
      scene()
    })
  )
}

fn with_settings(run: fn([Str])) {
  run([
    "ADMIN_EMAIL=admin@example.com",
    "ADMIN_PASSWORD=a-password",
    "SMTP={scenarios.mail_relay_address("smtp")}",
    "MAIL_FROM=app@example.com",
    "SITE_URL=https://app.example",
  ])
}
