// Scenes run the real main on a simulated network, disk and clock.
import server/scenarios

// Starts the server and runs a scene. `stet eval` starts its scenes here too, but only while this
// takes nothing but the scene.
pub fn play(scene: fn()) { play_with_files([], scene) }

// `files` are on the disk when the server starts. Put any settings that it needs here.
pub fn play_with_files(files: [(Str, [u8])], scene: fn()) {
  settings: [Str] = [
    "ADMIN_EMAIL=admin@example.com",
    "ADMIN_PASSWORD=a-password",
    "SMTP={scenarios.mail_relay_address("smtp")}",
    "MAIL_FROM=app@example.com",
    "SITE_URL=https://app.example",
  ]

  scenarios.run(main, settings: settings, files: files, scene)
}
