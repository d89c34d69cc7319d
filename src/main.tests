// Scenes run the real main on a simulated network, disk and clock.
import server/scenarios { kill, set_disk_fault, start }
import ./people { send_invitation }
import ./reports
import ./telethons { telethon }

// Starts the server and runs a scene. It starts on Monday, March 1, 2027, just after 09:00 UTC.
pub fn play(scene: fn()) {
  settings: [Str] = [
    "ADMIN_EMAIL=admin@example.com",
    "ADMIN_PASSWORD=a-password",
    "SMTP={scenarios.mail_relay_address("smtp")}",
    "MAIL_FROM=app@example.com",
    "SITE_URL=https://app.example",
  ]

  scenarios.run(main, settings: settings, scene)
}

test "on a full disk, the server still starts and shows the plans" with scenarios {
  play(() => {
    team = telethon()
    _ = send_invitation(team.admin, "cy")
    kill()
    set_disk_fault(:full)
    start([])
    expect team.admin.send(Server.reports.all()).size == 3
  })
}
