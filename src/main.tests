// Scenes run the real main on a simulated network, disk and clock.
import test_tabs { BrowserTab, css, open_tab }
import server/scenarios { becomes_true, checkpoint }
import ./account { mailed_code, sign_in_by_form }
import ./people { invited }  // so that stet eval has it
import ./team { note_field }

// Starts the server and runs a scene. Put any settings that the server needs here, as in "LIMIT=5".
pub fn play(scene: fn()) {
  settings: [Str] = [
    "ADMIN_EMAIL=admin@example.com",
    "ADMIN_PASSWORD=a-password",
    "SMTP={scenarios.mail_relay_address("smtp")}",
    "MAIL_FROM=app@example.com",
    "SITE_URL=https://app.example",
  ]

  scenarios.run(main, settings: settings, scene)
}

// ## README.md's "Trying it"

// Waits for the page to follow what was done in the other window.
fn click_when_shown(tab: BrowserTab, target: Str) {
  expect becomes_true(5s, () => tab.is_visible(target))
  tab.click(target)
}

fn finish_next_square(tab: BrowserTab) {
  for button in ["Claim the next square", "Mark finished", "Yes, it's finished"] {
    click_when_shown(tab, button)
  }
}

test "a newcomer gets from a new server to a settled job" with scenarios, test_tabs {
  play(() => {
    (lead, since) = (open_tab("/"), checkpoint())
    sign_in_by_form(lead, "admin", "a-password")
    lead.click("People")
    lead.click("Invite someone")
    lead.type("Their name", "Rita")
    lead.type("Their email", "rita@example.com")
    lead.type("Their role", "reviewer")
    lead.click("Invite")

    rita = open_tab("/reset#{mailed_code("rita", since)}", browser: "private")
    rita.type("Password", "ritas-password")
    rita.click("Set password")
    rita.click("Sign in with it")
    sign_in_by_form(rita, "rita", "ritas-password")

    lead.click("Jobs")
    lead.click("New job")
    lead.type("Name", "Ferry")
    lead.type("Squares across", "2")
    lead.type("Squares down", "1")
    lead.click("Create job")
    for _ in 0..2 { finish_next_square(lead) }

    click_when_shown(rita, "Ferry")
    if each(true, false) {
      rita.click("Review 1 check")
      rita.click("Send back 2…")
      rita.type(note_field, "The coast road stops short")
      rita.click("Send back square 2")
      expect rita.is_visible("No check")
      rita.click("Close")
      finish_next_square(lead)
    }

    click_when_shown(rita, "Review 1 check")
    rita.click("Pass: the roads meet")
    expect rita.texts(css(".tile.is-settled")) == ["1", "2"] and rita.is_visible("100% settled")
  })
}
