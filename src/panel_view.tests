// Which part of the panel beside the map is in view. These run in a real browser.
import calls { Edit }
import test_tabs { BrowserTab, css }
import server/scenarios { becomes_true, wait }
import ./jobs { Details }
import ./main { play }
import ./team { Team, fix_myself_button, note_field }

with scenarios, test_tabs

// The job has long instructions, and square 7 has been sent back twice.
fn team_with_long_panels() -> Team {
  team = Team()
  (details, lines) = (team.board().details, "Trace every road, track and bridge.\n".repeat(28))
  change = Edit.of(details, Details { ..details, instructions: lines.first_bytes(1_000) })
  _ = team.lead.send(Server.jobs.update(team.job, change))
  team.trace(team.ann, List.filled_by(12, i => i + 1))
  for (first, second) in [(3, 7), (6, 7), (7, 8), (7, 11)] {
    team.rita.send(team.pass(first, second))
  }

  team.rita.send(team.send_back(7, beside: 6))
  team.trace(team.ann, [7])
  team.rita.send(team.send_back(7, beside: 6))
  team
}

// Where the panel's contents start, from its own top.
fn offset(tab: BrowserTab) -> F64 {
  wait(1s)
  (tab.bounding_boxes(css(".panel > *"))[0].y - tab.bounding_box(css(".panel")).y).round()
}

fn scroll_to_end(tab: BrowserTab) {
  tab.scroll_by(css(".panel"), 0.0, 5_000.0)
  expect offset(tab) < 0.0
}

fn is_in_view(tab: BrowserTab, target: Str) -> Bool {
  wait(1s)
  (panel, box) = (tab.bounding_box(css(".panel")), tab.bounding_box(target))
  panel.y <= box.y and box.y + box.height <= panel.y + panel.height
}

test "a panel that's opened from the map starts at its top, and stays where it's scrolled to" {
  set_time_limit(2m)
  play(() => {
    team = team_with_long_panels()
    tab = team.ann.open_tab("/jobs/{team.job}")
    tab.resize(1_366, 650)
    scroll_to_end(tab)
    tab.click("Square 7: sent back")
    for target in [css(".panel h2"), css(".fault"), "Claim square 7"] {
      expect is_in_view(tab, target)
    }

    scroll_to_end(tab)
    scrolled = offset(tab)
    team.rita.send(team.pass(1, 2))
    expect becomes_true(5s, () => tab.is_visible("Seam 1–2: passed"))
    expect offset(tab) == scrolled

    tab.click("Seam 5–6: waiting")
    expect is_in_view(tab, css(".panel h2", text: "Seam 5–6"))
  })
}

// Takes a step from the end of a panel. It has to scroll just if it opens another, and to the top.
fn check_step(tab: BrowserTab, step: fn()) {
  scroll_to_end(tab)
  (address, scrolled) = (tab.address(), offset(tab))
  step()
  expect offset(tab) == if tab.address() == address { scrolled } else { panel_padding }
}

const panel_padding = 20.0

test "every way to another panel starts it at its top, and nothing else scrolls one" {
  set_time_limit(5m)
  play(() => {
    team = team_with_long_panels()
    tab = team.lead.open_tab("/jobs/{team.job}")
    tab.resize(1_366, 400)  // Every panel is then too long to fit.
    check_step(tab, () => tab.click(css("#square-7")))
    check_step(tab, () => tab.click(css("#square-7")))
    check_step(tab, () => team.rita.send(team.pass(1, 2)))
    check_step(tab, () => tab.click("Zoom in"))
    check_step(tab, () => tab.click("Show all"))
    check_step(tab, () => tab.press_in(css("#square-6"), "enter"))
    check_step(tab, () => tab.back())
    check_step(tab, () => tab.forward())
    check_step(tab, () => {
      tab.set_network(:late_request(2s), only: "squares/detail")
      tab.click(css("#square-2"))
      scroll_to_end(tab)  // The last panel is still showing.
      wait(2s)
    })

    check_step(tab, () => tab.back())
    check_step(tab, () => tab.click(css(".sides a", text: "Square 5")))
    check_step(tab, () => tab.click("Seam 5–6: waiting"))
    check_step(tab, () => tab.click("Next check: 5–9"))
    check_step(tab, () => {
      tab.click("Send back 9…")
      tab.type(note_field, "A gap.")
      tab.click(fix_myself_button)
    })

    check_step(tab, () => {
      tab.click("Mark finished")
      tab.click("Yes, it's finished")
    })

    check_step(tab, () => tab.click("Leave out squares…"))
    check_step(tab, () => tab.click("Cancel"))
    check_step(tab, () => {
      tab.type("Square number", "2")
      tab.click("Go")
    })

    check_step(tab, () => tab.click("Close"))
    check_step(tab, () => tab.click("Claim the next square"))
  })
}
