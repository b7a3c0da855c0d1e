// What has to be true of every screen.
import calls { Edit }
import test_tabs { BrowserTab, css }
import server/scenarios { TestClient, wait }
import ./jobs { Details }
import ./main { play }
import ./people { id_of, invited }
import ./team { Panel, Team, both_panels, busy_team, new_job, refusal }
import ./account

with scenarios, test_tabs

// ## Searching

// A search reads a row's first `searched` cells. The rest have no words of their own to go by.
test "a search finds just the rows that show what was typed" {
  play(() => {
    team = busy_team()
    team.bo.send(team.release(10))
    team.trace(team.rita, [9])
    team.lead.send(Server.people.invite("Cy", "cy@example.com", :analyst))
    team.lead.send(Server.people.set_disabled(invited("Jo").1, true))
    wait(2h)

    (address, searched) = each(("/checks", 3), ("/people", 4))
    tab = team.lead.open_tab(address)
    cells = css("tbody tr:has(td + td) td:nth-child(-n + {searched})")
    rows = tab.texts(cells).chunks(searched).map(row => row.join(" "))
    expect rows.size >= 3

    for letter in "abcdefghijklmnopqrstuvwxyz0123456789".chars {
      tab.type("Search", "{letter}")
      found = tab.texts(cells).chunks(searched).map(row => row.join(" "))
      expect found == rows.filter(row => row.lower_ascii().contains("{letter}"))
    }
  })
}

// ## Typing

type Writing = instructions | reason | note(Panel)

const written = "Mind the dike roads."

// Each tab has a job of its own, since a button may change that.
fn tab_with_typing(team: Team, writing: Writing) -> BrowserTab {
  own = team.on_new_job("Coast", 1, 3)
  own.trace(team.ann, [1, 2, 3])
  tab = team.lead.open_tab(match writing {
    :instructions => "/jobs/{own.job}/settings"
    :reason => "/jobs/{own.job}/leave-out"
    :note(panel) => own.address(panel)
  })

  match writing {
    :instructions => tab.type("Instructions for analysts", written)
    :reason => tab.type("Why are they left out?", written)
    :note(panel) => panel.write_note(tab, written)
  }

  tab
}

// The page quotes what it can't put back in its field.
test "no button outside a form loses what was written in it" {
  play(() => {
    notes = both_panels(1, beside: 2).map(panel => Writing.note(panel))
    (team, writing) = (Team(), each(notes + [:instructions, :reason]))
    outside = css("main button:not(form button)")
    named = tab_with_typing(team, writing).texts(outside).filter(text => not text.is_empty())
    for button in if writing is :instructions { named } else { named + ["Close"] } {
      tab = tab_with_typing(team, writing)
      address = tab.address()
      tab.click(button)
      if tab.address() != address { tab.back() }
      expect tab.screen().contains(written)
    }
  })
}

// ## Spacing

test "a notice on the first screen keeps clear of what's below it" {
  set_time_limit(2m)
  play(() => {
    team = Team()
    team.take_from(team.ann, 6)
    tab = team.ann.open_tab("/")
    (notice, card) = (tab.bounding_box(css(".releases")), tab.bounding_box(css(".card")))
    expect card.y - (notice.y + notice.height) >= 16.0
  })
}

// ## Names

// The screens that show a name, once `busy_team` has been at work.
fn addresses(job: Str) -> List<Text> {
  parts: List<Str> = [
    "", "/squares/1", "/squares/4", "/squares/7", "/squares/8", "/seams/1/2", "/seams/2/3",
    "/history", "/settings", "/leave-out", "/bring-back", "/squares/12",
  ]

  parts.map(part => "/jobs/{job}{part}") + ["/", "/checks", "/people", "/account"]
}

// The lead holds a square too, and has lost another, so that their screens show those.
fn named_team() -> Team {
  team = busy_team()
  team.lead.send(team.release(10))
  team.lead.send(Server.people.set_role(id_of(team.lead, "Bo"), :lead))
  team.lead.send(team.claim(11))
  team.bo.send(team.release(11))
  team.lead.send(team.claim(10))
  _ = team.lead.send(team.leave_out("9, 12", reason: "W".repeat(500)))
  wait(2h)
  team
}

fn rename_all(team: Team, person_name: Str, job_name: Str) {
  for person in [team.lead, team.ann, team.bo, team.rita] { rename(person, person_name) }
  details = team.board().details
  change = Edit.of(details, Details { ..details, name: job_name })
  _ = team.lead.send(Server.jobs.update(team.job, change))
}

// U+200F has no width, and acts as a letter that's written from right to left. So if anything
// moves, a name in Arabic or Hebrew would have put it out of order. The rest have no width either,
// and set the direction of whatever follows them.
test "the direction of a name doesn't move what's beside it" {
  set_time_limit(3m)
  play(() => {
    team = named_team()
    tab = team.lead.open_tab("/")
    mark = each("\u{200F}", "\u{202E}", "\u{202B}", "\u{2067}", "\u{2069}\u{202C}\u{202E}")
    var layouts = List<List<List<F64>>>()
    for name in ["Salim", "Salim{mark}"] {
      rename_all(team, name, name)
      layouts.push(addresses(team.job).map(address => {
        tab.visit(address)
        tab.bounding_boxes(css("a, time, button")).map(box => box.x.round())
      }))
    }

    expect layouts[0] == layouts[1]
  })
}

fn rename(person: TestClient, name: Str) {
  current = person.send(Server.account.me()).name
  _ = person.send(Server.account.rename(Edit.of(current, name)))
}

// These are all of Unicode's embeddings, overrides and isolates, and the characters that end them.
const direction_codes = [0x202A, 0x202B, 0x202C, 0x202D, 0x202E, 0x2066, 0x2067, 0x2068, 0x2069]

test "no screen is sent a name that could set the direction of the text round it" {
  set_time_limit(2m)
  play(() => {
    (team, controls) = (named_team(), direction_codes.map(code => "{Char(code)}"))
    all = controls.join("")
    (name, shown) = each(("{all}Sal{all}im{all}", "Salim"), (" {all}", "\u{FFFD}"))
    rename_all(team, name, name)
    team.lead.send(Server.jobs.set_archived(new_job(team.lead, name, 1, 1), true))
    team.lead.send(Server.people.invite(name, "cy@example.com", :analyst))
    tab = team.lead.open_tab("/")
    for address in addresses(team.job) {
      tab.visit(address)
      expect tab.count(css(".me")) == 1
    }

    sent = tab.received_text().lower_ascii()
    expect controls.filter(control => sent.contains(control)) == []
    expect direction_codes.filter(code => sent.contains(`\u` + code.hex(4))) == []
    expect tab.has_text(css(".me"), shown)
  })
}

// Whether the first is drawn wholly to the left of the second, or on a line above it.
fn reads_before(tab: BrowserTab, first: Str, second: Str) -> Bool {
  (a, b) = (tab.bounding_boxes(first)[0], tab.bounding_boxes(second)[0])
  a.x + a.width <= b.x or a.y + a.height <= b.y
}

test "an override at the end of a name doesn't reverse the sentences about that person" {
  set_time_limit(2m)
  play(() => {
    team = Team().on_new_job("Coast", 5, 5)
    rename(team.bo, "Bo\u{202E}")
    team.trace(team.bo, [12])
    team.bo.send(team.claim(13))
    tab = team.lead.open_tab("/jobs/{team.job}/history")
    expect tab.texts(css(".deed"))
      == ["Bo claimed square 13", "Bo finished square 12", "Bo claimed square 12"]
    tab.visit("/jobs/{team.job}/squares/14")
    expect tab.is_visible("Square 14 has to wait, since Bo is tracing square 13 next to it.")
    expect refusal(team.ann, team.claim(13)) == "Bo has already claimed square 13."
  })
}

test "a name in Arabic comes first in its line, even if it was pasted with an embedding" {
  set_time_limit(2m)
  play(() => {
    team = Team()
    rename(team.ann, each("ليلى", "\u{202B}ليلى"))
    team.ann.send(team.claim(7))
    tab = team.lead.open_tab("/jobs/{team.job}/history")
    expect reads_before(tab, css(".deed b"), css(".deed a"))
    expect tab.texts(css(".deed")) == ["ليلى claimed square 7"]
  })
}

test "an override at the end of a job's name doesn't reverse a notice" {
  play(() => {
    team = Team().on_new_job("Coast\u{202E}", 3, 4)
    team.take_from(team.ann, 7)
    expect team.ann.open_tab("/").texts(css(".releases p"))
      == ["Lead released square 7 of Coast. Stop tracing it."]
  })
}

test "a name that's pasted with such a character is saved with no fuss, and can be changed again" {
  play(() => {
    team = Team()
    (address, field, button) =
      each(("/account", "Your name", "Save name"), ("/jobs/{team.job}/settings", "Name", "Save"))
    tab = team.lead.open_tab(address)
    for (typed, shown) in [("\u{202B}ليلى", "ليلى"), ("Salim\u{202E}", "Salim")] {
      tab.type(field, typed)
      tab.click(button)
      wait(1s)
      expect [team.lead.send(Server.account.me()).name, team.board().details.name].has(shown)
      if tab.address() != address { tab.click("Settings") }
      expect tab.value(field) == shown
    }
  })
}

// A table may scroll sideways inside its own frame.
test "the longest names fit on every screen" {
  set_time_limit(3m)
  play(() => {
    team = named_team()
    rename_all(team, "W".repeat(100), "W".repeat(80))
    tab = team.lead.open_tab("/")
    var too_wide = List<Text>()
    for width in [390, 1_280] {
      tab.resize(width, 800)
      for address in addresses(team.job) {
        tab.visit(address)
        if tab.overflows_horizontally(css("html, .shell > header, main, .panel")) {
          too_wide.push("{address.replace(team.job, "JOB")} at {width}")
        }
      }
    }

    expect too_wide == []
  })
}
