// What has to be true of every screen.
import test_tabs { BrowserTab, css }
import server/scenarios { wait }
import ./board { busy_team }
import ./jobs { new_job }
import ./main { play }
import ./people { invited }
import ./team { Team }

with scenarios, test_tabs

// ## Searching

// A search reads a row's first `searched` cells. The rest have no words of their own to go by.
test "a search finds just the rows that show what was typed" {
  play(() => {
    team = busy_team()
    team.bo.send(team.release(10))
    team.trace(team.rita, [9])
    team.lead.send(Server.people.invite("Cy", "cy@example.com", :analyst))
    team.lead.send(Server.people.set_disabled(invited("Jo").1, true))
    wait(2h)

    (address, searched) = each(("/checks", 3), ("/people", 4))
    tab = team.lead.open_tab(address)
    cells = css("tbody tr:has(td + td) td:nth-child(-n + {searched})")
    rows = tab.texts(cells).chunks(searched).map(row => row.join(" "))
    expect rows.size >= 3

    for letter in "abcdefghijklmnopqrstuvwxyz0123456789".chars {
      tab.type("Search", "{letter}")
      found = tab.texts(cells).chunks(searched).map(row => row.join(" "))
      expect found == rows.filter(row => row.lower_ascii().contains("{letter}"))
    }
  })
}

// ## Typing

// `opener` is the button that brings up the form, if it isn't there from the start.
table Writing  | screen: Str | opener: Str?   | field: Str {
  instructions | "settings"  | none           | "Instructions for analysts"
  square_fault | "squares/1" | "Send back…"   | "What has to be fixed?"
  seam_fault   | "seams/1/2" | "Send back 1…" | "What has to be fixed?"
}

const written = "Mind the dike roads."

// Each tab has a job of its own, since a button may change that.
fn tab_with_typing(team: Team, writing: Writing) -> BrowserTab {
  own = Team { ..team, job: new_job(team.lead, "Coast", 1, 3) }
  own.trace(team.ann, [1, 2, 3])
  tab = team.lead.open_tab("/jobs/{own.job}/{writing.screen}")
  if writing.opener is some(opener) { tab.click(opener) }
  tab.type(writing.field, written)
  tab
}

// The page quotes what it can't put back in its field.
test "no button outside a form loses what was written in it" {
  play(() => {
    (team, writing) = (Team(), each(Writing.all))
    outside = css("main button:not(form button)")
    named = tab_with_typing(team, writing).texts(outside).filter(text => not text.is_empty())
    for button in if writing is :instructions { named } else { named + ["Close"] } {
      tab = tab_with_typing(team, writing)
      address = tab.address()
      tab.click(button)
      if tab.address() != address { tab.back() }
      expect tab.screen().contains(written)
    }
  })
}
