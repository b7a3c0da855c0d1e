// What has to be true of every screen.
import test_tabs { css }
import server/scenarios { wait }
import ./board { busy_team }
import ./main { play }
import ./people { invited }

with scenarios, test_tabs

// ## Searching

// A search reads a row's first `searched` cells. The rest have no words of their own to go by.
test "a search finds just the rows that show what was typed" {
  play(() => {
    team = busy_team()
    team.bo.send(team.release(10))
    team.trace(team.rita, [9])
    team.lead.send(Server.people.invite("Cy", "cy@example.com", :analyst))
    team.lead.send(Server.people.set_disabled(invited("Jo").1, true))
    wait(2h)

    (address, searched) = each(("/checks", 3), ("/people", 4))
    tab = team.lead.open_tab(address)
    cells = css("tbody tr:has(td + td) td:nth-child(-n + {searched})")
    rows = tab.texts(cells).chunks(searched).map(row => row.join(" "))
    expect rows.size >= 3

    for letter in "abcdefghijklmnopqrstuvwxyz0123456789".chars {
      tab.type("Search", "{letter}")
      found = tab.texts(cells).chunks(searched).map(row => row.join(" "))
      expect found == rows.filter(row => row.lower_ascii().contains("{letter}"))
    }
  })
}
