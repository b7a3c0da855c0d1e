import test_tabs { css }
import server/scenarios { TestClient }
import ./account { signed_in }
import ./main { play }
import ./people { invited }

with scenarios, test_tabs

pub fn new_job(lead: TestClient, name: Str, rows: Int, columns: Int) -> Text {
  lead.send(Server.jobs.create(Details { name, instructions: "" }, Grid { rows, columns }))
}

test "everyone sees the jobs, newest first" {
  play(() => {
    lead = signed_in("admin")
    _ = (new_job(lead, "Delta", 2, 3), new_job(lead, "Highlands", 4, 5))
    tab = invited("ann").0.open_tab("/")
    expect tab.texts(css("main li")) == ["Highlands: 20 squares", "Delta: 6 squares"]
  })
}
