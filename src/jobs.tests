import test_tabs { css }
import server/scenarios { TestClient }
import ./account { signed_in }
import ./board { busy_team }
import ./main { play }
import ./people { invited }

with scenarios, test_tabs

pub fn new_job(lead: TestClient, name: Str, rows: Int, columns: Int) -> Text {
  lead.send(Server.jobs.create(Details { name, instructions: "" }, Grid { rows, columns }))
}

test "each job's card has its own picture and figures, and the newest is first" {
  play(() => {
    team = busy_team()
    _ = new_job(team.lead, "Highlands", 4, 5)
    tab = team.bo.open_tab("/")
    expect tab.texts(css(".card :is(h2, small, b, .badge)")) == [
      "Highlands", "20 squares, 5 across and 4 down", "0% settled",
      "Delta", "12 squares, 4 across and 3 down", "8% settled", "2 checks waiting",
    ]

    expect tab.attribute(css("rect.is-sent_back"), "x") == "30.7"
    expect tab.attribute(css("rect.is-sent_back"), "y") == "0.7"
    expect not tab.is_visible("New job")
  })
}

test "the first screen has what one holds and what was sent back to one, until it's taken" {
  play(() => {
    team = busy_team()
    tab = team.bo.open_tab("/")
    expect tab.texts(css(".own-squares :is(b, p)"))
      == ["4", "Sent back to you: The river road stops short.", "10", "You're tracing this square"]

    team.ann.send(team.finish(8))
    team.ann.send(team.start(4))
    tab.reload()
    expect tab.texts(css(".own-squares b")) == ["10"]
    expect team.ann.open_tab("/").texts(css(".own-squares :is(b, p)"))
      == ["4", "You're tracing this square"]
  })
}

test "a lead divides a job into squares, and is told if there are too many" {
  play(() => {
    tab = signed_in("admin").open_tab("/")
    expect tab.screen().contains("There are no jobs under way.")
    tab.click("New job")
    tab.type("Name", "Delta")
    tab.type("Instructions for analysts", "Leave out footpaths.")
    tab.type("Squares across", "41")
    tab.type("Squares down", "2")
    tab.click("Create job")
    expect tab.is_visible("Enter a number from 1 to 40.")
    tab.type("Squares across", "5")
    expect tab.has_text(css(".preview"), "That makes 10 squares and 13 seams.")
    tab.click("Create job")
    expect tab.is_visible("10 squares, 5 across and 2 down")
      and tab.is_visible("Leave out footpaths.")
  })
}

test "only a lead can create a job" {
  play(() => {
    (ann, _) = invited("ann", each(:analyst, :reviewer))
    expect new_job(ann, "Delta", 2, 2) fails e and e.kind is :forbidden
    expect not ann.open_tab("/new-job").is_visible("Create job")
  })
}
