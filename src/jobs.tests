import test_tabs { BrowserTab, css }
import server/scenarios { TestClient }
import ./account { signed_in }
import ./main { play }
import ./people { invited }
import ./team { Team, busy_team, new_job, refusal }

with scenarios, test_tabs

test "each job's card has its own picture and figures, and the newest is first" {
  play(() => {
    team = busy_team()
    _ = new_job(team.lead, "Highlands", 4, 5)
    tab = team.bo.open_tab("/")
    expect tab.texts(css(".card :is(h2, small, b, .badge)")) == [
      "Highlands", "20 squares, 5 across and 4 down", "0% settled",
      "Delta", "12 squares, 4 across and 3 down", "8% settled", "2 checks waiting",
    ]

    expect tab.attribute(css("rect.is-sent_back"), "x") == "30.7"
    expect tab.attribute(css("rect.is-sent_back"), "y") == "0.7"
    expect not tab.is_visible("New job")
  })
}

test "the first screen has what one holds and what was sent back to one, until it's taken" {
  play(() => {
    team = busy_team()
    tab = team.bo.open_tab("/")
    expect tab.texts(css(".own-squares :is(b, p)"))
      == ["4", "Sent back to you: The river road stops short.", "10", "You're tracing this square"]

    team.ann.send(team.finish(8))
    team.ann.send(team.claim(4))
    team.bo.send(team.claim(7))
    tab.reload()
    expect tab.texts(css(".own-squares b")) == ["10", "7"]  // The longest wait comes first.
    expect team.ann.open_tab("/").texts(css(".own-squares :is(b, p)"))
      == ["4", "You're tracing this square"]
  })
}

test "a lead divides a job into squares, and is told if there are too many" {
  play(() => {
    tab = signed_in("admin").open_tab("/")
    expect tab.screen().contains("There are no jobs under way.")
    tab.click("New job")
    tab.type("Name", "Delta")
    tab.type("Instructions for analysts", "Leave out footpaths.")
    tab.type("Squares across", "41")
    tab.type("Squares down", "2")
    tab.click("Create job")
    expect tab.is_visible("Enter a number from 1 to 40.")
    tab.type("Squares across", "5")
    expect tab.has_text(css(".preview"), "That makes 10 squares and 13 seams.")
    tab.click("Create job")
    expect tab.is_visible("10 squares, 5 across and 2 down")
      and tab.is_visible("Leave out footpaths.")
  })
}

fn size_in_form(tab: BrowserTab) -> (Text, Text) {
  tab.visit("/new-job")
  (tab.value("Squares across"), tab.value("Squares down"))
}

test "a new job starts at the size of the newest that isn't archived, or else 8 by 6" {
  play(() => {
    team = Team()
    highlands = new_job(team.lead, "Highlands", 5, 7)
    tab = team.lead.open_tab("/")
    expect size_in_form(tab) == ("7", "5")
    team.lead.send(Server.jobs.set_archived(highlands, true))
    expect size_in_form(tab) == ("4", "3")
    team.lead.send(Server.jobs.set_archived(team.job, true))
    expect size_in_form(tab) == ("8", "6")
    expect tab.has_text(css(".preview"), "That makes 48 squares and 82 seams.")
  })
}

test "only a lead can create a job" {
  play(() => {
    (ann, _) = invited("ann", each(:analyst, :reviewer))
    expect new_job(ann, "Delta", 2, 2) fails e and e.kind is :forbidden
    expect not ann.open_tab("/new-job").is_visible("Create job")
  })
}

// ## Settings

test "a lead renames a job, but not over another lead's change" {
  play(() => {
    team = Team()
    tab = team.lead.open_tab("/jobs/{team.job}")
    tab.click("Settings")
    tab.type("Name", "Mekong Delta")
    tab.click("Save")
    expect tab.texts(css("h1")) == ["Mekong Delta"]

    as_it_was = Details { name: "Delta", instructions: "" }
    late_edit =
      Server.jobs.update(team.job, Edit.of(as_it_was, Details { ..as_it_was, name: "Nile" }))
    expect team.lead.send(late_edit) fails e and e.code == "changed_elsewhere"
  })
}

test "an archived job leaves the first screen, and takes no work until it's restored" {
  play(() => {
    team = busy_team()
    office = team.lead.open_tab("/jobs/{team.job}/settings")
    expect office.has_text(css(".alert"), "2 squares in progress")
    office.click("Archive job")
    expect office.is_visible("This job is archived, so nothing in it can change.")

    for call in [team.claim(12), team.release(8), team.pass(2, 3), team.send_back(2, beside: 3)] {
      expect refusal(team.lead, call).starts_with("This job is archived")
    }

    expect refusal(team.ann, team.finish(8)).starts_with("This job is archived")
    home = team.ann.open_tab("/")
    expect home.count(css(".card, .own-squares")) == 0 and home.is_visible("Archived (1)")

    office.click("Settings")
    office.click("Restore job")
    team.ann.send(team.finish(8))
  })
}

test "instructions that were typed before restoring a job can still be saved" {
  play(() => {
    team = Team()
    team.lead.send(Server.jobs.set_archived(team.job, true))
    tab = team.lead.open_tab("/jobs/{team.job}/settings")
    tab.type("Instructions for analysts", "Use the March imagery.")
    tab.click("Restore job")
    expect not team.board().is_archived and tab.is_visible("Save")
    tab.click("Save")
    expect team.board().details.instructions == "Use the March imagery."
  })
}

test "a job can be deleted until someone claims a square, even if they release it" {
  play(() => {
    team = Team()
    tab = team.lead.open_tab("/jobs/{new_job(team.lead, "Mistake", 2, 2)}/settings")
    tab.click("Delete job")
    tab.click("Delete")
    expect tab.texts(css(".card h2")) == ["Delta"]

    team.ann.send(team.claim(1))
    team.ann.send(team.release(1))
    expect refusal(team.lead, Server.jobs.delete(team.job))
      .starts_with("Work on this job has begun")
    tab.visit("/jobs/{team.job}/settings")
    expect tab.is_visible("Archive job") and not tab.is_visible("Delete job")
  })
}

test "only a lead can edit, archive or delete a job" {
  play(() => {
    team = Team()
    details = Details { name: "Delta", instructions: "" }
    for person in [team.ann, team.rita] {
      expect person.send(Server.jobs.update(team.job, Edit.of(details, details))) fails e
        and e.kind is :forbidden
      expect person.send(Server.jobs.set_archived(team.job, true)) fails e and e.kind is :forbidden
      expect person.send(Server.jobs.delete(team.job)) fails e and e.kind is :forbidden
      expect not person.open_tab("/jobs/{team.job}").is_visible("Settings")
    }
  })
}
