import test_tabs { BrowserTab, css }
import server/scenarios { anonymous, becomes_true, wait }
import ./main { play }
import ./team { Team, busy_team, note_field }
import ./squares
import ./work

with scenarios

test "a square is settled once all of its seams have passed, until a neighbor is sent back" {
  play(() => {
    team = Team()
    team.trace(team.ann, [1, 2])
    team.rita.send(team.pass(1, 2))

    // Square 1's only check has passed, but 5 isn't traced.
    expect team.with_status(:settled).is_empty()

    team.trace(team.ann, [5])
    expect team.with_status(:settled).is_empty()
    team.rita.send(team.pass(1, 5))
    expect team.with_status(:settled) == [1]

    team.rita.send(Server.squares.send_back(team.square(5), "A bridge is missing."))
    expect team.with_status(:settled).is_empty()
  })
}

test "a job of one square has no seams, so it's settled when it's finished" {
  play(() => {
    team = Team()
    island = team.on_new_job("Island", 1, 1)
    island.trace(team.ann, [1])
    expect island.with_status(:settled) == [1]
  })
}

test "the squares that are shown as blocked are the open ones beside a claim" {
  play(() => {
    team = Team()
    team.trace(team.ann, [3])
    team.bo.send(team.claim(4))
    team.bo.send(team.claim(5))
    expect team.board().tiles.filter(tile => tile.is_blocked).map(it => it.number) == [1, 6, 8, 9]
  })
}

test "a visitor can't see a job" {
  play(() => {
    expect anonymous().send(Server.board.show(Team().job)) fails e and e.kind is :signed_out
  })
}

// ## Through the page

test "the map shows each square and check where it is, and the key counts them" with test_tabs {
  play(() => {
    team = busy_team()
    tab = team.ann.open_tab("/jobs/{team.job}")
    expect tab.texts(css(".tile.is-settled")) == ["1"]
    expect tab.texts(css(".tile.is-finished")) == ["2", "3", "5", "6"]
    expect tab.texts(css(".tile.is-in_progress text")) == ["8", "You", "10", "B"]
    expect tab.texts(css(".tile.is-sent_back text")) == ["4", "Redo"]
    expect tab.texts(css(".tile:has(.blocked) text:not(.caption)")) == ["4", "7", "9", "11", "12"]
    expect tab.count(css(".stitch")) == 5

    expect place_of(tab, "Square 7: open, beside a claim") == "translate(250 150)"
    expect place_of(tab, "Square 10: in progress with Bo") == "translate(150 250)"
    expect place_of(tab, "Seam 2–3: waiting") == "translate(200 50) rotate(0)"
    expect place_of(tab, "Seam 2–6: passed") == "translate(150 100) rotate(90)"

    expect tab.texts(css(".key b")) == ["1", "4", "2", "1", "4", "0", "2"]
    for (status, count) in [("settled", 1), ("finished", 4), ("in_progress", 2), ("open", 4)] {
      style = tab.attribute(css(".tally-bar .is-{status}"), "style") else ""
      expect style.contains("flex-grow: {count}")
    }

    expect tab.texts(css(".headway p > *")) == ["8% settled", "3 of 17 seams passed"]
    expect tab.is_visible("12 squares, 4 across and 3 down")
  })
}

test "a passed seam is in the key, and has no mark inside a settled area" with test_tabs {
  play(() => {
    team = Team()
    strip = team.on_new_job("Coast", 1, 5)
    strip.trace(team.ann, [1, 2, 3, 4, 5])
    for first in [1, 2] { team.rita.send(strip.pass(first, first + 1)) }
    tab = team.ann.open_tab("/jobs/{strip.job}")
    expect tab.texts(css(".key li")).has("Seam passed") and strip.with_status(:settled) == [1, 2]
    expect tab.attribute(css(".stitch.is-passed:has(.thread)"), "aria-label") == "Seam 2–3: passed"
    tab.click("Seam 1–2: passed")
    expect tab.address() == "/jobs/{strip.job}/seams/1/2"
  })
}

fn place_of(tab: BrowserTab, label: Str) -> Text? {
  tab.attribute(css("[aria-label='{label}']"), "transform")
}

test "the map follows what other people do" with test_tabs {
  play(() => {
    team = Team()
    tab = team.ann.open_tab("/jobs/{team.job}")
    team.bo.send(team.claim(6))
    expect becomes_true(5s, () => tab.count(css(".blocked")) == 4)
  })
}

test "in a real browser, a press opens a square, and dragging the zoomed map doesn't"
    with test_tabs {
  set_time_limit(2m)
  play(() => {
    team = Team()
    tab = team.ann.open_tab("/jobs/{team.job}")
    box = tab.bounding_box("Square 6: open")
    tab.point_at("Square 6: open", box.width / 2.0, box.height / 2.0)
    tab.pointer_down()
    tab.pointer_up()
    expect tab.address() == "/jobs/{team.job}/squares/6"

    tab.click("Zoom in")
    wait(1s)
    tab.drag("Square 7: open", "Square 6: open")
    expect tab.address() == "/jobs/{team.job}/squares/6"
  })
}

// What comes later in a drawing is painted on top.
test "an open square's outline is over the passed seams, and under the waiting checks"
    with test_tabs {
  play(() => {
    team = Team()
    team.trace(team.ann, [1, 2, 5, 6])
    for (first, second) in [(1, 5), (5, 6)] { team.rita.send(team.pass(first, second)) }
    tab = team.rita.open_tab("/jobs/{team.job}")
    for (target, rings) in [("Seam 5–6: passed", 2), ("Square 5: finished", 1)] {
      tab.click(target)
      expect tab.count(css(".stitch.is-passed ~ .ring")) == rings
      expect tab.count(css(".ring ~ :is(.tile, .stitch.is-passed)")) == 0
      expect tab.count(css(".ring ~ .stitch.is-waiting")) == 2
    }

    tab.click("Send back…")
    tab.type(note_field, "A bridge is missing.")
    tab.click("Send back square 5")
    expect tab.is_visible("Square 5: sent back") and team.with_status(:in_progress) == []
    expect team.ann.send(Server.work.own_squares()).map(square => square.number) == [5]
  })
}
