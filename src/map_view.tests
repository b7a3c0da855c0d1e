// Which part of a zoomed map is in view. These run in a real browser.
import test_tabs { BoundingBox, BrowserTab, css }
import server/scenarios { becomes_true, wait }
import ./jobs { new_job }
import ./main { play }
import ./team { Team }

with scenarios, test_tabs

fn team_on(rows: Int, columns: Int) -> Team {
  small = Team()
  Team { ..small, job: new_job(small.lead, "Large", rows, columns) }
}

fn zoom_in_twice(tab: BrowserTab) {
  for _ in 0..2 {
    tab.click("Zoom in")
    wait(1s)
  }
}

// Where the whole drawing is, from the corner of its frame. This says both the zoom and the pan.
fn drawing(tab: BrowserTab) -> BoundingBox {
  wait(1s)
  (frame, box) = (tab.bounding_box(css(".map")), tab.bounding_box(css(".grid-map")))
  BoundingBox {
    x: (box.x - frame.x).round(),
    y: (box.y - frame.y).round(),
    width: box.width.round(),
    height: box.height.round(),
  }
}

fn is_in_view(tab: BrowserTab, number: Int) -> Bool {
  wait(1s)
  (frame, box) = (tab.bounding_box(css(".map")), tab.bounding_box(css("#square-{number}")))
  frame.x <= box.x
    and frame.y <= box.y
    and box.x + box.width <= frame.x + frame.width
    and box.y + box.height <= frame.y + frame.height
}

// Drags the map between two points, which are shares of the way along the frame's diagonal.
fn drag_map(tab: BrowserTab, from: F64, to: F64) {
  frame = tab.bounding_box(css(".map"))
  tab.point_at(css(".map"), frame.width * from, frame.height * from)
  tab.pointer_down()
  tab.point_at(css(".map"), frame.width * to, frame.height * to)
  wait(1s)
  tab.pointer_up()
  wait(1s)
}

test "a zoomed map follows the arrow keys and the number box, and not other people's work" {
  set_time_limit(3m)
  play(() => {
    team = team_on(40, 40)
    tab = team.ann.open_tab("/jobs/{team.job}")
    zoom_in_twice(tab)
    width = drawing(tab).width
    tab.focus(css("#square-820"))
    for _ in 0..15 { tab.press("right") }
    expect tab.is_focused(css("#square-835")) and is_in_view(tab, 835)
    expect drawing(tab).width == width

    tab.type("Square number", "1600")
    tab.click("Go")
    expect is_in_view(tab, 1_600) and drawing(tab).width == width

    drag_map(tab, 0.1, 0.9)
    dragged = drawing(tab)
    expect not is_in_view(tab, 1_600)
    team.bo.send(team.start(1))
    expect becomes_true(5s, () => tab.count(css(".tile.is-in_progress")) == 1)
    team.bo.send(team.start(1_600))
    expect becomes_true(5s, () => tab.has_text(css(".standing"), "Claimed by Bo"))
    expect drawing(tab) == dragged
  })
}
