// How large a map is, and which part of it is in view. These run in a real browser.
import test_tabs { BoundingBox, BrowserTab, css }
import server/scenarios { becomes_true, wait }
import ./main { play }
import ./team { Team }

with scenarios, test_tabs

fn zoom_in_twice(tab: BrowserTab) {
  for _ in 0..2 {
    tab.click("Zoom in")
    wait(1s)
  }
}

// Where the whole drawing is, from the corner of its frame. This says both the zoom and the pan.
fn drawing(tab: BrowserTab) -> BoundingBox {
  wait(1s)
  (frame, box) = (tab.bounding_box(css(".map")), tab.bounding_box(css(".grid-map")))
  BoundingBox {
    x: (box.x - frame.x).round(),
    y: (box.y - frame.y).round(),
    width: box.width.round(),
    height: box.height.round(),
  }
}

fn is_in_view(tab: BrowserTab, number: Int) -> Bool {
  wait(1s)
  (frame, box) = (tab.bounding_box(css(".map")), tab.bounding_box(css("#square-{number}")))
  frame.x <= box.x
    and frame.y <= box.y
    and box.x + box.width <= frame.x + frame.width
    and box.y + box.height <= frame.y + frame.height
}

// Drags the map between two points, which are shares of the way along the frame's diagonal.
fn drag_map(tab: BrowserTab, from: F64, to: F64) {
  frame = tab.bounding_box(css(".map"))
  tab.point_at(css(".map"), frame.width * from, frame.height * from)
  tab.pointer_down()
  tab.point_at(css(".map"), frame.width * to, frame.height * to)
  wait(1s)
  tab.pointer_up()
  wait(1s)
}

test "a zoomed map follows the arrow keys and the number box, and not other people's work" {
  set_time_limit(3m)
  play(() => {
    team = Team().on_new_job("Large", 40, 40)
    tab = team.ann.open_tab("/jobs/{team.job}")
    zoom_in_twice(tab)
    width = drawing(tab).width
    tab.focus(css("#square-820"))
    for _ in 0..15 { tab.press("right") }
    expect tab.is_focused(css("#square-835")) and is_in_view(tab, 835)
    expect drawing(tab).width == width

    tab.type("Square number", "1600")
    tab.click("Go")
    expect is_in_view(tab, 1_600) and drawing(tab).width == width

    drag_map(tab, 0.1, 0.9)
    dragged = drawing(tab)
    expect not is_in_view(tab, 1_600)
    team.bo.send(team.claim(1))
    expect becomes_true(5s, () => tab.count(css(".tile.is-in_progress")) == 1)
    team.bo.send(team.claim(1_600))
    expect becomes_true(5s, () => tab.has_text(css(".standing"), "Claimed by Bo"))
    expect drawing(tab) == dragged
  })
}

test "a drag that starts on a square that's partly in view doesn't jump, and a press brings it in" {
  set_time_limit(3m)
  play(() => {
    team = Team().on_new_job("Large", 12, 12)
    tab = team.ann.open_tab("/jobs/{team.job}")
    zoom_in_twice(tab)
    (frame, box, before) =
      (tab.bounding_box(css(".map")), tab.bounding_box(css("#square-81")), drawing(tab))
    (x, y) = (box.x - frame.x + 10.0, box.y - frame.y + 10.0)
    expect x < frame.width and not is_in_view(tab, 81)
    tab.point_at(css(".map"), x, y)
    tab.pointer_down()
    expect drawing(tab) == before
    tab.pointer_up()
    expect tab.address() == "/jobs/{team.job}/squares/81" and is_in_view(tab, 81)
  })
}

// How many pixels high a square's number and its caption are drawn.
fn text_heights(tab: BrowserTab, number: Int) -> List<F64> {
  wait(1s)
  tab.bounding_boxes(css("#square-{number} text")).map(box => box.height).filter(it => it > 0.0)
}

test "a square's number and caption are shown just while they're large enough to read" {
  set_time_limit(3m)
  play(() => {
    team = Team().on_new_job("Large", 40, 40)
    team.ann.send(team.claim(820))
    tab = team.ann.open_tab("/jobs/{team.job}/squares/820")
    (width, shown) = each((1_280, [0, 1, 2, 2]), (390, [0, 0, 1, 2]))
    tab.resize(width, 800)
    for zooms, count in shown {
      if zooms > 0 { tab.click("Zoom in") }
      heights = text_heights(tab, 820)
      expect heights.size == count and heights.all(height => height >= 9.0)
    }
  })
}

// ## Every way to a square

// Takes a step that leads to these squares. They have to end up in view at the same zoom, and the
// map has to stay still if they were in view already. Returns whether it had to move.
fn leads_to(tab: BrowserTab, numbers: [Int], step: fn()) -> Bool {
  (before, was_in_view) = (drawing(tab), numbers.all(number => is_in_view(tab, number)))
  step()
  after = drawing(tab)
  expect numbers.filter(number => not is_in_view(tab, number)) == []
  expect if was_in_view { after == before } else { after.width == before.width }
  not was_in_view
}

// The last two don't fill their frames.
table Shape | rows: Int | columns: Int | window_width: Int {
  square    | 14        | 14           | 1_280
  phone     | 9         | 12           | 390
  wide      | 2         | 16           | 1_280
  tall      | 16        | 2            | 1_280
}

test "the arrow keys never take the focus out of view, whatever the map's shape" {
  set_time_limit(5m)
  play(() => {
    shape = each(Shape.all)
    team = Team().on_new_job("Large", shape.rows, shape.columns)
    tab = team.ann.open_tab("/jobs/{team.job}")
    tab.resize(shape.window_width, 800)
    zoom_in_twice(tab)
    tab.focus(css("#square-1"))

    var number = 1, pans = 0
    (across, down) = (shape.columns, shape.rows)
    for (key, stride, length) in [
      ("right", 1, across),
      ("down", across, down),
      ("left", -1, across),
      ("up", -across, down),
    ] {
      for _ in 1..length {
        number += stride
        if leads_to(tab, [number], () => tab.press(key)) { pans += 1 }
      }
    }

    expect number == 1 and 0 < pans < 2 * (across + down - 2)
  })
}

// On a grid of 12 by 12, these squares are all in the north-west corner.
test "every way to a square or a seam brings it into view, and moves nothing if it's there" {
  set_time_limit(5m)
  play(() => {
    team = Team().on_new_job("Large", 12, 12)
    team.trace(team.ann, [1, 2, 13])
    tab = team.rita.open_tab("/jobs/{team.job}")
    tab.resize(1_280, 1_050)  // The frame is then square, so that its corner has no blank margin.
    zoom_in_twice(tab)
    is_looking_away = each(true, false)
    visit = Visit { tab, is_looking_away }

    visit.goes([1], () => tab.press_in("Map of the job", "tab"))
    visit.goes([1], () => tab.press_in("Zoom in", "shift+tab"))
    visit.goes([1, 2], () => tab.click("Review 2 checks"))
    visit.goes([1, 13], () => tab.click("Next check: 1–13"))
    visit.goes([13], () => tab.click(css("a.half:last-child")))
    visit.goes([14], () => tab.click(css(".sides a", text: "Square 14")))
    visit.goes([13], () => tab.back())
    visit.goes([1, 13], () => tab.click("Check waiting"))
    tab.click("Close")
    visit.goes([14], () => tab.click("Claim the next square"))
    tab.click("Close")
    visit.goes([14], () => tab.click(css(".deed a", text: "square 14")))
    tab.click("Close")
    team.lead.send(team.release(14))  // Back then finds that the panel has changed.
    visit.goes([14], () => tab.back())
    tab.click("Close")
    tab.type("Square number", "2")
    visit.goes([2], () => tab.click("Go"))
  })
}

data Visit { tab: BrowserTab, is_looking_away: Bool }

// Drags the map right to one corner or the other before it takes the step.
fn Visit.goes(self, numbers: [Int], step: fn()) {
  for _ in 0..4 {
    if @is_looking_away { drag_map(@tab, 0.95, 0.05) } else { drag_map(@tab, 0.05, 0.95) }
  }

  expect leads_to(@tab, numbers, step) == @is_looking_away
}

// ## Low windows

fn square_width(tab: BrowserTab) -> F64 {
  wait(1s)
  tab.bounding_box(css("#square-7")).width
}

fn check_readable(tab: BrowserTab) {
  expect square_width(tab) >= 40.0 and text_heights(tab, 7).any(height => height >= 9.0)
  parts = tab.bounding_boxes(css(".map-side > header, .map, .key li, .zoomable-buttons, .panel"))
  for i, part in parts { expect not parts[..i].any(other => other.overlaps(part)) }
  expect not tab.overflows_horizontally(css("html"))
}

test "a large phone that's held sideways has a map that can be read, pressed and zoomed" {
  set_time_limit(3m)
  play(() => {
    (team, (width, height)) = (Team(), each((844, 390), (844, 340), (915, 356)))
    tab = team.touch_screen(width, height)
    check_readable(tab)
    tab.tap(css("#square-7"))
    check_readable(tab)

    unzoomed = square_width(tab)
    tab.tap("Zoom in")
    expect square_width(tab) > 1.9 * unzoomed
    tab.tap("Claim square 7")
    expect team.with_status(:in_progress) == [7]
  })
}

test "a job of the usual size has squares to press on a phone that's held sideways" {
  set_time_limit(2m)
  play(() => {
    team = Team().on_new_job("Mekong Delta, north sheet", 6, 8)
    expect square_width(team.touch_screen(915, 356)) >= 20.0
  })
}

// Whether it's all in the window, and clear of the bar at the top.
fn is_on_screen(tab: BrowserTab, target: Str, height: Int) -> Bool {
  (bar, box) = (tab.bounding_box(css(".shell > header")), tab.bounding_box(target))
  max(bar.y + bar.height, 0.0) <= box.y + 1.0 and box.y + box.height <= F64(height) + 1.0
}

// The widths are on both sides of 832, where the panel moves to the side.
test "the map can be read in a window of any shape, however much room the job's name takes" {
  set_time_limit(5m)
  play(() => {
    team = Team().on_new_job(each("Delta", "W".repeat(80)), 3, 4)
    tab = team.touch_screen(1_280, 800)
    for width in [320, 667, 831, 832, 915, 1_366] {
      for height in [280, 340, 420, 520, 800] {
        tab.resize(width, height)
        tab.visit("/jobs/{team.job}")
        check_readable(tab)
        tab.tap(css("#square-7"))
        check_readable(tab)

        // A panel at the side has to be in view from every part of the map.
        if width < 832 { continue }
        tab.scroll_by(css("#square-7"), 0.0, 5_000.0)
        wait(1s)
        for target in ["Zoom in", css(".panel h2"), "Claim square 7"] {
          expect is_on_screen(tab, target, height)
        }
      }
    }
  })
}
