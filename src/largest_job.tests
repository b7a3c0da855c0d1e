// The page, on a job of 40 by 40 that's nearly all traced.
import calls { Seen }
import test_tabs { BrowserTab, css }
import server/scenarios { becomes_true, wait }
import ./main { play }
import ./people { id_of }
import ./team { Team, note_field }
import ./versions { SeamVersion, SquareVersion }
import ./squares
import ./seams

with scenarios, test_tabs

// Ann has finished every square but the last, and Rita has passed the checks of the first row.
// These calls work out their own versions, since asking for each would take as long again.
fn nearly_traced() -> Team {
  team = Team().on_new_job("Largest", 40, 40)
  job_id = team.job
  for number in 1..1_600 {
    team.ann.send(team.claim(number))
    team.ann.send(Server.squares.finish(Seen.of(SquareVersion { job_id, number, revision: 1 })))
  }

  for first in 1..=40 {
    for second in [first + 1, first + 40] {
      if (first, second) == (40, 41) { continue }
      seen = SeamVersion { job_id, first, second, revisions: (2, 2), status: :waiting }
      team.rita.send(Server.seams.pass(Seen.of(seen)))
    }
  }

  team
}

fn press_middle(tab: BrowserTab, target: Str) {
  box = tab.bounding_box(target)
  tab.point_at(target, box.width / 2.0, box.height / 2.0)
  tab.pointer_down()
  tab.pointer_up()
  wait(1s)  // Two quick presses that are so close together would zoom in.
}

// This is one test, since its set-up is slow. It runs in a real browser.
test "the largest job's screens have the right figures, and its far corner can be worked on" {
  set_time_limit(10m)
  play(() => {
    team = nearly_traced()
    tab = team.rita.open_tab("/")
    tab.resize(1_400, 900)

    // 40 of 1,600 squares are settled, which is 2.5%. Of 3,120 edges, 79 have passed, and the last
    // square's two have no check.
    expect tab.texts(css(".card :is(h2, b, .badge)"))
      == ["Largest", "2% settled", "3,039 checks waiting", "Delta", "0% settled"]
    tab.visit("/jobs/{team.job}")
    expect tab.texts(css(".headway p > *")) == ["2% settled", "79 of 3,120 seams passed"]
    expect tab.texts(css(".key b")) == ["40", "1,559", "0", "0", "1", "0", "3,039"]
    expect tab.count(css(".tile")) == 1_600 and tab.count(css(".stitch")) == 3_118

    press_middle(tab, css("#square-1600"))
    expect tab.is_visible("Row 40, column 40")
    team.trace(team.bo, [1_600])
    expect becomes_true(5s, () => tab.count(css(".stitch")) == 3_120)
    for first in [1_560, 1_599] {
      press_middle(tab, css("[aria-label='Seam {first}–1600: waiting']"))
      tab.click("Pass: the roads meet")
    }

    expect tab.texts(css(".key b")) == ["41", "1,559", "0", "0", "0", "0", "3,039"]
    tab.click("Send back 1599…")
    tab.type(note_field, "The coast road is missing.")
    tab.click("Send back square 1599")
    expect tab.texts(css(".key b")) == ["40", "1,559", "0", "1", "0", "0", "3,037"]
    expect tab.texts(css(".tile.is-sent_back text")) == ["1599", "Redo"]

    tab.resize(390, 800)
    corner = tab.bounding_box(css("#square-1600"))
    expect corner.x + corner.width <= 390.0 and not tab.overflows_horizontally(css("main"))

    tab.resize(1_400, 900)
    tab.visit("/checks")
    expect tab.texts(css("nav .badge")) == ["3,037"]
    tab.type("Search", "1560–1600")
    expect tab.count(css("tbody a")) == 0
    tab.type("Search", "1559–1560")
    expect tab.texts(css("tbody a")) == ["Seam 1559–1560"]

    tab.visit("/jobs/{team.job}/history")
    expect tab.texts(css("tbody td:not(:first-child)"))
      == ["1,599", "1", "0", "1", "0", "0", "0", "0", "82"]
    expect tab.browser_messages().is_empty()

    // Once Ann is the only one who may review, every waiting check is on a square of hers.
    team.lead.send(Server.people.set_role(id_of(team.lead, "Ann"), :lead))
    for name in ["Rita", "admin"] {
      team.ann.send(Server.people.set_role(id_of(team.ann, name), :analyst))
    }

    office = team.ann.open_tab("/jobs/{team.job}")
    expect office.texts(css(".stuck :is(b, a)")) == ["3,037 checks are stuck", "seam 41–42"]
    office.visit("/checks")
    expect office.count(css("tbody .status.danger")) == 25
  })
}
