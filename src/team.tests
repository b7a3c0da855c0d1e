// The helpers that scenes share. Those that sign someone in or invite them are in account.tests
// and people.tests.
import calls { CallError, ExportCall, Seen }
import test_tabs { BrowserTab, open_blank_tab }
import server/scenarios { TestClient }
import ../share/grid { Grid }
import ./account { signed_in }
import ./board { Board }
import ./history { Entry }
import ./jobs { Details }
import ./notices
import ./omissions
import ./people { invited }
import ./progress { SquareStatus }
import ./records { Note }
import ./seams
import ./squares
import ./tracing { Fixer }
import ./versions { SeamVersion, SquareVersion }

// ## Teams and jobs

// Ann and Bo are analysts, and Rita is a reviewer. Their job's squares are numbered like this:
//
//     1  2  3  4
//     5  6  7  8
//     9 10 11 12
pub data Team { lead: TestClient, ann: TestClient, bo: TestClient, rita: TestClient, job: Text }

pub fn Team.new() -> Team {
  lead = signed_in("admin")
  job = new_job(lead, "Delta", 3, 4)
  Team { lead, ann: invited("Ann").0, bo: invited("Bo").0, rita: invited("Rita", :reviewer).0, job }
}

// Gives each status a different count. Ann has 8, and Bo has 10.
pub fn busy_team() -> Team {
  team = Team()
  team.trace(team.ann, [1, 2, 3, 5, 6])
  team.trace(team.bo, [4])
  for (first, second) in [(1, 2), (1, 5), (2, 6)] { team.rita.send(team.pass(first, second)) }
  team.rita.send(team.send_back(4, beside: 3))
  team.ann.send(team.claim(8))
  team.bo.send(team.claim(10))
  team
}

// The same people, at work on another job.
pub fn Team.on_new_job(self, name: Str, rows: Int, columns: Int) -> Team {
  Team { ..self, job: new_job(@lead, name, rows, columns) }
}

pub fn new_job(lead: TestClient, name: Str, rows: Int, columns: Int) -> Text {
  lead.send(Server.jobs.create(Details { name, instructions: "" }, Grid { rows, columns }))
}

// ## Calls, for someone to send

// The square as a screen that's up to date would have it.
pub fn Team.square(self, number: Int) -> Seen<SquareVersion> {
  Seen.of(@lead.send(Server.squares.detail(@job, number)).version)
}

pub fn Team.claim(self, number: Int) -> ExportCall<()> { Server.squares.start(@job, number) }
pub fn Team.release(self, number: Int) -> ExportCall<()> { Server.squares.release(@square(number)) }
pub fn Team.finish(self, number: Int) -> ExportCall<()> { Server.squares.finish(@square(number)) }

pub fn Team.seam(self, first: Int, second: Int) -> Seen<SeamVersion> {
  Seen.of(@lead.send(Server.seams.detail(@job, first, second)).version)
}

pub fn Team.pass(self, first: Int, second: Int) -> ExportCall<()> {
  Server.seams.pass(@seam(first, second))
}

// Sends back square `number`, from its seam with `beside`.
pub fn Team.send_back(self, number: Int, beside: Int, fixer: Fixer = :anyone) -> ExportCall<()> {
  seen = @seam(min(number, beside), max(number, beside))
  Server.seams.send_back(seen, number, "The river road stops short.", fixer: fixer)
}

// "Send back and fix it myself", from the square's own panel.
pub fn Team.fix_myself(self, number: Int, note: Note = "A track is missing.") -> ExportCall<()> {
  Server.squares.send_back(@square(number), note, fixer: :myself)
}

pub fn Team.leave_out(self, chosen: Str, reason: Str = "Sea") -> ExportCall<Int> {
  Server.omissions.leave_out(@job, chosen, reason)
}

pub fn Team.bring_back(self, chosen: Str) -> ExportCall<Int> {
  Server.omissions.bring_back(@job, chosen)
}

// Dismisses the newest of this person's notices, as their screen has it now.
pub fn dismissal(person: TestClient) -> ExportCall<()> {
  Server.notices.dismiss(Seen.of(person.send(Server.notices.list())[0].version))
}

// ## Several steps at once

// Has someone claim and finish each of these squares in turn.
pub fn Team.trace(self, analyst: TestClient, numbers: [Int]) {
  for number in numbers {
    analyst.send(@claim(number))
    analyst.send(@finish(number))
  }
}

// Has someone claim a square, and the lead release it.
pub fn Team.take_from(self, holder: TestClient, number: Int) {
  holder.send(@claim(number))
  @lead.send(@release(number))
}

// ## What came of it

pub fn Team.board(self) -> Board { @lead.send(Server.board.show(@job)) }

// The numbers of the squares that have this status.
pub fn Team.with_status(self, status: SquareStatus) -> List<Int> {
  @board().tiles.filter(tile => tile.status == status).map(tile => tile.number)
}

// Every check of the job, as in "1-2 waiting".
pub fn Team.checks(self) -> List<Text> {
  @board().stitches.map(stitch => "{stitch.first}-{stitch.second} {stitch.status.name}")
}

// The first page of the job's history, newest first.
pub fn Team.entries(self) -> List<Entry> { @lead.send(Server.history.of_job(@job, none)).entries }

// Whether the job's map and history are as they were, once the step has been taken.
pub fn Team.is_unchanged_by(self, step: fn()) -> Bool {
  before = (@board(), @entries())
  step()
  (@board(), @entries()) == before
}

// Returns what the person is told when the server refuses the call.
pub fn refusal<T: Owned>(person: TestClient, call: ExportCall<T>) -> Text {
  _ = person.send(call) catch refused { return refused.message }
  panic("the call wasn't refused")
}

// ## The page

// The job's map, on the lead's phone or tablet.
pub fn Team.touch_screen(self, width: Int, height: Int) -> BrowserTab {
  @lead.open_tab("/").close()  // This signs the lead's browser in.
  tab = open_blank_tab(browser: @lead.name)
  tab.add_touch_screen()
  tab.resize(width, height)
  tab.visit("/jobs/{@job}")
  tab
}

pub const note_field = "What has to be fixed?"
pub const fix_myself_button = "Send back and fix it myself"

// A panel that has a form for sending square `number` back.
pub type Panel = square(number: Int) | seam(number: Int, beside: Int)

pub fn both_panels(number: Int, beside: Int) -> List<Panel> {
  [:square(number), :seam(number, beside)]
}

pub fn Team.address(self, panel: Panel) -> Text {
  match panel {
    :square(number) => "/jobs/{@job}/squares/{number}"
    :seam(number, beside) => "/jobs/{@job}/seams/{min(number, beside)}/{max(number, beside)}"
  }
}

pub fn Panel.open_form(self, tab: BrowserTab) {
  match self {
    :square(_) => tab.click("Send back…")
    :seam(number, _) => tab.click("Send back {number}…")
  }
}

pub fn Panel.write_note(self, tab: BrowserTab, note: Str) {
  @open_form(tab)
  tab.type(note_field, note)
}
