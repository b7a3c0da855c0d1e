// Helpers for the scenes about squares and seams.
import calls { CallError, ExportCall, Seen }
import server/scenarios { TestClient }
import ./account { signed_in }
import ./board { Board }
import ./jobs { new_job }
import ./omissions
import ./people { invited }
import ./progress { SquareStatus }
import ./records { Note }
import ./seams
import ./squares
import ./tracing { Fixer }
import ./versions { SeamVersion, SquareVersion }

// Ann and Bo are analysts, and Rita is a reviewer. Their job's squares are numbered like this:
//
//     1  2  3  4
//     5  6  7  8
//     9 10 11 12
pub data Team { lead: TestClient, ann: TestClient, bo: TestClient, rita: TestClient, job: Text }

pub fn Team.new() -> Team {
  lead = signed_in("admin")
  job = new_job(lead, "Delta", 3, 4)
  Team { lead, ann: invited("Ann").0, bo: invited("Bo").0, rita: invited("Rita", :reviewer).0, job }
}

// The square as a screen that's up to date would have it.
pub fn Team.square(self, number: Int) -> Seen<SquareVersion> {
  Seen.of(@lead.send(Server.squares.detail(@job, number)).version)
}

pub fn Team.start(self, number: Int) -> ExportCall<()> { Server.squares.start(@job, number) }
pub fn Team.release(self, number: Int) -> ExportCall<()> { Server.squares.release(@square(number)) }
pub fn Team.finish(self, number: Int) -> ExportCall<()> { Server.squares.finish(@square(number)) }

pub fn Team.seam(self, first: Int, second: Int) -> Seen<SeamVersion> {
  Seen.of(@lead.send(Server.seams.detail(@job, first, second)).version)
}

pub fn Team.pass(self, first: Int, second: Int) -> ExportCall<()> {
  Server.seams.pass(@seam(first, second))
}

// Sends back square `number`, from its seam with `beside`.
pub fn Team.send_back(self, number: Int, beside: Int, fixer: Fixer = :anyone) -> ExportCall<()> {
  seen = @seam(min(number, beside), max(number, beside))
  Server.seams.send_back(seen, number, "The river road stops short.", fixer: fixer)
}

// "Send back and fix it myself", from the square's own panel.
pub fn Team.take_over(self, number: Int, note: Note = "A track is missing.") -> ExportCall<()> {
  Server.squares.send_back(@square(number), note, fixer: :myself)
}

pub fn Team.leave_out(self, chosen: Str, reason: Str = "Sea") -> ExportCall<Int> {
  Server.omissions.leave_out(@job, chosen, reason)
}

pub fn Team.bring_back(self, chosen: Str) -> ExportCall<Int> {
  Server.omissions.bring_back(@job, chosen)
}

pub fn Team.board(self) -> Board { @lead.send(Server.board.show(@job)) }

// The numbers of the squares that have this status.
pub fn Team.with_status(self, status: SquareStatus) -> List<Int> {
  @board().tiles.filter(tile => tile.status == status).map(tile => tile.number)
}

// Every check of the job, as in "1-2 waiting".
pub fn Team.checks(self) -> List<Text> {
  @board().stitches.map(stitch => "{stitch.first}-{stitch.second} {stitch.status.name}")
}

// Has someone claim and finish each of these squares in turn.
pub fn Team.trace(self, analyst: TestClient, numbers: [Int]) {
  for number in numbers {
    analyst.send(@start(number))
    analyst.send(@finish(number))
  }
}

// Has someone claim a square, and the lead release it.
pub fn Team.take_from(self, holder: TestClient, number: Int) {
  holder.send(@start(number))
  @lead.send(@release(number))
}

// Returns what the person is told when the server refuses the call.
pub fn refusal<T: Owned>(person: TestClient, call: ExportCall<T>) -> Text {
  _ = person.send(call) catch refused { return refused.message }
  panic("the call wasn't refused")
}
