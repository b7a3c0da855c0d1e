// The rows that the server saves. A form shows the message that follows each `where`.
import ../share/grid { Grid, Spot }

pub type UserName = Text
  where not it.is_blank() and it.char_count() <= 100, "Enter a name of up to 100 characters."

pub type JobName = Text
  where not it.is_blank() and it.char_count() <= 80, "Enter a name of up to 80 characters."

pub type Instructions = Text
  where it.char_count() <= 2_000, "Keep the instructions to 2,000 characters."

// What has to be fixed in a square that's sent back.
pub type Note = Text
  where not it.is_blank() and it.char_count() <= 500, "Say what's wrong, in up to 500 characters."

// Why squares are left out.
pub type Reason = Text
  where not it.is_blank() and it.char_count() <= 500, "Say why, in up to 500 characters."

// The lead who last sent an invitation that's still to be accepted.
pub data Invitation { sender_id: Text }

pub data Job { name: JobName, instructions: Instructions, grid: Grid, is_archived: Bool = false }

pub type Stage = open | in_progress(analyst_id: Text) | finished(analyst_id: Text)

pub fn Stage.is_in_progress(self) -> Bool { self is :in_progress(_) }
pub fn Stage.is_finished(self) -> Bool { self is :finished(_) }

// Why a square was sent back. `beside` is the square across the seam that failed, if one did.
pub data Rework { note: Note, reviewer_id: Text, tracer_id: Text, beside: Spot? }

// `revision` goes up with each change, so that a screen which is behind can be told apart even if
// the square has come back to the same stage. `rework` stays until it's finished again.
pub data Square { stage: Stage, since: Moment, revision: Int, rework: Rework? = none }

// That a lead left a square out of its job.
pub data Omission { lead_id: Text, at: Moment, reason: Reason }

// That a lead released someone's square. `revision` is the one that this gave the square.
pub data Notice { lead_id: Text, at: Moment, revision: Int }

pub data Pass { reviewer_id: Text, at: Moment }

// The check that the roads meet across one edge. It's waiting until it has a `pass`.
pub data Seam { opened: Moment, pass: Pass? = none }

// A pass is recorded at the first of its seam's squares, and `beside` is the second. Leaving out
// and bringing back are recorded at the first of their `spots`, which are all that they changed.
pub type Step =
  | claimed
  | released(holder_id: Text)
  | finished(checks_opened: Int)
  | passed(beside: Spot)
  | sent_back(rework: Rework, checks_canceled: Int)
  | left_out(spots: List<Spot>, reason: Reason)
  | brought_back(spots: List<Spot>)

// Leaving out and bringing back only change which squares are in the job, so they aren't work.
pub fn Step.is_work(self) -> Bool { self is not :left_out(_, _) | :brought_back(_) }

pub data Event { at: Moment, person_id: Text, spot: Spot, step: Step }
