// When a first press is stopped with "has changed since". The panels send all their decisions here.
//
// A panel follows other people's work, so what it shows may be newer than what its reader has
// looked at. A decision is therefore sent with the version that its reader *knows of*, and the
// server refuses it if that's out of date. They know of how it was when the panel opened, or when
// they were last stopped. There are two exceptions:
// - **Their own claim or pass.** They know of that, so it becomes the known version.
// - **The change that brought the button.** They can't have meant to press a button that wasn't
//   there, so it goes by the version that's shown. But that mustn't hide work that was redone or
//   changed hands, so only `is_only_claimed` and `is_first_check` count.
import calls { CallError, Seen }
import json { Json }
import router
import ../../src/records { Note }
import ../../src/seams { SeamDetail }
import ../../src/squares { SquareDetail }
import ../../src/tracing { Fixer }
import ../../src/versions { SeamVersion, SquareVersion }

// ## A square's panel

pub helper square_decisions(square: SquareDetail) {
  live reader = knowing_of(square.version)
  live is_new_button = is_only_claimed(square.version, @reader.known)
  var has_claimed = false

  // A claim's answer has no version, so this waits for the panel to show the square as theirs. It
  // has had no change since that claim, or they wouldn't hold it.
  task know_own_claim {
    run while @has_claimed and square.allowed.has(:finish)

    @reader.learn(square.version)
    @has_claimed = false
  }

  // A claim is judged by how the squares are when it arrives, so it's never stopped.
  pub fn claim_square() {
    await Server.squares.start(square.version.job_id, square.version.number)
    @has_claimed = true
  }

  pub fn release() {
    await @reader.send(seen => await Server.squares.release(seen), is_new_button: @is_new_button)
  }

  pub fn finish() {
    await @reader.send(seen => await Server.squares.finish(seen), is_new_button: @is_new_button)
  }

  pub fn send_back(note: Note, fixer: Fixer) {
    await @reader.send(seen => await Server.squares.send_back(seen, note, fixer: fixer))
    if fixer is :myself { @has_claimed = true }
  }
}

// "Release" and "Mark finished" are on a square that's in progress. A revision counts a square's
// changes (src/versions.stet), so if there has been just one, that was the claim.
fn is_only_claimed(shown: SquareVersion, known: SquareVersion) -> Bool {
  shown.revision == known.revision + 1
}

// ## A seam's panel

pub helper seam_decisions(seam: SeamDetail) {
  live reader = knowing_of(seam.version)

  pub fn pass() {
    // This isn't taken from the answer, which may bring someone else's change too.
    passed = SeamVersion { ..seam.version, status: :passed }
    is_new_button = is_first_check(seam, @reader.known)
    await @reader.send(seen => await Server.seams.pass(seen), is_new_button: is_new_button)
    @reader.learn(passed)
  }

  pub fn send_back(number: Int, note: Note, fixer: Fixer) {
    await @reader.send(seen => await Server.seams.send_back(seen, number, note, fixer: fixer))
  }
}

// "Pass" is on a check that's waiting. If the reader knows of none here, its squares may have been
// claimed and released any number of times. Only a sending back replaces a finished tracing, which
// they may have been looking at.
fn is_first_check(shown: SeamDetail, known: SeamVersion) -> Bool {
  known.status is :unready
    and shown.last_sent_back.0 <= known.revisions.0
    and shown.last_sent_back.1 <= known.revisions.1
}

// ## What the reader knows of

helper knowing_of<T: Owned + Copy + Equal + Json>(shown: T) {
  pub var known = shown
  var warnings = 0

  task resume {
    if stored_before_sign_in() is some(stored) {
      @known = json.decode<T>(stored) catch _ { shown }
    }

    _ = Storage.set(:tab, sign_in_key, none)
  }

  task store {
    restart on @known

    _ = Storage.set(:tab, panel_key, "{router.url} {json.encode(@known)}")
  }

  // A refusal comes with a refresh, which a task sees and the handler that waited for it doesn't.
  task catch_up {
    restart on @warnings

    if @warnings > 0 { @known = shown }
  }

  pub fn learn(version: T) { @known = version }

  pub fn send(mutation: fn(Seen<T>) fails CallError, is_new_button: Bool = false) {
    // allow(unchecked-edit): a refresh alone never changes what's known.
    await mutation(Seen.of(if is_new_button { shown } else { @known })) catch refusal {
      if refusal.code == "changed_elsewhere" { @warnings += 1 }
      fail refusal
    }
  }
}

// A page that nobody has touched is reloaded when its session ends, and again at the sign-in. So
// the tab stores the last panel's address and version, and the address that asked for a sign-in.
const panel_key = "panel"
const sign_in_key = "sign-in"

pub fn remember_sign_in() { _ = Storage.set(:tab, sign_in_key, router.url) }

// What this panel stored, if it's only opening again because of a sign-in.
fn stored_before_sign_in() -> Text? {
  if Storage.get(:tab, sign_in_key) != router.url { return none }
  Text(try Storage.get(:tab, panel_key)?.strip_prefix("{router.url} "))
}
