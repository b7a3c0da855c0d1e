// Stops a decision on something that has changed while its panel was open.
import calls { CallError, Seen }
import json { Json }
import router

// A page that nobody has touched is reloaded when its session ends, and again at the sign-in. So
// the tab stores the last panel's address and version, and the address that asked for a sign-in.
const panel_key = "panel"
const sign_in_key = "sign-in"

pub fn note_sign_in() { _ = Storage.set(:tab, sign_in_key, router.url) }

// What this panel stored, if it's only opening again because of a sign-in.
fn stored_before_sign_in() -> Text? {
  if Storage.get(:tab, sign_in_key) != router.url { return none }
  Text(try Storage.get(:tab, panel_key)?.strip_prefix("{router.url} "))
}

// A panel follows other people's work, so what it shows may be newer than what its reader has
// looked at. A decision therefore goes by `known`, and the server refuses it if that's out of date.
pub helper deciding_on<T: Owned + Copy + Equal + Json>(shown: T) {
  // How it was when the panel opened, or when the person was last told that it had changed.
  pub var known = shown
  var warnings = 0

  task resume {
    if stored_before_sign_in() is some(stored) {
      @known = json.decode<T>(stored) catch _ { shown }
    }

    _ = Storage.set(:tab, sign_in_key, none)
  }

  task store {
    restart on @known

    _ = Storage.set(:tab, panel_key, "{router.url} {json.encode(@known)}")
  }

  // A refusal comes with a refresh, which a task sees and the handler that waited for it doesn't.
  task catch_up {
    restart on @warnings

    if @warnings > 0 { @known = shown }
  }

  // For a version that the person's own step has made.
  pub fn accept(version: T) { @known = version }

  // With `is_new`, the button was brought by the version that's shown, and goes by that.
  pub fn send(mutation: fn(Seen<T>) fails CallError, is_new: Bool = false) {
    // allow(unchecked-edit): a refresh alone never changes what's known.
    await mutation(Seen.of(if is_new { shown } else { @known })) catch refusal {
      if refusal.code == "changed_elsewhere" { @warnings += 1 }
      fail refusal
    }
  }
}
