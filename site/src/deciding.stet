// Stops a decision on something that has changed while its panel was open.
import calls { CallError, Seen }

// A panel follows other people's work, so what it shows may be newer than what its reader has
// looked at. A decision therefore goes by `known`, and the server refuses it if that's out of date.
pub helper deciding_on<T: Owned + Copy + Equal>(shown: T) {
  // How it was when the panel opened, or when the person was last told that it had changed.
  pub var known = shown
  var warnings = 0

  // A refusal comes with a refresh, which a task sees and the handler that waited for it doesn't.
  task catch_up {
    restart on @warnings

    @known = shown
  }

  // For a version that the person's own step has made.
  pub fn accept(version: T) { @known = version }

  // With `is_new`, the button was brought by the version that's shown, and goes by that.
  pub fn send(mutation: fn(Seen<T>) fails CallError, is_new: Bool = false) {
    // allow(unchecked-edit): a refresh alone never changes what's known.
    await mutation(Seen.of(if is_new { shown } else { @known })) catch refusal {
      if refusal.code == "changed_elsewhere" { @warnings += 1 }
      fail refusal
    }
  }
}
