// The form for sending a square back, and the buttons that open it, for both kinds of panel.
import icons { Icon }
import ../../src/records { Note }
import ../../src/tracing { Fixer }
import ./words

// A square that can be sent back. `fix_myself_refusal` says why that button can't be used just now.
pub data Candidate { key number: Int, check_count: Int, fix_myself_refusal: Text? }

pub data Request { number: Int, note: Note, fixer: Fixer }

// `children` is the panel's other buttons, which give way to the form.
//
// Draw this even when there are no candidates, as while someone else has the square sent back. It
// keeps the note, and the form comes back with it.
pub view SendingBack(candidates: [Candidate], children: view(), on.send: Request) {
  var chosen: Int? = none
  var typed = ""

  fn send(number: Int, note: Note, fixer: Fixer = :anyone) {
    await on.send(Request { number, note, fixer })
    if @chosen == number { close_form() }
  }

  fn close_form() {
    @chosen = none
    @typed = ""
  }

  if candidates.first_where(it => it.number == @chosen) is some(square) {
    // allow(unchecked-edit): the field starts from the reviewer's own words, and nothing saved.
    <form on.submit={await send(square.number, form)}>
      <div>
        <label>
          "What has to be fixed?"
          <textarea
            name="note"
            rows="3"
            value={@typed}
            on.input={@typed = value}
            required
            autofocus
          ></textarea>
        </label>
      </div>
      <p class="muted">{words.checks_lost(square.check_count)}</p>
      <footer>
        <button type="button" on.click={close_form()}>"Cancel"</button>
        <button class="danger">"Send back square {square.number}"</button>
      </footer>
      <FixMyselfButton refusal={square.fix_myself_refusal}/>
    </form>
  } else {
    children()
    if not candidates.is_empty() {
      <div class="actions">
        for candidate in candidates {
          <button on.click={@chosen = candidate.number}>
            <Icon name={icons.undo_2}/>
            if candidates.size == 1 { "Send back…" } else { "Send back {candidate.number}…" }
          </button>
        }
      </div>
    }
  }
}

// The second way to submit the form.
view FixMyselfButton(refusal: Text?) {
  <div class="fix-myself">
    <button
      name="fixer"
      value="myself"
      disabled={refusal is not none}
      aria-describedby="fix-myself-hint"
    >
      "Send back and fix it myself"
    </button>
    <small id="fix-myself-hint">
      {refusal else "Whoever finishes it can't pass its checks, so someone else will have to."}
    </small>
  </div>
}
