// What the panels beside a job's map share.
import icons { Icon }
import router

// `children` is a badge for the status.
pub view PanelHeader(job: Str, title: Str, subtitle: Str, children: view()) {
  <header class="panel-header">
    <hgroup><h2>{title}</h2><p>{subtitle}</p></hgroup>
    children()
    <button class="ghost icon" aria-label="Close" on.click={router.step("/jobs/{job}")}>
      <Icon name={icons.x}/>
    </button>
  </header>
}

// The caller keeps `note`, since the form goes while someone else has the square sent back.
pub view NoteField(edit note: Text) {
  <div>
    <label>
      "What has to be fixed?"
      <textarea
        name="note"
        rows="3"
        value={@note}
        on.input={@note = value}
        required
        autofocus
      ></textarea>
    </label>
  </div>
}

// The second way to submit a form for sending back. `refusal` says why it can't be used just now.
pub view TakeOverButton(refusal: Text?) {
  <div class="take-over">
    <button
      name="fixer"
      value="myself"
      disabled={refusal is not none}
      aria-describedby="take-over-hint"
    >
      "Send back and fix it myself"
    </button>
    <small id="take-over-hint">
      {refusal else "Whoever finishes it can't pass its checks, so someone else will have to."}
    </small>
  </div>
}
