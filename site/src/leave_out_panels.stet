// Where a lead chooses squares, and leaves them out or brings them back.
import widgets/toasts
import ../../share/grid { Grid }
import ../../src/omissions
import ./job_frame { JobFrame }
import ./panel_header { PanelHeader }
import ./picking

view LeaveOutPanel(job: Text) at "/jobs/{job}/leave-out" in JobFrame {
  live grid = await Server.omissions.grid_of(job)

  <ChoiceForm
    job={job}
    grid={@grid}
    request={:leave_out}
    on.submit={
      // allow(unchecked-edit): the field starts from the lead's own choice, and nothing saved.
      finish(job, :leave_out, await Server.omissions.leave_out(job, form))
    }
  >
    <div>
      <label>"Why are they left out?" <textarea name="reason" rows="2" required></textarea></label>
    </div>
  </ChoiceForm>
}

view BringBackPanel(job: Text) at "/jobs/{job}/bring-back" in JobFrame {
  live grid = await Server.omissions.grid_of(job)

  <ChoiceForm
    job={job}
    grid={@grid}
    request={:bring_back}
    on.submit={
      // allow(unchecked-edit): the field starts from the lead's own choice, and nothing saved.
      finish(job, :bring_back, await Server.omissions.bring_back(job, form))
    }
  ></ChoiceForm>
}

table Request | title: Str           | subtitle: Str                      | button: Str  | done: Str {
  leave_out   | "Leave out squares"  | "For ground that needs no tracing" | "Leave out"  | "Left out"
  bring_back  | "Bring back squares" | "Each comes back as it was"        | "Bring back" | "Brought back"
}

// `children` is any other fields. Each panel makes its own call, since a handler that chose between
// two would give an empty reason the browser's "This is required." in place of its own message.
view ChoiceForm(job: Text, grid: Grid, request: Request, children: view(), ...form) {
  <PanelHeader job={job} title={request.title} subtitle={request.subtitle}></PanelHeader>
  <form key={job} ...>
    <Choice grid={grid}/>
    children()
    <footer>
      <button type="button" on.click={picking.end(job)}>"Cancel"</button>
      <button class="primary">{request.button}</button>
    </footer>
  </form>
}

fn finish(job: Str, request: Request, count: Int) {
  toasts.show("{request.done} {count.with_noun("square", "squares")}.", kind: :success)
  picking.end(job)
}

view Choice(grid: Grid) {
  live reading = picking.reading(grid)

  task appear {
    picking.resume()

    // On a phone the map is above the panel, and may have been scrolled away.
    await next_draw()
    Window.scroll_to("job")
  }

  <div class="segmented" role="group" aria-label="How to pick on the map">
    <button
      type="button"
      aria-pressed={not picking.is_by_block}
      on.click={picking.set_by_block(false)}
    >
      "Single squares"
    </button>
    <button type="button" aria-pressed={picking.is_by_block} on.click={picking.set_by_block(true)}>
      "Blocks"
    </button>
  </div>
  <p class="chosen" role="status">
    <b>"{@reading.numbers.size.with_noun("square", "squares")} chosen"</b>
    <small>
      if picking.corner is some(corner) {
        "The block starts at {grid.number_of(corner)}. Pick its opposite corner."
      } else if picking.is_by_block {
        "Pick one corner of a block on the map."
      } else {
        "Pick squares on the map, and again to take them off."
      }
    </small>
  </p>
  <div>
    <label>
      "Numbers and ranges"
      <input
        name="squares"
        placeholder="1-4, 9"
        autocomplete="off"
        value={picking.typed}
        on.input={picking.enter(value)}
      />
    </label>
  </div>
}
