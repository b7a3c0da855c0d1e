// Where a lead chooses squares, and leaves them out or brings them back.
import widgets/toasts
import ../../share/grid { Grid }
import ../../src/omissions
import ./job_frame { JobFrame }
import ./panel_header { PanelHeader }
import ./picking

view LeaveOutPanel(job: Text) at "/jobs/{job}/leave-out" in JobFrame {
  live grid = await Server.omissions.grid_of(job)

  <PanelHeader
    job={job}
    title="Leave out squares"
    subtitle="For ground that needs no tracing"
  ></PanelHeader>
  <form
    key={job}
    on.submit={
      // allow(unchecked-edit): the field starts from the lead's own choice, and nothing saved.
      count = await Server.omissions.leave_out(job, form)
      finish(job, "Left out", count)
    }
  >
    <Choice grid={@grid}/>
    <div>
      <label>"Why are they left out?" <textarea name="reason" rows="2" required></textarea></label>
    </div>
    <footer>
      <button type="button" on.click={picking.end(job)}>"Cancel"</button>
      <button class="primary">"Leave out"</button>
    </footer>
  </form>
}

view BringBackPanel(job: Text) at "/jobs/{job}/bring-back" in JobFrame {
  live grid = await Server.omissions.grid_of(job)

  <PanelHeader
    job={job}
    title="Bring back squares"
    subtitle="Each comes back as it was"
  ></PanelHeader>
  <form
    key={job}
    on.submit={
      // allow(unchecked-edit): the field starts from the lead's own choice, and nothing saved.
      count = await Server.omissions.bring_back(job, form)
      finish(job, "Brought back", count)
    }
  >
    <Choice grid={@grid}/>
    <footer>
      <button type="button" on.click={picking.end(job)}>"Cancel"</button>
      <button class="primary">"Bring back"</button>
    </footer>
  </form>
}

fn finish(job: Str, deed: Str, count: Int) {
  toasts.show("{deed} {count.with_noun("square", "squares")}.", kind: :success)
  picking.end(job)
}

view Choice(grid: Grid) {
  live reading = picking.reading(grid)

  task appear {
    picking.resume()

    // On a phone the map is above the panel, and may have been scrolled away.
    await next_draw()
    Window.scroll_to("job")
  }

  <div class="segmented" role="group" aria-label="How to pick on the map">
    <button
      type="button"
      aria-pressed={not picking.is_by_block}
      on.click={picking.set_by_block(false)}
    >
      "Single squares"
    </button>
    <button type="button" aria-pressed={picking.is_by_block} on.click={picking.set_by_block(true)}>
      "Blocks"
    </button>
  </div>
  <p class="chosen" role="status">
    <b>"{@reading.numbers.size.with_noun("square", "squares")} chosen"</b>
    <small>
      if picking.corner is some(corner) {
        "The block starts at {grid.number_of(corner)}. Pick its opposite corner."
      } else if picking.is_by_block {
        "Pick one corner of a block on the map."
      } else {
        "Pick squares on the map, and again to take them off."
      }
    </small>
  </p>
  <div>
    <label>
      "Numbers and ranges"
      <input
        name="squares"
        placeholder="1-4, 9"
        autocomplete="off"
        value={picking.typed}
        on.input={picking.enter(value)}
      />
    </label>
  </div>
}
