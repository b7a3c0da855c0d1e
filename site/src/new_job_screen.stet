// Where a lead divides an area into squares.
import router
import ../../share/grid { Grid, Length }
import ../../src/jobs
import ../../src/progress { SquareStatus }
import ./layout { Field, Shell }
import ./mini_map { MiniMap }
import ./words

view NewJobScreen() at "/new-job" in Shell {
  live start = await Server.jobs.usual_grid()
  var columns: Length? = @start.columns
  var rows: Length? = @start.rows

  <title>"New job"</title>
  <main class="flow narrow">
    <h1>"New job"</h1>
    // allow(unchecked-edit): the size that it starts with is only a suggestion.
    <form
      class="card"
      on.submit={
        id = await Server.jobs.create(form)
        router.replace("/jobs/{id}")
      }
    >
      <Field label="Name" name="name" required autofocus placeholder="Mekong Delta, north sheet"/>
      <div>
        <label>
          "Instructions for analysts"
          <textarea
            name="instructions"
            rows="3"
            placeholder="Which imagery to use, and what counts as a road"
          ></textarea>
        </label>
      </div>
      <div class="columns" style.--column-width="8rem">
        <Field label="Squares across" name="columns" type="number" value={edit @columns} required/>
        <Field label="Squares down" name="rows" type="number" value={edit @rows} required/>
      </div>
      if @rows is some(rows) and @columns is some(columns) {
        <Preview grid={Grid { rows, columns }}/>
      }
      <footer>
        <button type="button" on.click={router.push("/")}>"Cancel"</button>
        <button class="primary">"Create job"</button>
      </footer>
    </form>
  </main>
}

view Preview(grid: Grid) {
  <MiniMap grid={grid} statuses={List.filled(grid.square_count(), SquareStatus.open)}/>
  <p class="muted preview">
    "That makes {grid.square_count().with_noun("square", "squares")} and {grid.edge_count().with_noun("seam", "seams")}. "
    "They're numbered along each row from the north-west corner, and the size can't be changed later."
  </p>
}
