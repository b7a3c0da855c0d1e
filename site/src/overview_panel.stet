// What's beside a job's map while nothing on it is chosen.
import ./job_frame { JobFrame }
import ../../src/board

view OverviewPanel(job: Text) at "/jobs/{job}" in JobFrame {
  live board = await Server.board.show(job)

  if not @board.details.instructions.is_blank() {
    <section>
      <h3>"Instructions"</h3>
      <p class="written">{@board.details.instructions}</p>
    </section>
  }
}
