// All that has been done in a job.
import icons { Icon }
import ../../src/board
import ../../src/history
import ./layout { Shell }
import ./timeline { Timeline }

view HistoryScreen(job: Text, before: Text? = none) at "/jobs/{job}/history" in Shell {
  live board = await Server.board.show(job)
  live page = await Server.history.of_job(job, before)

  <title>"History of {@board.details.name}"</title>
  <main class="flow">
    <header>
      <hgroup><h1>"History"</h1><p>{@board.details.name}</p></hgroup>
      <a class="button" href="/jobs/{job}"><Icon name={icons.arrow_left}/>"Back to the map"</a>
    </header>
    <section>
      <h2>"What happened"</h2>
      <Timeline job={job} entries={@page.entries}/>
      <nav class="row" aria-label="Pages">
        if before is not none { <a class="button" href="/jobs/{job}/history">"Newest"</a> }
        if @page.older is some(older) {
          <a class="button" href="/jobs/{job}/history?before={older}">"Older"</a>
        }
      </nav>
    </section>
  </main>
}
