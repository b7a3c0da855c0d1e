// The first screen, with this person's own squares and a card for each job.
import icons { Icon }
import widgets/relative_time { RelativeTime }
import ../../src/account
import ../../src/jobs { ArchivedJob, JobSummary }
import ../../src/notices
import ../../src/work { OwnSquare }
import ./layout { Shell }
import ./mini_map { MiniMap }
import ./release_notices { ReleaseNotices }
import ./tally { TallyBar }
import ./words

view JobsScreen() at "/" in Shell {
  live me = await Server.account.me()
  live jobs = await Server.jobs.list()
  live archived = await Server.jobs.archived()
  live own_squares = await Server.work.own_squares()
  live lost_squares = await Server.notices.list()

  <title>"Jobs"</title>
  <main class="flow">
    <header>
      <h1>"Jobs"</h1>
      if @me.role is :lead {
        <a class="button primary" href="/new-job"><Icon name={icons.plus}/>"New job"</a>
      }
    </header>
    <ReleaseNotices squares={@lost_squares}/>
    if @jobs.is_empty() {
      <p class="empty">
        if @me.role is :lead {
          "There are no jobs under way. Divide an area into squares, and invite people to trace it."
        } else {
          "There are no jobs under way. When a lead creates one, it will be here."
        }
      </p>
    }
    if not @own_squares.is_empty() {
      <ul class="own-squares" aria-label="Your squares">
        for square in @own_squares key (square.job_id, square.number) {
          <OwnSquareLink square={square}/>
        }
      </ul>
    }
    <ul class="jobs">
      for job in @jobs { <JobCard job={job}/> }
    </ul>
    if not @archived.is_empty() { <Archive jobs={@archived}/> }
  </main>
}

view Archive(jobs: [ArchivedJob]) {
  <details>
    <summary>"Archived ({jobs.size})"</summary>
    <ol class="lines">
      for job in jobs {
        <li>
          <a href="/jobs/{job.id}">{job.name}</a>
          <small>{words.job_size(job.grid, job.left_out)}</small>
        </li>
      }
    </ol>
  </details>
}

view OwnSquareLink(square: OwnSquare) {
  <li>
    <a href="/jobs/{square.job_id}/squares/{square.number}">
      <b class={if square.fault is none { "is-in_progress" } else { "is-sent_back" }}>
        {square.number}
      </b>
      <div>
        <p>
          if square.fault is some(note) {
            "Sent back to you: {note}"
          } else {
            "You're tracing this square"
          }
        </p>
        <small>"{square.job_name} · " <RelativeTime at={square.since} is_past={true}/></small>
        if square.is_blocked { <small>"Waiting for a neighbor that's in progress"</small> }
      </div>
    </a>
  </li>
}

view JobCard(job: JobSummary) {
  <li>
    <a class="card" href="/jobs/{job.id}" aria-label={job.name}>
      <MiniMap grid={job.grid} statuses={job.statuses}/>
      <div>
        <h2>{job.name}</h2>
        <small>{words.job_size(job.grid, tally.count(job.statuses, :left_out))}</small>
      </div>
      <TallyBar statuses={job.statuses}/>
      <p class="figures">
        <b>{tally.settled_share(job.statuses)}</b>
        if job.checks_waiting > 0 {
          <span class="badge is-waiting">
            "{job.checks_waiting.with_noun("check", "checks")} waiting"
          </span>
        }
      </p>
    </a>
  </li>
}
