// What's beside a job's map while nothing on it is chosen.
import calls
import icons { Icon }
import router
import widgets/relative_time { RelativeTime }
import ../../share/grid { Grid }
import ../../src/account
import ../../src/board { Board, Tile }
import ../../src/history
import ../../src/stuck
import ../../src/work { Openings }
import ./job_frame { JobFrame }
import ./picking
import ./timeline { Timeline }
import ./words

const latest_count = 5

view OverviewPanel(job: Text) at "/jobs/{job}" in JobFrame {
  live board = await Server.board.show(job)
  live me = await Server.account.me()
  live openings = await Server.work.openings(job)
  live stuck_checks = await Server.stuck.of_job(job)
  live latest = await Server.history.of_job(job, none)

  // The squares that are with someone, or waiting for them. The longest wait comes first.
  live pending = @board.tiles
    .filter(tile => tile.status is :in_progress | :sent_back)
    .sorted_by(tile => tile.analyst?.since else Moment.epoch())

  if not @board.is_archived {
    <NextSteps board={@board} openings={@openings} is_analyst={@me.role is :analyst}/>
  }
  if @me.role is not :analyst { <StuckWarning job={job} checks={@stuck_checks}/> }
  <SquareFinder job={job} grid={@board.grid}/>
  if @me.role is :lead and not @board.is_archived { <LeaveOutButtons board={@board}/> }
  <TileList title="Your squares" job={job} tiles={@pending.filter(it => it.analyst?.id == @me.id)}/>
  if not @board.details.instructions.is_blank() {
    <section>
      <h3>"Instructions"</h3>
      <p class="written">{@board.details.instructions}</p>
    </section>
  }
  <TileList title="With others" job={job} tiles={@pending.filter(it => it.analyst?.id != @me.id)}/>
  <section>
    <h3>"Latest"</h3>
    <Timeline job={job} entries={@latest.entries[..min(latest_count, @latest.entries.size)]}/>
  </section>
}

view NextSteps(board: Board, openings: Openings, is_analyst: Bool) {
  <section class="next-steps">
    if openings.first_check is some((first, second)) {
      <a class="button primary" href="/jobs/{board.id}/seams/{first}/{second}">
        <Icon name={icons.scan_search}/>
        "Review {openings.check_count.with_noun("check", "checks")}"
      </a>
    }
    if openings.has_free_square {
      <button
        class.primary={is_analyst}
        on.click={
          number = await Server.work.start_next(board.id)
          router.step("/jobs/{board.id}/squares/{number}")
        }
      >
        <Icon name={icons.square_pen}/>
        "Claim the next square"
      </button>
    } else if board.tiles.all(tile => tile.status is :settled | :left_out) {
      <p class="alert success">
        "This job is settled. Every square in it is finished, and every seam has passed."
      </p>
    } else if board.tiles.any(tile => tile.is_blocked) {
      <p class="alert">"Every square that's left is beside one that's in progress."</p>
    } else {
      <p class="alert">"There are no squares left to claim."</p>
    }
  </section>
}

view StuckWarning(job: Str, checks: [(Int, Int)]) {
  (first, second) = checks.first() else return

  <div class="alert warning stuck">
    <p>
      <b>"{checks.size.with_noun("check is", "checks are")} stuck"</b>
      if checks.size == 1 { ", at " } else { ", starting with " }
      <a href="/jobs/{job}/seams/{first}/{second}">"seam {first}–{second}"</a>
      ". Nobody on the team can pass {if checks.size == 1 { "it" } else { "them" }}. "
      "A lead can add another reviewer."
    </p>
  </div>
}

// On a large map, a number is quicker to type than to find.
view SquareFinder(job: Str, grid: Grid) {
  fn go_to(number: Int) {
    if grid.spot_of(number) is none {
      fail calls.invalid("Enter a number from 1 to {grid.square_count()}.", field: "number")
    }

    router.step("/jobs/{job}/squares/{number}")
  }

  <form class="row finder" data-never-store="" on.submit={go_to(form)}>
    <div>
      <input
        name="number"
        inputmode="numeric"
        aria-label="Square number"
        placeholder="Pick on the map, or type a number"
        required
      />
    </div>
    <button>"Go"</button>
  </form>
}

view LeaveOutButtons(board: Board) {
  <div class="actions">
    <button on.click={picking.begin(board.id, "leave-out")}>"Leave out squares…"</button>
    if board.tiles.any(tile => tile.status is :left_out) {
      <button on.click={picking.begin(board.id, "bring-back")}>"Bring back…"</button>
    }
  </div>
}

view TileList(title: Str, job: Str, tiles: [Tile]) {
  if tiles.is_empty() { return }
  <section aria-label={title}>
    <h3>{title}</h3>
    <ul class="lines">
      for tile in tiles {
        analyst = tile.analyst else continue
        <li>
          <div>
            <a href="/jobs/{job}/squares/{tile.number}">"Square {tile.number}"</a>
            <small>"{analyst.name} · " <RelativeTime at={analyst.since} is_past={true}/></small>
          </div>
          <span class="badge is-{tile.status.name}">{words.status_title(tile.status)}</span>
        </li>
      }
    </ul>
  </section>
}
