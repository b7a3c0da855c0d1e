// A job's map. The screens inside this layout are the panel beside it.
import icons { Icon }
import router
import extra/zoomable { Zoom, Zoomable }
import ../../src/account
import ../../src/board { Board }
import ../../src/notices
import ./grid_map { GridMap }
import ./layout { Shell }
import ./panning
import ./release_notices { ReleaseNotices }
import ./tally { TallyBar, TallyKey }
import ./words

pub view JobFrame(job: Text, children: view()) at "/jobs/{job}" in Shell {
  live board = await Server.board.show(job)
  live me = await Server.account.me()
  live lost_squares = await Server.notices.list()
  live panel_address = router.shown_url()
  var zoom = Zoom()

  // The panels take turns in one element, which would stay scrolled.
  task start_at_top {
    restart on @panel_address

    _ = await Window.next_frame()  // By then, Back has restored where it was scrolled to.
    Window.scroll("panel", 0, 0)
  }

  <title>{@board.details.name}</title>
  <main id="job" class="job">
    <section class="map-side">
      <JobHeader board={@board} is_lead={@me.role is :lead}/>
      <div class="map" style.--shape={F64(@board.grid.rows) / F64(@board.grid.columns)}>
        <Zoomable label="Map of the job" fills={true} zoom={edit @zoom}>
          <GridMap
            board={@board}
            my_id={@me.id}
            scale={@zoom.scale}
            on.reach={@zoom = panning.showing(@zoom, value)}
          />
        </Zoomable>
      </div>
      <MapKey board={@board}/>
    </section>
    <aside id="panel" class="panel">
      <ReleaseNotices squares={@lost_squares.filter(lost => lost.version.job_id == job)}/>
      if @board.is_archived {
        <p class="alert warning">"This job is archived, so nothing in it can change."</p>
      }
      children()
    </aside>
  </main>
}

view JobHeader(board: Board, is_lead: Bool) {
  live statuses = board.tiles.map(tile => tile.status)
  live passed = board.stitches.count(stitch => stitch.status is :passed)
  live seams = tally.seam_count(board.grid, @statuses)

  <header>
    <hgroup>
      <h1>{board.details.name}</h1>
      <p>{words.job_size(board.grid, tally.count(@statuses, :left_out))}</p>
    </hgroup>
    <div class="headway">
      <p>
        <b>{tally.settled_share(@statuses)}</b>
        <span>"{@passed.with_commas()} of {@seams.with_noun("seam", "seams")} passed"</span>
      </p>
      <TallyBar statuses={@statuses}/>
    </div>
    <nav class="row" aria-label="Job">
      <a class="button ghost" href="/jobs/{board.id}/history">
        <Icon name={icons.history}/>"History"
      </a>
      if is_lead {
        <a class="button ghost" href="/jobs/{board.id}/settings">
          <Icon name={icons.settings}/>"Settings"
        </a>
      }
    </nav>
  </header>
}

view MapKey(board: Board) {
  live waiting = board.stitches.count(stitch => stitch.status is :waiting)

  <ul class="key" aria-label="Key">
    <TallyKey statuses={board.tiles.map(tile => tile.status)}/>
    <li><span class="swatch is-open hatched"></span>"Beside a claim"</li>
    <li>
      <span class="swatch pill is-waiting"></span>"Checks waiting " <b>{@waiting.with_commas()}</b>
    </li>
    <li><span class="swatch joined"></span>"Seam passed"</li>
  </ul>
}
