// One seam, where a reviewer passes its check or sends one of its two squares back.
import icons { Icon }
import router
import widgets/relative_time { RelativeTime }
import ../../src/seams { Half, SeamDetail }
import ../../src/stuck
import ./deciding { seam_decisions }
import ./job_frame { JobFrame }
import ./panel_header { PanelHeader }
import ./sending_back { Candidate, Request, SendingBack }
import ./words

view SeamPanel(
  job: Text,
  first: Int,
  second: Int,
) at "/jobs/{job}/seams/{first}/{second}" in JobFrame {
  live seam = await Server.seams.detail(job, first, second)
  live stuck_checks = await Server.stuck.of_job(job)
  live status = @seam.version.status
  live edge_name = if @seam.is_stacked { "south" } else { "east" }
  live left_out = [@seam.halves.0.tile, @seam.halves.1.tile]
    .filter(tile => tile.status is :left_out)
    .map(tile => tile.number)

  <PanelHeader
    job={job}
    title="Seam {first}–{second}"
    subtitle="The {@edge_name} edge of square {first}"
  >
    <span class="badge is-{@status.name}">
      if @left_out.is_empty() { {words.seam_title(@status)} } else { "No seam" }
    </span>
  </PanelHeader>
  <div class="pair" class.stacked={@seam.is_stacked}>
    <HalfCard job={job} half={@seam.halves.0}/>
    <span class="joint is-{@status.name}"></span>
    <HalfCard job={job} half={@seam.halves.1}/>
  </div>
  <section>
    <Standing seam={@seam} left_out={@left_out}/>
    // The list can be a moment behind the seam.
    if @status is :waiting and @stuck_checks.has((first, second)) {
      <p class="alert warning">{words.stuck_check}</p>
    }
    <Verdict seam={@seam}/>
  </section>
  if @seam.next is some((next_first, next_second)) {
    <button
      class={if @seam.pass_refusal is none { "ghost" } else { "primary" }}
      on.click={router.step("/jobs/{job}/seams/{next_first}/{next_second}")}
    >
      "Next check: {next_first}–{next_second}"
      <Icon name={icons.arrow_right}/>
    </button>
  }
}

view HalfCard(job: Str, half: Half) {
  live tile = half.tile

  <a class="half is-{@tile.status.name}" href="/jobs/{job}/squares/{@tile.number}">
    <b>"Square {@tile.number}"</b>
    <small>
      if @tile.status is :finished | :settled and @tile.analyst is some(analyst) {
        {analyst.name}
      } else {
        {words.status_title(@tile.status)}
      }
    </small>
  </a>
}

// `left_out` has the numbers of those of its squares that are.
view Standing(seam: SeamDetail, left_out: [Int]) {
  <p class="standing">
    if seam.since is some(since) {
      if seam.passed_by is some(reviewer) { "Passed by {reviewer} " } else { "Opened " }
      <RelativeTime at={since} is_past={true}/>
    } else if left_out is [number] {
      "There's no seam here, since square {number} is left out."
    } else if left_out is [first, second] {
      "There's no seam here, since squares {first} and {second} are left out."
    } else {
      "A check opens here when both squares are finished."
    }
  </p>
}

view Verdict(seam: SeamDetail) {
  live decisions = seam_decisions(seam)
  live candidates = [seam.halves.0, seam.halves.1].map(half => Candidate {
    number: half.tile.number,
    check_count: half.check_count,
    fix_myself_refusal: half.take_over_refusal,
  })

  fn send_back(request: Request) {
    Request { number, note, fixer } = request
    await @decisions.send_back(number, note, fixer)
    if fixer is :myself { router.step("/jobs/{seam.version.job_id}/squares/{number}") }
  }

  <SendingBack
    candidates={if seam.may_send_back { @candidates } else { [] }}
    on.send={await send_back(value)}
  >
    if seam.pass_refusal is none {
      <div class="actions">
        <button class="primary" on.click={await @decisions.pass()}>
          <Icon name={icons.check}/>
          "Pass: the roads meet"
        </button>
      </div>
    } else if seam.version.status is :waiting and seam.pass_refusal is some(refusal) {
      <p class="alert">{refusal}</p>
    }
  </SendingBack>
}
