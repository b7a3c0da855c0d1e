// One square: who has it, what can be done with it, and how its edges stand.
import icons { Icon }
import router
import widgets/dialog
import widgets/relative_time { RelativeTime }
import widgets/toasts
import ../../src/board { Tile }
import ../../src/squares { Fault, LeftOut, Side, SquareDetail }
import ./deciding { square_decisions }
import ./job_frame { JobFrame }
import ./panel_header { PanelHeader }
import ./sending_back { Candidate, SendingBack }
import ./timeline { Timeline }
import ./words
import ../../src/history

view SquarePanel(job: Text, number: Int) at "/jobs/{job}/squares/{number}" in JobFrame {
  live square = await Server.squares.detail(job, number)
  live entries = await Server.history.of_square(job, number)
  live tile = @square.tile

  <PanelHeader
    job={job}
    title="Square {number}"
    subtitle="Row {@square.row}, column {@square.column}"
  >
    <span class="badge is-{@tile.status.name}">{words.status_title(@tile.status)}</span>
  </PanelHeader>
  <section>
    if @square.left_out is some(left_out) {
      <LeftOutReason left_out={left_out}/>
    } else {
      <Standing tile={@tile}/>
      if @square.fault is some(fault) { <SentBackNote fault={fault}/> }
    }
    if @tile.is_blocked and @square.start_refusal is some(refusal) {
      <p class="alert">{refusal}</p>
    }
    <Actions square={@square}/>
  </section>
  if not @square.sides.is_empty() {
    <section>
      <h3>"Edges"</h3>
      <ul class="lines sides">
        for side in @square.sides key side.neighbor.number {
          <SideLine job={job} number={number} side={side}/>
        }
      </ul>
    </section>
  }
  if not @entries.is_empty() {
    <section><h3>"History"</h3><Timeline job={job} entries={@entries}/></section>
  }
}

view Standing(tile: Tile) {
  analyst = tile.analyst else return

  <p class="standing">
    match tile.status {
      :in_progress => "Claimed by {analyst.name} "
      :finished | :settled => "Finished by {analyst.name} "
      :sent_back | :open | :left_out => "Last traced by {analyst.name}, and reopened "
    }
    <RelativeTime at={analyst.since} is_past={true}/>
  </p>
}

view SentBackNote(fault: Fault) {
  <blockquote class="fault">
    <p class="written">{fault.note}</p>
    <small>
      "Sent back by {fault.reviewer}"
      if fault.beside is some(beside) { ", from the seam with {beside}" }
    </small>
  </blockquote>
}

view LeftOutReason(left_out: LeftOut) {
  <p class="standing">
    "Left out by {left_out.lead} " <RelativeTime at={left_out.at} is_past={true}/>
  </p>
  <blockquote class="reason"><p class="written">{left_out.reason}</p></blockquote>
}

view Actions(square: SquareDetail) {
  live decisions = square_decisions(square)
  live number = square.version.number
  live candidate = Candidate {
    number: @number,
    check_count: square.sides.count(side => side.seam is not :unready),
    fix_myself_refusal: square.take_over_refusal,
  }

  fn release() {
    is_sure = await dialog.confirm(
      "Release square {@number}?",
      detail: "It won't count as finished, and anyone will be able to claim it.",
      accept: "Release it",
    )

    if is_sure { await @decisions.release() }
  }

  fn finish() {
    is_sure = await dialog.confirm(
      "Is square {@number} fully traced?",
      detail: "Its edges will go to review, and only a reviewer can reopen it.",
      accept: "Yes, it's finished",
    )

    if not is_sure { return }
    await @decisions.finish()
    toasts.show("Square {@number} is finished.", kind: :success)
    router.step("/jobs/{square.version.job_id}")
  }

  <SendingBack
    candidates={if square.allowed.has(:send_back) { [@candidate] } else { [] }}
    on.send={await @decisions.send_back(value.note, value.fixer)}
  >
    if square.allowed.any(action => action is :start | :finish | :release) {
      <div class="actions">
        if square.allowed.has(:start) {
          <button class="primary" on.click={await @decisions.claim_square()}>
            "Claim square {@number}"
          </button>
        }
        if square.allowed.has(:finish) {
          <button class="primary" on.click={await finish()}>
            <Icon name={icons.check}/>"Mark finished"
          </button>
        }
        if square.allowed.has(:release) { <button on.click={await release()}>"Release"</button> }
      </div>
    }
  </SendingBack>
}

view SideLine(job: Str, number: Int, side: Side) {
  live other = side.neighbor.number

  <li>
    <span class="direction">{words.direction_title(side.direction)}</span>
    <a href="/jobs/{job}/squares/{@other}">"Square {@other}"</a>
    if side.seam is :unready {
      <small>{words.status_title(side.neighbor.status)}</small>
    } else {
      <a
        class="badge is-{side.seam.name}"
        href="/jobs/{job}/seams/{min(number, @other)}/{max(number, @other)}"
      >
        {words.seam_title(side.seam)}
      </a>
    }
  </li>
}
