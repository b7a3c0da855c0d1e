// Tells someone to stop tracing the squares that a lead has released from them.
import calls { Seen }
import widgets/relative_time { RelativeTime }
import ../../src/notices { LostSquare }

pub view ReleaseNotices(squares: [LostSquare]) {
  if squares.is_empty() { return }
  <ul class="releases" aria-label="Released from you">
    for lost in squares key (lost.version.job_id, lost.version.number, lost.version.revision) {
      <ReleaseNotice lost={lost}/>
    }
  </ul>
}

view ReleaseNotice(lost: LostSquare) {
  live number = lost.version.number

  <li class="alert danger">
    <div role="alert">
      <p>
        "{lost.lead} released "
        <a href="/jobs/{lost.version.job_id}/squares/{@number}">"square {@number}"</a>
        " of {lost.job_name}. "
        <b>"Stop tracing it."</b>
      </p>
      <small><RelativeTime at={lost.at} is_past={true}/></small>
    </div>
    <button
      class="small"
      aria-label="Dismiss the notice for square {@number} of {lost.job_name}"
      on.click={
        // allow(unchecked-edit): a newer release gets a row of its own.
        await Server.notices.dismiss(Seen.of(lost.version))
      }
    >
      "Dismiss"
    </button>
  </li>
}
