// How many of a job's squares have each status, as a bar and as the map's key.
import ../../src/progress { SquareStatus }
import ./words

pub view TallyBar(statuses: [SquareStatus]) {
  <div class="tally-bar" aria-hidden="true">
    for status in SquareStatus.all {
      <span class="is-{status.name}" style.flex-grow={count(statuses, status)}></span>
    }
  </div>
}

pub view TallyKey(statuses: [SquareStatus]) {
  for status in SquareStatus.all {
    <li>
      <span class="swatch is-{status.name}"></span>
      "{words.status_title(status)} "
      <b>{count(statuses, status).with_commas()}</b>
    </li>
  }
}

// The percentage is rounded down, so it's only 100 when the job is done.
pub fn settled_share(statuses: [SquareStatus]) -> Text {
  "{100 * count(statuses, :settled) / statuses.size}% settled"
}

fn count(statuses: [SquareStatus], status: SquareStatus) -> Int {
  statuses.count(it => it == status)
}
