// How many of a job's squares have each status, as a bar and as the map's key.
import ../../share/grid { Grid }
import ../../src/progress { SquareStatus }
import ./words

pub view TallyBar(statuses: [SquareStatus]) {
  <div class="tally-bar" aria-hidden="true">
    for status in SquareStatus.all if status is not :left_out {
      <span class="is-{status.name}" style.flex-grow={count(statuses, status)}></span>
    }
  </div>
}

pub view TallyKey(statuses: [SquareStatus]) {
  for status in SquareStatus.all {
    <li>
      <span class="swatch is-{status.name}"></span>
      "{words.status_title(status)} "
      <b>{count(statuses, status).with_commas()}</b>
    </li>
  }
}

// The percentage is rounded down, so it's only 100 when the job is done.
pub fn settled_share(statuses: [SquareStatus]) -> Text {
  "{100 * count(statuses, :settled) / (statuses.size - count(statuses, :left_out))}% settled"
}

// How many edges are shared by two squares that are in the job. `statuses` is in the order of the
// squares' numbers.
pub fn seam_count(grid: Grid, statuses: [SquareStatus]) -> Int {
  var seams = 0
  for index, status in statuses {
    if status is :left_out { continue }
    if index % grid.columns > 0 and statuses[index - 1] is not :left_out { seams += 1 }
    if index >= grid.columns and statuses[index - grid.columns] is not :left_out { seams += 1 }
  }

  seams
}

pub fn count(statuses: [SquareStatus], status: SquareStatus) -> Int {
  statuses.count(it => it == status)
}
