// What the screens call things.
import ../../share/grid { Direction, Grid }
import ../../src/board { Tile }
import ../../src/progress { SeamStatus, SquareStatus }
import ../../src/roles { Role }

pub table role_title(role: Role) -> Str {
  :analyst  => "Analyst"
  :reviewer => "Reviewer"
  :lead     => "Lead"
}

pub table role_duties(role: Role) -> Str {
  :analyst  => "traces squares"
  :reviewer => "also checks seams"
  :lead     => "also runs jobs and people"
}

pub table status_title(status: SquareStatus) -> Str {
  :settled     => "Settled"
  :finished    => "Finished"
  :in_progress => "In progress"
  :sent_back   => "Sent back"
  :open        => "Open"
  :left_out    => "Left out"
}

pub table seam_title(status: SeamStatus) -> Str {
  :unready => "No check"
  :waiting => "Check waiting"
  :passed  => "Passed"
}

pub const stuck_check = "Nobody on the team can pass this"

pub table direction_title(direction: Direction) -> Str {
  :north => "North"
  :east  => "East"
  :south => "South"
  :west  => "West"
}

// What sending back a square with this many checks would undo.
pub fn checks_lost(count: Int) -> Text {
  match count {
    0 => "It has no checks to cancel."
    1 => "This cancels the check on its edge, and no other."
    else => "This cancels the {count} checks on its edges, and no others."
  }
}

// As in "in progress with Ann", or "open, beside a claim".
pub fn tile_summary(tile: Tile) -> Text {
  status = status_title(tile.status).lower_ascii()
  if tile.is_blocked { return "{status}, beside a claim" }
  if tile.status is :in_progress and tile.analyst is some(holder) {
    return "{status} with {holder.name}"
  }

  status
}

pub fn job_size(grid: Grid, left_out: Int) -> Text {
  squares = (grid.square_count() - left_out).with_noun("square", "squares")
  sides = "{grid.columns} across and {grid.rows} down"
  if left_out == 0 { "{squares}, {sides}" } else { "{squares}, on a grid {sides}" }
}
