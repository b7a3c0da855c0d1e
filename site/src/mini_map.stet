// A small picture of a job's grid.
import ../../share/grid { Grid }
import ../../src/progress { SquareStatus }

// `statuses` is in the order of the squares' numbers.
pub view MiniMap(grid: Grid, statuses: [SquareStatus]) {
  <svg class="mini-map" viewBox="0 0 {grid.columns * 10} {grid.rows * 10}" aria-hidden="true">
    for index, status in statuses key index {
      gap = if status is :settled { 0.0 } else { 0.7 }
      <rect
        class="is-{status.name}"
        x={F64(index % grid.columns * 10) + gap}
        y={F64(index / grid.columns * 10) + gap}
        width={10.0 - 2.0 * gap}
        height={10.0 - 2.0 * gap}
        rx={gap}
      />
    }
  </svg>
}
