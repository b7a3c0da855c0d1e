test "a job's seams are the edges between two squares that are in it" (grid: Grid, out: Set<u8>) {
  statuses = grid.spots().map(spot => {
    if out.has(u8.wrap(grid.number_of(spot))) { SquareStatus.left_out } else { SquareStatus.open }
  })

  in_job = Set.of(grid.spots().filter(spot => statuses[grid.number_of(spot) - 1] is :open))
  var ends = 0
  for spot in in_job { ends += spot.neighbors().count(other => in_job.has(other)) }
  expect 2 * seam_count(grid, statuses) == ends
}
