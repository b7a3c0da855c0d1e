const wide = Grid { rows: 3, columns: 4 }

fn neighbors_on(grid: Grid, spot: Spot) -> List<Spot> {
  spot.neighbors().filter(other => grid.has(other))
}

fn neighbors_of(grid: Grid, number: Int) -> List<Int> {
  spot = grid.spot_of(number) else panic("no such square")
  neighbors_on(grid, spot).map(other => grid.number_of(other))
}

test "squares are numbered along each row" {
  expect wide.spot_of(7) == Spot { row: 2, column: 3 }
  expect wide.spots().map(spot => wide.number_of(spot)) == [1, 2, 3, 4, 5, 6, 7, 8, 9, 10, 11, 12]
  expect wide.spot_of(each(-1, 0, 13, Int.max_value())) is none
}

test "neighbors share an edge, so the end of a row isn't next to the start of another" {
  expect neighbors_of(wide, 6) == [2, 5, 7, 10]
  expect neighbors_of(wide, 4) == [3, 8]
  expect neighbors_of(wide, 5) == [1, 6, 9]
  expect neighbors_of(Grid { rows: 1, columns: 1 }, 1).is_empty()
  expect neighbors_of(Grid { rows: 40, columns: 40 }, 1_600) == [1_560, 1_599]
}

test "each shared edge is counted once" (grid: Grid) {
  edges = grid.spots().flat_map(spot => neighbors_on(grid, spot).map(it => Edge.between(spot, it)))
  expect edges.all(edge => edge.is_real())
  expect Set.of(edges).size == grid.edge_count()
}
