// The shape of a job. Its squares are numbered from 1, along each row from the north-west corner.

// A grid is sent and drawn whole, and squares on a larger one would be too small to pick.
pub const max_side = 40

pub type Length = Int where 1 <= it <= max_side, "Enter a number from 1 to 40."

pub data Grid { rows: Length, columns: Length }

// Where a square is. Rows and columns count from 1.
pub data Spot { row: Length, column: Length }

pub Spot is Ordered

// The border between two squares. `first` is the one to the north or the west.
pub data Edge { first: Spot, second: Spot }

pub Edge is Ordered

pub type Direction = north | east | south | west

// ## Squares

pub fn Grid.square_count(self) -> Int { @rows * @columns }

pub fn Grid.has(self, spot: Spot) -> Bool { spot.row <= @rows and spot.column <= @columns }

pub fn Grid.number_of(self, spot: Spot) -> Int { (spot.row - 1) * @columns + spot.column }

// Returns none if no square has that number.
pub fn Grid.spot_of(self, number: Int) -> Spot? {
  claim (result is none) == (number < 1 or number > @rows * @columns)
  claim if result is some(spot) { @has(spot) and @number_of(spot) == number }

  if number < 1 or number > @square_count() { return none }
  Spot { row: (number - 1) / @columns + 1, column: (number - 1) % @columns + 1 }
}

// Every square, in the order of their numbers.
pub fn Grid.spots(self) -> List<Spot> {
  claim result.size == @rows * @columns
  claim every i, spot in result { @has(spot) and @number_of(spot) == i + 1 }
  claim every spot: Spot { result.has(spot) == @has(spot) }

  var spots = List<Spot>()
  for row in 1..=@rows {
    for column in 1..=@columns {
      invariant every spot: Spot {
        spots.has(spot)
          == (@has(spot) and (spot.row < row or (spot.row == row and spot.column < column)))
      }

      spots.push(Spot { row, column })
    }
  }

  spots
}

// The squares of the block that has these two at opposite corners, in the order of their numbers.
pub fn Grid.block(self, a: Spot, b: Spot) -> List<Spot> {
  claim every spot: Spot {
    result.has(spot)
      == (@has(spot)
        and (a.row <= spot.row <= b.row or b.row <= spot.row <= a.row)
        and (a.column <= spot.column <= b.column or b.column <= spot.column <= a.column))
  }

  @spots().filter(spot => {
    min(a.row, b.row) <= spot.row <= max(a.row, b.row)
      and min(a.column, b.column) <= spot.column <= max(a.column, b.column)
  })
}

// ## Neighbors

// Whether two squares share an edge. Meeting at a corner doesn't count.
pub spec fn share_an_edge(a: Spot, b: Spot) -> Bool {
  (a.row - b.row).abs() + (a.column - b.column).abs() == 1
}

// Returns none past the side of the largest grid.
pub fn Spot.next(self, direction: Direction) -> Spot? {
  match direction {
    :north => Spot { row: try Length.of(@row - 1), column: @column }
    :east => Spot { row: @row, column: try Length.of(@column + 1) }
    :south => Spot { row: try Length.of(@row + 1), column: @column }
    :west => Spot { row: @row, column: try Length.of(@column - 1) }
  }
}

// Visits the squares that would share an edge with this one, on a grid that was large enough. This
// and `has_neighbor` have no loop, so that proofs about the store can see through them.
pub inline fn Spot.each_neighbor(self, visit: fn(Spot)) {
  if @next(:north) is some(north) { visit(north) }
  if @next(:west) is some(west) { visit(west) }
  if @next(:east) is some(east) { visit(east) }
  if @next(:south) is some(south) { visit(south) }
}

pub inline fn Spot.has_neighbor(self, is_it: fn(Spot) -> Bool) -> Bool {
  (@next(:north) is some(north) and is_it(north))
    or (@next(:west) is some(west) and is_it(west))
    or (@next(:east) is some(east) and is_it(east))
    or (@next(:south) is some(south) and is_it(south))
}

pub fn Spot.neighbors(self) -> List<Spot> {
  claim every other: Spot { result.has(other) == share_an_edge(self, other) }
  claim every i in 0..result.size, j in 0..i { result[i] != result[j] }

  var found = List<Spot>()
  @each_neighbor(other => found.push(other))
  found
}

// ## Edges

// The same edge, whichever square is given first.
pub fn Edge.between(a: Spot, b: Spot) -> Edge {
  is_a_first = a.row + a.column < b.row + b.column
  if is_a_first { Edge { first: a, second: b } } else { Edge { first: b, second: a } }
}

// Whether the second square is just east of the first, or just south of it.
pub fn Edge.is_real(self) -> Bool {
  @first.next(:east) == @second or @first.next(:south) == @second
}

pub fn Grid.numbers_of(self, edge: Edge) -> (Int, Int) {
  (@number_of(edge.first), @number_of(edge.second))
}

// How many edges are shared by two squares.
pub fn Grid.edge_count(self) -> Int { @rows * (@columns - 1) + @columns * (@rows - 1) }
