// The shape of a job.

// A grid is sent and drawn whole, and squares on a larger one would be too small to pick.
pub const max_side = 40

pub type Length = Int where 1 <= it <= max_side, "Enter a number from 1 to 40."

pub data Grid { rows: Length, columns: Length }

pub fn Grid.square_count(self) -> Int { @rows * @columns }
