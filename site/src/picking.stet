// The squares that a lead is choosing to leave out or bring back. These vars aren't a view's, since
// the map and its panel share them, and a layout can pass nothing to its screens.
import router
import ../../share/grid { Grid, Spot }
import ../../share/ranges { Reading }

// The choice is just what this says, so the field and the map can't disagree.
pub var typed = ""

pub var is_by_block = false

// Where a block starts, until its opposite corner is picked.
pub var corner: Spot? = none

// The panel that the choice was made in, as its address's segments.
var panel: List<Text> = []

// Whether the panel beside the map is one for choosing squares.
pub fn is_on() -> Bool { router.segments() is [_, _, "leave-out" | "bring-back"] }

pub fn reading(grid: Grid) -> Reading { ranges.parse(@typed, grid) }

pub fn enter(text: Str) { @typed = text }

pub fn set_by_block(is_on: Bool) {
  @is_by_block = is_on
  @corner = none
}

// Adds a square or a block to the choice, or takes it off if it's all chosen already.
pub fn pick(grid: Grid, spot: Spot) {
  if @is_by_block and @corner is none {
    @corner = spot
    return
  }

  block = grid.block(@corner else spot, spot).map(it => grid.number_of(it))
  (chosen, in_block) = (reading(grid).numbers, Set.of(block))
  others = chosen.filter(number => not in_block.has(number))
  was_all_chosen = others.size + block.size == chosen.size
  @typed = ranges.format(if was_all_chosen { others } else { (others + block).sorted() }, "-")
  @corner = none
}

// Opens a panel for choosing, with nothing chosen.
pub fn begin(job: Str, page: Literal) {
  start_over(["jobs", job, page])
  router.step("/jobs/{job}/{page}")
}

// Keeps the choice if it was made in the panel that's now showing, as after a link and Back.
pub fn resume() {
  if @panel != router.segments() { start_over(router.segments()) }
}

pub fn end(job: Str) {
  start_over([])
  router.step("/jobs/{job}")
}

fn start_over(segments: List<Text>) {
  @panel = segments
  @typed = ""
  set_by_block(false)
}
