// The drawing of a job: a tile for each square, and a stitch across each edge that has a check.
import router
import unicode
import ../../share/grid { Direction, Grid, Spot }
import ../../src/board { Board, Stitch, Tile }
import ../../src/progress { SeamStatus }
import ./picking
import ./words

// In the drawing's own units, each square has a cell of this size, which includes the gap round it.
const cell = 100

// `scale` is how far it's zoomed in. `on.reach` is given the squares that the keyboard has moved
// to, or whose panel has opened.
pub view GridMap(board: Board, my_id: Str, scale: F64, on.reach: List<Int>) {
  live grid = board.grid
  live chosen = chosen_squares()
  live is_picking = picking.is_on()
  live picked = if @is_picking { Set.of(picking.reading(@grid).numbers) } else { Set<Int>() }

  // The Tab key stops at just this square, and the arrow keys move from it.
  var cursor = 1

  task follow_panel {
    restart on @chosen

    await next_draw()
    on.reach(@chosen)
  }

  fn press_square(number: Int) {
    @cursor = number
    if @is_picking {
      picking.pick(@grid, spot_of(@grid, number))
    } else {
      router.step("/jobs/{board.id}/squares/{number}")
    }
  }

  fn move_from(number: Int, direction: Direction) {
    if @grid.spot_of(number)?.next(direction) is some(spot) and @grid.has(spot) {
      @cursor = @grid.number_of(spot)
      Window.focus("square-{@cursor}")
      on.reach([@cursor])
    }
  }

  <svg
    class="grid-map"
    class.picking={@is_picking}
    role="group"
    aria-label="Squares"
    viewBox="-8 -8 {@grid.columns * cell + 16} {@grid.rows * cell + 16}"
    style.max-width="{@grid.columns * 8}rem"
    style.--rows={@grid.rows}
    style.--columns={@grid.columns}
    style.--scale={scale}
  >
    <defs>
      <pattern
        id="hatch"
        width="14"
        height="14"
        patternUnits="userSpaceOnUse"
        patternTransform="rotate(45)"
      >
        <rect width="4" height="14"/>
      </pattern>
    </defs>
    for tile in board.tiles {
      <TileShape
        tile={tile}
        grid={@grid}
        my_id={my_id}
        is_cursor={tile.number == @cursor}
        is_picked={if @is_picking { @picked.has(tile.number) } else { none }}
        on.open={press_square(tile.number)}
        on.move={move_from(tile.number, value)}
        on.tab_in={on.reach([tile.number])}
      />
    }
    // The rings go over the passed seams, but under the waiting ones, which they'd all but hide.
    <Stitches board={board} status={:passed}/>
    for number in @chosen if @grid.spot_of(number) is not none {
      (x, y) = middle_of(@grid, number)
      <rect class="ring" x={x - 47} y={y - 47} width="94" height="94" rx="10"/>
    }
    if @is_picking and picking.corner is some(corner) and @grid.has(corner) {
      (x, y) = middle_of(@grid, @grid.number_of(corner))
      <rect class="ring corner" x={x - 44} y={y - 44} width="88" height="88" rx="10"/>
    }
    <Stitches board={board} status={:waiting}/>
  </svg>
}

view Stitches(board: Board, status: SeamStatus) {
  fn is_settled(number: Int) -> Bool { board.tiles[number - 1].status is :settled }

  for stitch in board.stitches if stitch.status == status key (stitch.first, stitch.second) {
    <StitchShape
      stitch={stitch}
      is_settled={(is_settled(stitch.first), is_settled(stitch.second))}
      grid={board.grid}
      on.open={router.step("/jobs/{board.id}/seams/{stitch.first}/{stitch.second}")}
    />
  }
}

table direction_of(key: Str) -> Direction? {
  "ArrowUp"    => :north
  "ArrowRight" => :east
  "ArrowDown"  => :south
  "ArrowLeft"  => :west
  else         => none
}

// The numbers at the end of the address, which say what the panel is showing.
fn chosen_squares() -> List<Int> {
  segments = router.segments()
  segments[min(3, segments.size)..].filter_map(segment => segment.to_int())
}

// `is_picked` is none unless a lead is choosing squares.
view TileShape(
  tile: Tile,
  grid: Grid,
  my_id: Str,
  is_cursor: Bool,
  is_picked: Bool?,
  on.open,
  on.move: Direction,
  on.tab_in,
) {
  live middle = middle_of(grid, tile.number)
  live is_mine = tile.analyst?.id == my_id

  // Settled squares fill their cells, so that they run together into one area.
  live reach = if tile.status is :settled { 50 } else { 45 }

  fn press(event: KeyEvent) {
    if event.key is "Enter" | " " {
      on.open()
    } else {
      on.move(direction_of(event.key) else return)
    }

    // The frame round the map would pan at the same keys.
    event.stop_propagation()
    event.prevent_default()
  }

  // This isn't `on.focus`, which would also hear the start of a drag, or a return from another
  // window.
  fn lift(event: KeyEvent) {
    if event.key == "Tab" and not (event.ctrl or event.alt or event.meta) { on.tab_in() }
  }

  <g
    id="square-{tile.number}"
    class="tile is-{tile.status.name}"
    class.mine={@is_mine}
    transform="translate({@middle.0} {@middle.1})"
    aria-label="Square {tile.number}: {words.tile_summary(tile)}"
    role="button"
    aria-pressed={is_picked}
    tabindex={if is_cursor { 0 } else { -1 }}
    on.click={on.open()}
    on.keydown={press(event)}
    on.keyup={lift(event)}
  >
    <rect
      class="ground"
      x={-@reach}
      y={-@reach}
      width={2 * @reach}
      height={2 * @reach}
      rx={if @reach == 50 { 0 } else { 8 }}
    />
    if tile.is_blocked {
      <rect class="blocked" x="-45" y="-45" width="90" height="90" rx="8"/>
    }
    if caption(tile, @is_mine) is some(text) {
      <text class="captioned">{tile.number}</text>
      <text class="caption" y="21">{text}</text>
    } else {
      <text>{tile.number}</text>
    }
  </g>
}

fn caption(tile: Tile, is_mine: Bool) -> Text? {
  match tile.status {
    :in_progress => if is_mine { "You" } else { initials(try tile.analyst?.name) }
    :sent_back => "Redo"
    else => none
  }
}

fn initials(name: Str) -> Text {
  var letters = ""
  for word in name.words() {
    if letters.char_count() < 2 and word.chars.first() is some(letter) { letters.push_char(letter) }
  }

  unicode.upper(letters)
}

// The Tab key skips these, since a square's panel has a link to each of its seams.
view StitchShape(stitch: Stitch, is_settled: (Bool, Bool), grid: Grid, on.open) {
  live ends = (middle_of(grid, stitch.first), middle_of(grid, stitch.second))
  live turn = if @ends.0.0 == @ends.1.0 { 90 } else { 0 }

  <g
    class="stitch is-{stitch.status.name}"
    transform="translate({(@ends.0.0 + @ends.1.0) / 2} {(@ends.0.1 + @ends.1.1) / 2}) rotate({@turn})"
    aria-label="Seam {stitch.first}–{stitch.second}: {stitch.status.name}"
    role="button"
    tabindex="-1"
    on.click={on.open()}
    on.keydown.enter={on.open()}
  >
    <rect class="target" x="-14" y="-28" width="28" height="56"/>
    if stitch.status is :waiting {
      <rect class="thread" x="-9" y="-22" width="18" height="44" rx="9"/>
    } else if not (is_settled.0 and is_settled.1) {
      // This closes the gap between the squares. A settled one has filled its half already.
      (from, to) = (if is_settled.0 { 0 } else { -5 }, if is_settled.1 { 0 } else { 5 })
      <rect class="thread" x={from} y="-34" width={to - from} height="68"/>
    }
  </g>
}

fn spot_of(grid: Grid, number: Int) -> Spot {
  grid.spot_of(number) else panic("the server numbers by the same grid")
}

fn middle_of(grid: Grid, number: Int) -> (Int, Int) {
  Spot { row, column } = spot_of(grid, number)
  (column * cell - cell / 2, row * cell - cell / 2)
}
