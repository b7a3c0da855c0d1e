// Compares the real steps with a plain model of the brief, on a grid of three by two. The model
// shares no code with them: it has its edges written out, and goes by the squares' numbers.
import server/saved_state
import ../share/grid { Grid }
import ./board
import ./progress { SquareStatus }
import ./roles { Role }
import ./state { with_job }

//     1 2 3
//     4 5 6
const small = Grid { rows: 2, columns: 3 }
const edges: List<(Int, Int)> = [(1, 2), (1, 4), (2, 3), (2, 5), (3, 6), (4, 5), (5, 6)]

table Person | role: Role {
  ann        | :analyst
  bo         | :analyst
  rita       | :reviewer
  lea        | :lead
}

type Number = Int where 1 <= it <= 6
type EdgeIndex = Int where 0 <= it < 7
type Move = start(Number) | release(Number) | finish(Number) | send_back(Number) | pass(EdgeIndex)

data Model {
  holders: Map<Int, Person> = Map(),
  tracers: Map<Int, Person> = Map(),
  sent_back: Set<Int> = Set(),
  passed: Set<(Int, Int)> = Set(),
}

fn edges_of(number: Int) -> List<(Int, Int)> {
  edges.filter(((a, b)) => number == a or number == b)
}

fn Model.has_check(self, edge: (Int, Int)) -> Bool { @tracers.has(edge.0) and @tracers.has(edge.1) }

fn Model.allows(self, person: Person, move: Move) -> Bool {
  match move {
    :start(number) => not @tracers.has(number)
      and edges_of(number).all(((a, b)) => not @holders.has(a) and not @holders.has(b))
    :release(number) => @holders.get(number) == person or (@holders.has(number) and person is :lea)
    :finish(number) => @holders.get(number) == person
    :send_back(number) => person is :rita | :lea and @tracers.has(number)
    :pass(index) => {
      (a, b) = edges[index]
      person is :rita | :lea
        and @has_check((a, b))
        and not @passed.has((a, b))
        and @tracers.get(a) != person
        and @tracers.get(b) != person
    }
  }
}

fn Model.make(edit self, person: Person, move: Move) {
  match move {
    :start(number) => @holders[number] = person
    :release(number) => _ = @holders.swap_remove(number)
    :finish(number) => {
      _ = @holders.swap_remove(number)
      _ = @sent_back.swap_remove(number)
      @tracers[number] = person
    }
    :send_back(number) => {
      _ = @tracers.swap_remove(number)
      _ = @sent_back.add(number)
      for edge in edges_of(number) { _ = @passed.swap_remove(edge) }
    }
    :pass(index) => _ = @passed.add(edges[index])
  }
}

fn Model.status(self, number: Int) -> SquareStatus {
  if @holders.has(number) { return :in_progress }
  if @sent_back.has(number) { return :sent_back }
  if not @tracers.has(number) { return :open }
  if edges_of(number).all(edge => @passed.has(edge)) { :settled } else { :finished }
}

// ## The real thing

fn at(number: Int) -> Spot { small.spot_of(number) else panic("no such square") }
fn edge_at(edge: (Int, Int)) -> Edge { Edge { first: at(edge.0), second: at(edge.1) } }

fn square_now(db: State, number: Int) -> Seen<SquareVersion> {
  Seen.of(versions.of_square(db, "job", number).1)
}

fn seam_now(db: State, index: EdgeIndex) -> Seen<SeamVersion> {
  Seen.of(versions.of_seam(db, "job", edges[index].0, edges[index].1).1)
}

fn make_real(edit db: State, edit tx: Tx, move: Move) {
  match move {
    :start(number) => start(edit db, edit tx, "job", at(number))
    :release(number) => release(edit db, edit tx, square_now(db, number))
    :finish(number) => finish(edit db, edit tx, square_now(db, number))
    :send_back(number) => send_back(edit db, edit tx, square_now(db, number), "A gap.")
    :pass(index) => pass(edit db, edit tx, seam_now(db, index))
  }
}

fn make_in_both(edit db: State, edit model: Model, person: Person, move: Move) {
  before = copy db

  // A fake Tx makes its ids from the time, so each step needs a later one.
  now = Moment.epoch() + 1s * db.events.size()
  var tx = saved_state.fake_tx(person.name, now, person.role.rank())
  is_refused = make_real(edit db, edit tx, move) fails _
  expect is_refused != model.allows(person, move)
  if not is_refused { model.make(person, move) }
  saved_state.run_rules(before, db, edit tx)
  expect tx.broken_rule is none

  for number in 1..=6 {
    tile = board.tile(db, "job", small, at(number))
    expect tile.status == model.status(number)
    is_unclaimed = tile.status is :open | :sent_back
    expect tile.is_blocked == (is_unclaimed and not model.allows(person, :start(number)))
  }

  for edge in edges {
    status = progress.seam_status(db, "job", edge_at(edge))
    expect (status is not :unready) == model.has_check(edge)
    expect (status is :passed) == model.passed.has(edge)
  }
}

// Random moves alone would seldom get as far as a check, so some squares are traced first.
test "any moves by anyone do what the model does" (
  traced: List<(Person, Number)>,
  moves: List<(Person, Move)>,
) {
  var db = with_job("job", small), model = Model {}
  for (person, number) in traced {
    make_in_both(edit db, edit model, person, :start(number))
    make_in_both(edit db, edit model, person, :finish(number))
  }

  for (person, move) in moves { make_in_both(edit db, edit model, person, move) }
}
