// Compares the real steps with a plain model of the brief, on a grid of three by two. The model
// shares no code with them: it has its edges written out, and goes by the squares' numbers.
import server/saved_state
import ../share/grid { Grid }
import ./board
import ./progress { SquareStatus }
import ./roles { Role }
import ./state { with_job }

//     1 2 3
//     4 5 6
const small = Grid { rows: 2, columns: 3 }
const edges: List<(Int, Int)> = [(1, 2), (1, 4), (2, 3), (2, 5), (3, 6), (4, 5), (5, 6)]

table Person | role: Role {
  ann        | :analyst
  bo         | :analyst
  rita       | :reviewer
  lea        | :lead
}

type Number = Int where 1 <= it <= 6
type EdgeIndex = Int where 0 <= it < 7

type Move =
  | claim(Number)
  | release(Number)
  | finish(Number)
  | send_back(Number, Fixer)
  | pass(EdgeIndex)
  | send_back_from_seam(EdgeIndex, is_first: Bool, Fixer)
  | leave_out(List<Number>)
  | bring_back(List<Number>)

data Model {
  holders: Map<Int, Person> = Map(),
  tracers: Map<Int, Person> = Map(),
  sent_back: Set<Int> = Set(),
  passed: Set<(Int, Int)> = Set(),
  notices: Set<(Person, Int)> = Set(),
  left_out: Set<Int> = Set(),

  // By square, how often it has changed, and how often it had when it was last sent back.
  changes: Map<Int, Int> = Map(),
  changes_at_sending_back: Map<Int, Int> = Map(),

  // What has changed since the screens were last brought up to date.
  moved: Set<Int> = Set(),
  newly_passed: Set<(Int, Int)> = Set(),
}

fn edges_of(number: Int) -> List<(Int, Int)> {
  edges.filter(((a, b)) => number == a or number == b)
}

fn Model.has_check(self, edge: (Int, Int)) -> Bool { @tracers.has(edge.0) and @tracers.has(edge.1) }

fn Model.has_room_for(self, number: Int) -> Bool {
  edges_of(number).all(((a, b)) => not @holders.has(a) and not @holders.has(b))
}

fn Model.allows(self, person: Person, move: Move) -> Bool {
  match move {
    :claim(number) =>
      not @tracers.has(number) and not @left_out.has(number) and @has_room_for(number)
    :release(number) => @holders.get(number) == person or (@holders.has(number) and person is :lea)
    :finish(number) => @holders.get(number) == person
    :send_back(number, fixer) => person is :rita | :lea
      and @tracers.has(number)
      and (fixer is :anyone or @has_room_for(number))
    :pass(index) => {
      (a, b) = edges[index]
      person is :rita | :lea
        and @has_check((a, b))
        and not @passed.has((a, b))
        and @tracers.get(a) != person
        and @tracers.get(b) != person
    }
    :send_back_from_seam(index, is_first, fixer) =>
      @has_check(edges[index]) and @allows(person, :send_back(end_of(index, is_first), fixer))
    :leave_out(numbers) => person is :lea
      and numbers.all(number => not @holders.has(number) and not @tracers.has(number))
      and numbers.any(number => not @left_out.has(number))
      and [1, 2, 3, 4, 5, 6].any(number => not numbers.has(number) and not @left_out.has(number))
    :bring_back(numbers) => person is :lea and numbers.any(number => @left_out.has(number))
  }
}

// A claim, a leaving out and a bringing back are judged by how things are now, whatever the screen
// showed.
fn Model.is_behind(self, move: Move) -> Bool {
  match move {
    :claim(_) | :leave_out(_) | :bring_back(_) => false
    :release(number) | :finish(number) | :send_back(number, _) => @moved.has(number)
    :pass(index) | :send_back_from_seam(index, _, _) => {
      (a, b) = edges[index]
      @moved.has(a) or @moved.has(b) or @newly_passed.has((a, b))
    }
  }
}

fn end_of(index: EdgeIndex, is_first: Bool) -> Number {
  if is_first { edges[index].0 } else { edges[index].1 }
}

fn Model.make(edit self, person: Person, move: Move) {
  if move is :claim(number) | :release(number) | :finish(number) | :send_back(number, _) {
    _ = @moved.add(number)
    @changes.get_or_insert(number, 0) += 1
  }

  match move {
    :claim(number) => {
      @holders[number] = person
      _ = @notices.swap_remove((person, number))
    }
    :release(number) => if @holders.swap_remove(number) is some(holder) and holder != person {
      _ = @notices.add((holder, number))
    }
    :finish(number) => {
      _ = @holders.swap_remove(number)
      _ = @sent_back.swap_remove(number)
      @tracers[number] = person
    }
    :send_back(number, fixer) => {
      _ = @tracers.swap_remove(number)
      _ = @sent_back.add(number)
      @changes_at_sending_back[number] = @changes.get(number) else panic("it has just changed")
      for edge in edges_of(number) { _ = @passed.swap_remove(edge) }
      if fixer is :myself { @make(person, :claim(number)) }
    }
    :pass(index) => {
      _ = @passed.add(edges[index])
      _ = @newly_passed.add(edges[index])
    }
    :send_back_from_seam(index, is_first, fixer) =>
      @make(person, :send_back(end_of(index, is_first), fixer))
    :leave_out(numbers) => for number in numbers { _ = @left_out.add(number) }
    :bring_back(numbers) => for number in numbers { _ = @left_out.swap_remove(number) }
  }
}

fn Model.status(self, number: Int) -> SquareStatus {
  if @left_out.has(number) { return :left_out }
  if @holders.has(number) { return :in_progress }
  if @sent_back.has(number) { return :sent_back }
  if not @tracers.has(number) { return :open }
  seams = edges_of(number).filter(((a, b)) => not @left_out.has(a) and not @left_out.has(b))
  if seams.all(edge => @passed.has(edge)) { :settled } else { :finished }
}

// ## The real thing

fn at(number: Int) -> Spot { small.spot_of(number) else panic("no such square") }
fn edge_at(edge: (Int, Int)) -> Edge { Edge { first: at(edge.0), second: at(edge.1) } }

fn seen_square(screen: State, number: Int) -> Seen<SquareVersion> {
  Seen.of(versions.of_square(screen, "job", number).1)
}

fn seen_seam(screen: State, index: EdgeIndex) -> Seen<SeamVersion> {
  Seen.of(versions.of_seam(screen, "job", edges[index].0, edges[index].1).1)
}

// `screen` is the store as the person last saw it.
fn make_real(edit db: State, edit tx: Tx, screen: State, move: Move) {
  match move {
    :claim(number) => claim_square(edit db, edit tx, "job", at(number))
    :release(number) => release(edit db, edit tx, seen_square(screen, number))
    :finish(number) => finish(edit db, edit tx, seen_square(screen, number))
    :send_back(number, fixer) =>
      send_back(edit db, edit tx, seen_square(screen, number), "A gap.", fixer)
    :pass(index) => pass(edit db, edit tx, seen_seam(screen, index))
    :send_back_from_seam(index, is_first, fixer) => send_back_from_seam(
      edit db,
      edit tx,
      seen_seam(screen, index),
      end_of(index, is_first),
      "A gap.",
      fixer,
    )
    :leave_out(numbers) =>
      _ = leave_out(edit db, edit tx, "job", Set.of(numbers.map(it => at(it))), "Sea")
    :bring_back(numbers) =>
      _ = bring_back(edit db, edit tx, "job", Set.of(numbers.map(it => at(it))))
  }
}

// Everyone decides from the same screen, as they would in a race, and this is the order in which
// their moves reach the store.
fn make_together(edit db: State, edit model: Model, moves: [(Person, Move)]) {
  screen = copy db
  model.moved = Set()
  model.newly_passed = Set()
  for (person, move) in moves { make_in_both(edit db, edit model, screen, person, move) }
}

fn make_in_both(edit db: State, edit model: Model, screen: State, person: Person, move: Move) {
  before = copy db

  // A fake Tx makes its ids from the time, so each step needs a later one.
  now = Moment.epoch() + 1s * db.events.size()
  var tx = saved_state.fake_tx(person.name, now, person.role.rank())
  is_refused = make_real(edit db, edit tx, screen, move) fails _
  expect is_refused == (model.is_behind(move) or not model.allows(person, move))
  if not is_refused { model.make(person, move) }
  saved_state.run_rules(before, db, edit tx)
  expect tx.broken_rule is none

  for number in 1..=6 {
    tile = board.tile(db, "job", small, at(number))
    expect tile.status == model.status(number)
    if model.holders.get(number) is some(holder) { expect tile.analyst?.id == holder.name }
    expect db.revision("job", at(number)) == (model.changes.get(number) else 0)
    expect versions.last_sent_back(db, "job", at(number))
      == (model.changes_at_sending_back.get(number) else 0)
    is_unclaimed = tile.status is :open | :sent_back
    expect tile.is_blocked == (is_unclaimed and not model.allows(person, :claim(number)))
    for holder in Person.all {
      expect db.notices.has((holder.name, "job", at(number))) == model.notices.has((holder, number))
    }
  }

  for edge in edges {
    status = progress.seam_status(db, "job", edge_at(edge))
    expect (status is not :unready) == model.has_check(edge)
    expect (status is :passed) == model.passed.has(edge)
  }
}

// Random moves alone would seldom get as far as a check, so some squares are traced first.
test "any moves by anyone do what the model does" (
  traced: List<(Person, Number)>,
  moves: List<(Person, Move)>,
) {
  var db = with_job("job", small), model = Model {}
  for (person, number) in traced { trace_in_both(edit db, edit model, person, number) }
  for one in moves { make_together(edit db, edit model, [one]) }
}

// These are mostly accepted, so they reach the odd positions that moves by anyone seldom do.
type Turn =
  | traced(Number)
  | passed(EdgeIndex)
  | returned(Number)
  | fixed(Number)
  | out(Number, Number)
  | back(Number)

test "work among squares that keep being left out does what the model does" (turns: List<Turn>) {
  var db = with_job("job", small), model = Model {}
  for turn in turns {
    match turn {
      :traced(number) => trace_in_both(edit db, edit model, :ann, number)
      :passed(index) => make_together(edit db, edit model, [(:rita, :pass(index))])
      :returned(number) =>
        make_together(edit db, edit model, [(:rita, :send_back(number, :anyone))])
      :fixed(number) => {
        make_together(edit db, edit model, [(:lea, :send_back(number, :myself))])
        make_together(edit db, edit model, [(:lea, :finish(number))])
      }
      :out(a, b) => make_together(edit db, edit model, [(:lea, :leave_out([a, b]))])
      :back(number) => make_together(edit db, edit model, [(:lea, :bring_back([number]))])
    }
  }
}

fn trace_in_both(edit db: State, edit model: Model, person: Person, number: Number) {
  make_together(edit db, edit model, [(person, :claim(number))])
  make_together(edit db, edit model, [(person, :finish(number))])
}

// Square 1 is held, 2, 3, 5 and 6 are finished, and the check between 2 and 3 has passed.
fn midway() -> (State, Model) {
  var db = with_job("job", small), model = Model {}
  for (person, number) in [(Person.ann, 2), (Person.ann, 3), (Person.bo, 5), (Person.rita, 6)] {
    trace_in_both(edit db, edit model, person, number)
  }

  make_together(edit db, edit model, [(:lea, :pass(2)), (:ann, :claim(1))])
  (db, model)
}

fn every_move() -> List<(Person, Move)> {
  var moves = List<Move>()
  for number in 1..=6 {
    moves.extend([:claim(number), :release(number), :finish(number)])
    for fixer in Fixer.all { moves.push(:send_back(number, fixer)) }
    moves.extend([:leave_out([number]), :leave_out([number, 4]), :bring_back([number, 4])])
  }

  for index in 0..7 {
    moves.push(:pass(index))
    for fixer in Fixer.all {
      moves.extend([
        :send_back_from_seam(index, true, fixer),
        :send_back_from_seam(index, false, fixer),
      ])
    }
  }

  Person.all.flat_map(person => moves.map(move => (person, move)))
}

test "every race of two moves does what the model does, in either order" {
  set_time_limit(2m)
  (start_db, start_model) = midway()
  for first in every_move() {
    if not start_model.allows(first.0, first.1) { continue }
    for second in every_move() {
      var db = copy start_db, model = copy start_model
      make_together(edit db, edit model, [first, second])
    }
  }
}

test "any races, one after another, do what the model does" (races: List<List<(Person, Move)>>) {
  var (db, model) = midway()
  for moves in races { make_together(edit db, edit model, moves) }
}
