// What has been done in a job, and by whom.
import fields
import server/backend { User }
import ../share/grid { Grid, Spot }
import ../share/ranges
import ./access
import ./account { name_of }
import ./records { Event }
import ./state { State }

// A step as the screens have it, with names and numbers in place of ids and spots. `squares` is
// written as ranges.
pub type Deed =
  | claimed
  | released(from: Text?)
  | finished(checks_opened: Int)
  | passed(beside: Int)
  | sent_back(note: Text, checks_canceled: Int)
  | left_out(squares: Text, count: Int, reason: Text)
  | brought_back(squares: Text, count: Int)

pub data Entry { key id: Text, at: Moment, person: Text, number: Int, deed: Deed }

// `older` is what to pass as `before` for the following page, if there is one.
pub data HistoryPage { entries: List<Entry>, older: Text? }

const page_size = 30

// Gives the newest entries first.
export query of_job(_: User, db: State, job_id: Text, before: Text?) -> HistoryPage {
  grid = access.job(db, job_id).grid
  newest_first = db.events.all().under(job_id).reversed()
  page =
    newest_first.page(before else "", page_size, ((_, id), event) => entry(db, grid, id, event))
  HistoryPage { entries: page.items, older: page.next }
}

// Gives the newest entries first, including the passes of the square's seams.
export query of_square(_: User, db: State, job_id: Text, number: Int) -> List<Entry> {
  job = access.job(db, job_id)
  rows = db.events.all_with_key(it => it.square, (job_id, access.spot(job, number))).reversed()
  rows.map(row => entry(db, job.grid, row.key().1, row.value()))
}

fn entry(db: State, grid: Grid, id: Text, event: Event) -> Entry {
  deed: Deed = match event.step {
    :claimed => :claimed
    :released(holder_id) if holder_id == event.person_id => :released(none)
    :released(holder_id) => :released(name_of(db, holder_id))
    :finished(checks_opened) => :finished(checks_opened)
    :passed(beside) => :passed(grid.number_of(beside))
    :sent_back(rework, checks_canceled) => :sent_back(rework.note, checks_canceled)
    :left_out(spots, reason) => :left_out(as_ranges(grid, spots), spots.size, reason)
    :brought_back(spots) => :brought_back(as_ranges(grid, spots), spots.size)
  }

  person = name_of(db, event.person_id)
  Entry { id, at: event.at, person, number: grid.number_of(event.spot), deed }
}

fn as_ranges(grid: Grid, spots: [Spot]) -> Text {
  ranges.format(spots.map(spot => grid.number_of(spot)), "–")
}

// ## Who did what

// Each figure counts steps, so a square that was finished twice counts twice. `sent_back` is how
// often this person's own squares were.
pub data Contribution {
  id: Text,
  name: Text,
  finished: Int = 0,
  sent_back: Int = 0,
  reviews: Int = 0,
}

pub Contribution is fields.Fields

export query contributions(_: User, db: State, job_id: Text) -> List<Contribution> {
  spec entries = db.events.all().under(job_id).values()
  claim succeeds == (db.jobs.row(job_id) is not none)
  claim if succeeds {
    every person in result { has_true_figures(person, entries) }
  }

  // Whoever isn't listed has nothing to count.
  claim if succeeds {
    every id: Text {
      result.any(person => person.id == id)
        or has_true_figures(Contribution { id, name: "" }, entries)
    }
  }

  _ = access.job(db, job_id)
  count_up(db, db.events.all().under(job_id).values()).values()
}

spec fn has_true_figures(person: Contribution, entries: [Event]) -> Bool {
  person.finished == entries.count(it => it.person_id == person.id and it.step is :finished(_))
    and person.reviews
      == entries.count(it => it.person_id == person.id and it.step is :passed(_) | :sent_back(_, _))
    and person.sent_back
      == entries.count(it => it.step is :sent_back(rework, _) and rework.tracer_id == person.id)
}

spec fn counts_everyone(people: Map<Text, Contribution>, entries: [Event]) -> Bool {
  every id: Text {
    person = people.get(id) else Contribution { id, name: "" }
    person.id == id and has_true_figures(person, entries)
  }
}

fn count_up(db: State, entries: [Event]) -> Map<Text, Contribution> {
  claim counts_everyone(result, entries)

  var people = Map<Text, Contribution>()
  for done, event in entries {
    invariant counts_everyone(people, entries[..done])

    match event.step {
      :finished(_) => contribution(edit people, db, event.person_id).finished += 1
      :passed(_) => contribution(edit people, db, event.person_id).reviews += 1
      :sent_back(rework, _) => {
        contribution(edit people, db, event.person_id).reviews += 1
        contribution(edit people, db, rework.tracer_id).sent_back += 1
      }
      :claimed | :released(_) | :left_out(_, _) | :brought_back(_) => {}
    }
  }

  people
}

fn contribution(edit people: Map<Text, Contribution>, db: State, id: Text) -> edit Contribution {
  people.get_or_insert(id, Contribution { id, name: name_of(db, id) })
}
