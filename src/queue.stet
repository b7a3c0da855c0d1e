// The checks that are waiting for a reviewer, across all the jobs that are under way.
import fields
import server/backend { User }
import ../share/grid { Edge }
import ./access
import ./account { name_of }
import ./names
import ./state { State }

pub data WaitingCheck {
  job_id: Text,
  job_name: Text,
  name: Text,
  first: Int,
  second: Int,
  tracers: Text,
  opened: Moment,
  is_own_work: Bool,
}

pub WaitingCheck is fields.Fields

export query list(user: User, db: State) -> List<WaitingCheck> {
  caller = access.reviewer(user)
  var checks = List<WaitingCheck>()
  for (job_id, job) in access.jobs(db, is_archived: false) {
    for row in db.seams.all_with_key(it => it.waiting, job_id) {
      (_, edge) = row.key()
      (first, second) = job.grid.numbers_of(edge)
      checks.push(WaitingCheck {
        job_id,
        job_name: names.shown(job.name),
        name: "Seam {first}–{second}",
        first,
        second,
        tracers: tracers(db, job_id, edge),
        opened: row.value().opened,
        is_own_work: access.is_own_work(db, caller, job_id, edge),
      })
    }
  }

  checks
}

// How many checks this person may pass.
export query count(user: User, db: State) -> Int {
  caller = access.reader(user)
  access.jobs(db, is_archived: false).sum(((id, _)) => access.passable_edges(db, caller, id).size)
}

fn tracers(db: State, job_id: Text, edge: Edge) -> Text {
  (:finished(first), :finished(second)) = (
    db.stage(job_id, edge.first),
    db.stage(job_id, edge.second),
  ) else panic("only finished squares have a check")

  if first == second {
    name_of(db, first)
  } else {
    "{name_of(db, first)} and {name_of(db, second)}"
  }
}
