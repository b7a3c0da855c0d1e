// What tells someone that a lead has released their square. tracing.stet leaves and clears these.
import calls { Seen }
import server/backend { Tx, User }
import ../share/grid { Spot }
import ./access
import ./account { name_of }
import ./names
import ./records { Notice }
import ./state { State }
import ./versions { SquareVersion }

// `version` is the square as the release left it, which tells one release of it from the next.
pub data LostSquare { version: SquareVersion, job_name: Text, lead: Text, at: Moment }

// The newest comes first.
export query list(user: User, db: State) -> List<LostSquare> {
  // Everyone is sent all of their own notices, and nobody else's.
  claim succeeds
  claim if succeeds {
    every job_id: Text, spot: Spot {
      if db.notices.row((user.id, job_id, spot)) is not none {
        any shown in result { is_notice_for(db, user.id, job_id, spot, shown) }
      }
    }
  }

  claim if succeeds {
    every shown in result {
      any spot: Spot {
        is_notice_for(db, user.id, shown.version.job_id, spot, shown)
      }
    }
  }

  own = db.notices.all().under(user.id).to_list()
  own
    .map((((_, job_id, spot), notice)) => lost_square(db, job_id, spot, notice))
    .sorted_by(it => -it.at.ms())
}

spec fn is_notice_for(
  db: State,
  holder_id: Text,
  job_id: Text,
  spot: Spot,
  shown: LostSquare,
) -> Bool {
  db.notices.row((holder_id, job_id, spot)) is some(notice)
    and db.jobs.row(job_id) is some(job)
    and shown.version
      == SquareVersion { job_id, number: job.grid.number_of(spot), revision: notice.revision }
    and shown.at == notice.at
}

fn lost_square(db: State, job_id: Text, spot: Spot, notice: Notice) -> LostSquare {
  job = db.jobs.get(job_id) else panic("a job isn't deleted once work has begun")
  LostSquare {
    version: SquareVersion { job_id, number: job.grid.number_of(spot), revision: notice.revision },
    job_name: names.shown(job.name),
    lead: name_of(db, notice.lead_id),
    at: notice.at,
  }
}

// If the notice has gone already, as from another tab, there's nothing to do.
export mutation dismiss(edit db: State, edit tx: Tx, seen: Seen<SquareVersion>) {
  spec place = (old db).jobs.row(seen.value.job_id)?.grid.spot_of(seen.value.number)
  spec own = place.map(spot => ((old tx).user_id, seen.value.job_id, spot))

  // It removes just the caller's own notice, and never a newer one than their screen showed.
  claim succeeds
    == (own is some(key)
      and ((old db).notices.row(key) is not some(notice) or notice.revision == seen.value.revision))
  claim if succeeds and own is some(key) {
    db.notices.row(key) is none and db.notices.differs_only_at((old db).notices, key)
  }

  claim identical(db.events, (old db).events)

  SquareVersion { job_id, number, .. } = seen.value
  spot = access.spot(access.job(db, job_id), number)
  current = db.notices.get((tx.user_id, job_id, spot)) else return
  seen.check_unchanged(SquareVersion { job_id, number, revision: current.revision })
  db.remove_notice(tx.user_id, job_id, spot)
}
