// The waiting checks that nobody on the team can pass, since everyone who may review traced one of
// their squares.
//
// A query that reads the members can't take `db`, so a screen runs it every 2 seconds instead of
// after each save. These are apart from the screens' other queries so as not to slow those down.
import server/backend { Request, User }
import server/members { Member }
import ./access
import ./state { database, State }

// Gives each check's squares, in the order of their numbers.
export query of_job(_: User, request: Request, job_id: Text) -> List<(Int, Int)> {
  team = database.members().list().items
  database.read(request, db => checks(db, team, job_id))
}

// The same for each job that's under way, by its id.
export query by_job(user: User, request: Request) -> Map<Text, List<(Int, Int)>> {
  _ = access.reviewer(user)
  team = database.members().list().items
  database.read(request, db => {
    Map.of(access.jobs(db, is_archived: false), ((id, _)) => (id, checks(db, team, id)))
  })
}

fn checks(db: State, team: [Member], job_id: Text) -> List<(Int, Int)> {
  grid = access.job(db, job_id).grid
  access.stuck_edges(db, team, job_id).map(edge => grid.numbers_of(edge))
}
