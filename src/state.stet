// What the server saves. Rows are held in memory, and each change is synced to a log on disk before
// the reply is sent. rules.stet has the rules that every change has to follow.
import server/members
import server/saved_state
import server/store
import ../share/grid { Edge, Spot }
import ./records {
  Event, Invitation, Job, Notice, Omission, Pass, Rework, Seam, Square, Stage, UserName,
}
import ./roles { Role }

part rules, state/reading, state/writing, state/validity

// Everyone on the team may see these rows, unless a table says otherwise.
pub type State {
  // By user id. Show these to others, and not email addresses.
  pub names: store.Table<Text, UserName> = store.Table(),
  pub jobs: store.Table<Text, Job> = store.Table(),  // by id

  // By job and spot. A square has no row until it's first claimed.
  pub readonly squares: store.Table<(Text, Spot), Square, store.InMemory, SquareIndexes> =
    store.Table(),

  // By job and edge. An edge has a row just while both of its squares are finished.
  pub readonly seams: store.Table<(Text, Edge), Seam, store.InMemory, SeamIndexes> = store.Table(),

  // By job and id, so each job's are in the order that they happened.
  pub readonly events: store.Table<(Text, Text), Event, store.InMemory, EventIndexes> =
    store.Table(),

  // By the id of whoever was invited, and never shown. The oldest invitations have no row, since
  // their senders weren't recorded.
  pub invitations: store.Table<Text, Invitation> = store.Table(),

  // By whoever lost the square, and then by job and spot. Only they are shown it.
  pub readonly notices: store.Table<(Text, Text, Spot), Notice> = store.Table(),

  // By job and spot, for each square that's left out. Its row in `squares` stays as it was, ready
  // for when it's brought back.
  pub readonly omissions: store.Table<(Text, Spot), Omission> = store.Table(),
}

pub State is store.Tables

// By the analyst who holds the square, or whom it's waiting for after being sent back.
pub data SquareIndexes { pending: store.Index<Text> }

pub SquareIndexes is store.Indexes<(Text, Spot), Square> {
  fn add_keys(edit self, _key: (Text, Spot), square: Square) {
    match square.stage {
      :in_progress(holder_id) => @pending.add(holder_id)
      :open => if square.rework is some(rework) { @pending.add(rework.tracer_id) }
      :finished(_) => {}
    }
  }
}

pub data SeamIndexes { waiting: store.Index<Text> }  // by job

pub SeamIndexes is store.Indexes<(Text, Edge), Seam> {
  fn add_keys(edit self, key: (Text, Edge), seam: Seam) {
    if seam.pass is none { @waiting.add(key.0) }
  }
}

pub data EventIndexes { square: store.Index<(Text, Spot)> }

pub EventIndexes is store.Indexes<(Text, Text), Event> {
  fn add_keys(edit self, key: (Text, Text), event: Event) {
    if event.step is :left_out(spots, _) | :brought_back(spots) {
      for spot in spots { @square.add((key.0, spot)) }
    } else {
      @square.add((key.0, event.spot))
      if event.step is :passed(beside) { @square.add((key.0, beside)) }
    }
  }
}

pub const database = saved_state.Database<State>.new()

// Users sign in with an email address that they've shown is theirs. Their session is in a cookie.
pub const store_options: saved_state.Options = saved_state.Options {
  members: members.Options {
    token_transport: :cookie,
    names: :confirmed_emails,
    top_role: Role.lead.rank(),  // so that a lead who leaves can be removed by another
  },
}
