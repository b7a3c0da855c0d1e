// All that has been done in a job.
import avatar { Avatar }
import icons { Icon }
import extra/data_table
import ../../src/board
import ../../src/history { Contribution }
import ./layout { Shell }
import ./timeline { Timeline }

view HistoryScreen(job: Text, before: Text? = none) at "/jobs/{job}/history" in Shell {
  live board = await Server.board.show(job)
  live page = await Server.history.of_job(job, before)
  live contributions = await Server.history.contributions(job)

  <title>"History of {@board.details.name}"</title>
  <main class="flow">
    <header>
      <hgroup><h1>"History"</h1><p>{@board.details.name}</p></hgroup>
      <a class="button" href="/jobs/{job}"><Icon name={icons.arrow_left}/>"Back to the map"</a>
    </header>
    <div class="columns">
      <section>
        <h2>"What happened"</h2>
        <Timeline job={job} entries={@page.entries}/>
        <nav class="row" aria-label="Pages">
          if before is not none { <a class="button" href="/jobs/{job}/history">"Newest"</a> }
          if @page.older is some(older) {
            <a class="button" href="/jobs/{job}/history?before={older}">"Older"</a>
          }
        </nav>
      </section>
      <section>
        <h2>"Who did what"</h2>
        <Contributions people={@contributions}/>
      </section>
    </div>
  </main>
}

view Contributions(people: List<Contribution>) {
  live columns = [
    data_table.column("name", "Person"),
    data_table.column("finished", "Squares finished"),
    data_table.column("sent_back", "Of those, sent back"),
    data_table.column("reviews", "Reviews"),
  ]
  live table = data_table.table(people, person => person.id, @columns, default_sort: "-finished")

  <data_table.Table table={@table} label="Who did what" empty="No square has been finished yet.">
    view cell(person, field) {
      match field {
        "name" => <span class="person"><Avatar name={person.name}/>{person.name}</span>
        "finished" => "{person.finished.with_commas()}"
        "sent_back" => "{person.sent_back.with_commas()}"
        else => "{person.reviews.with_commas()}"
      }
    }
  </data_table.Table>
  if @table.page_count > 1 { <data_table.Footer table={@table}/> }
}
