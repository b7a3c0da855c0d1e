// Every check that's waiting, in all the jobs that are under way.
import extra/data_table
import widgets/relative_time { RelativeTime }
import ../../src/queue { WaitingCheck }
import ../../src/stuck
import ./layout { Shell }
import ./words

view ChecksScreen() at "/checks" in Shell {
  live checks = await Server.queue.list()
  live stuck_checks = await Server.stuck.by_job()
  live columns = [
    data_table.column("name", "Check", sortable: false),
    data_table.column("job_name", "Job", filter: true),
    data_table.column("tracers", "Traced by"),

    // A search would read these fields' values, which aren't what their cells show.
    data_table.column("opened", "Opened", searchable: false),
    data_table.column("is_own_work", "For", searchable: false),
  ]
  live table = data_table.table(
    @checks,
    check => "{check.job_id}/{check.first}/{check.second}",
    @columns,
    default_sort: "opened",
  )

  <title>"Checks"</title>
  <main class="flow">
    <hgroup>
      <h1>"Checks"</h1>
      <p>"Each of these is an edge where two finished squares meet. Do their roads join up?"</p>
    </hgroup>
    <data_table.DataTable table={@table} label="Checks" empty="No checks are waiting.">
      view cell(check, field) {
        <Cell
          check={check}
          field={field}
          is_stuck={@stuck_checks.get(check.job_id)?.has((check.first, check.second)) == true}
        />
      }
    </data_table.DataTable>
  </main>
}

view Cell(check: WaitingCheck, field: Str, is_stuck: Bool) {
  match field {
    "name" => <a class="row-link" href="/jobs/{check.job_id}/seams/{check.first}/{check.second}">
      {check.name}
    </a>
    "job_name" => "{check.job_name}"
    "tracers" => "{check.tracers}"
    "opened" => <RelativeTime at={check.opened} is_past={true}/>
    else => if is_stuck {
      <span class="status danger">{words.stuck_check}</span>
    } else if check.is_own_work {
      <span class="muted">"Someone else, since you traced it"</span>
    } else {
      <span class="status warning">"You to review"</span>
    }
  }
}
