// The first screen, which lists the jobs.
import ./layout { Shell }
import ../../src/jobs

view JobsScreen() at "/" in Shell {
  live jobs = await Server.jobs.list()

  <main class="flow">
    <h1>"Jobs"</h1>
    <ul class="list">
      for job in @jobs { <li>"{job.name}: {job.grid.square_count()} squares"</li> }
    </ul>
  </main>
}
