// The first screen, which lists the jobs.
import ./layout { Layout }
import ../../src/jobs

view JobsScreen() at "/" in Layout {
  live jobs = await Server.jobs.list()

  <header>
    <h1>"Jobs"</h1>
    <button on.click={Server.sign_out("/")}>"Sign out"</button>
  </header>
  <ul class="list">
    for job in @jobs { <li>"{job.name}: {job.grid.square_count()} squares"</li> }
  </ul>
}
