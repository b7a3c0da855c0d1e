// Where a lead edits a job, archives it or deletes it.
import editing { Draft }
import form_state
import router
import widgets/dialog
import ../../src/jobs { Settings }
import ./layout { Field, Shell }

view JobSettingsScreen(job: Text) at "/jobs/{job}/settings" in Shell {
  live settings = await Server.jobs.settings(job)
  var draft = Draft.of(@settings.details)

  <title>"Settings of {@settings.details.name}"</title>
  <main class="flow narrow">
    <h1>"Job settings"</h1>
    <form
      id="details"
      class="card"
      edits={edit @draft}
      key={job}
      on.submit={
        await Server.jobs.update(job, form)
        router.push("/jobs/{job}")
      }
    >
      <Field label="Name" value={edit @draft.name} required/>
      <div>
        <label>
          "Instructions for analysts"
          <textarea rows="4" value={edit @draft.instructions}></textarea>
        </label>
      </div>
      <footer>
        <button type="button" on.click={router.push("/jobs/{job}")}>"Cancel"</button>
        <button class="primary">"Save"</button>
      </footer>
    </form>
    <Archiving job={job} settings={@settings}/>
    if not @settings.has_work { <Deleting job={job} name={@settings.details.name}/> }
  </main>
}

view Archiving(job: Text, settings: Settings) {
  <section>
    <h2>"Archive"</h2>
    <p class="muted">
      "An archived job can still be looked at, but none of its squares or checks can change until it's restored."
    </p>
    if settings.in_progress > 0 and not settings.is_archived {
      <p class="alert warning">
        "Archiving it now would stop the work on {settings.in_progress.with_noun("square", "squares")} in progress."
      </p>
    }
    <div>
      <button
        on.click={
          await Server.jobs.set_archived(job, not settings.is_archived)

          // Leaving would throw away what has been typed above.
          if not form_state.is_dirty("details") { router.push("/jobs/{job}") }
        }
      >
        if settings.is_archived { "Restore job" } else { "Archive job" }
      </button>
    </div>
  </section>
}

view Deleting(job: Text, name: Str) {
  <section>
    <h2>"Delete"</h2>
    <p class="muted">"Nobody has claimed a square yet, so this job can still be deleted."</p>
    <div>
      <button
        class="danger"
        on.click={
          if await dialog.confirm("Delete {name}?", accept: "Delete", is_destructive: true) {
            await Server.jobs.delete(job)
            router.replace("/")
          }
        }
      >
        "Delete job"
      </button>
    </div>
  </section>
}
