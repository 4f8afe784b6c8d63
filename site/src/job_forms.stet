// The forms that add a job and edit one.
import editing { Draft }
import widgets/dialog
import ../../share/jobs { Job, Room }
import ../../src/planning
import ./layout { ChangedElsewhere, Field }

pub view NewJobForm(id: Text) {
  <form
    class="new-job"
    key={id}
    on.submit={
      await Server.planning.add_job(id, form)
      form.reset()
      Window.focus("new-job")
    }
  >
    <Field
      label="New job"
      id="new-job"
      name="title"
      placeholder="Descale the kettle"
      required
      autocomplete="off"
    />
    <label>"Room" <select name="room"><RoomOptions/></select></label>
    <Field
      label="Minutes"
      aria-label="Minutes for the new job"
      name="minutes"
      inputmode="numeric"
      value="20"
      required
    />
    <button>"Add"</button>
  </form>
}

pub view JobEditor(id: Text, job: Job, on.close) {
  var details = Draft.of(job.details())
  var as_opened = copy job

  <dialog.Dialog aria-label="Edit a job" class="job-editor" on.close={on.close()}>
    <form
      edits={edit @details}
      key={job.id}
      on.submit={
        await Server.planning.change_job(id, job.id, form)
        on.close()
      }
    >
      <h2>"Edit a job"</h2>
      if job != @as_opened {
        <ChangedElsewhere now="{job.full_name()}, at {job.minutes} min"/>
      }
      <Field label="Name" value={edit @details.title} required/>
      <label>"Room" <select value={edit @details.room}><RoomOptions/></select></label>
      <Field label="Length in minutes" inputmode="numeric" value={edit @details.minutes} required/>
      <small class="muted">
        "Another name, another room or more minutes puts wishes for this job on hold, until their owners keep them. Fewer minutes, a change of case or extra spaces don't."
      </small>
      <footer>
        <button type="button" on.click={on.close()}>"Cancel"</button>
        <button class="primary">"Save"</button>
      </footer>
    </form>
  </dialog.Dialog>
}

view RoomOptions() {
  for room in Room.all { <option value={room.name}>{room.label}</option> }
}
