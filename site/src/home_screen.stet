// The first screen, where someone starts a cleanup.
import ../../src/cleanups
import ./layout { Field, Shell }

view HomeScreen() at "/" in Shell {
  <h1>"Your cleanups"</h1>
  <form
    on.submit={
      _ = await Server.cleanups.start(form)
      form.reset()
    }
  >
    <Field label="Name" name="title" required/>
    <Field label="Day (optional)" name="day" type="date"/>
    <button class="primary">"Start planning"</button>
  </form>
}
