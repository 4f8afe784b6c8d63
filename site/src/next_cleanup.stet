// Planning another cleanup from a finished one.
import router
import widgets/dialog
import ../../src/cleanups
import ./layout { Field }

pub view NextCleanupButton(id: Text) {
  var is_asking = false

  <button on.click={@is_asking = true}>"Plan the next one"</button>
  if @is_asking {
    <dialog.Dialog aria-label="The next cleanup" on.close={@is_asking = false}>
      <form
        on.submit={
          next_id = await Server.cleanups.start_again(id, form)
          router.push("/cleanups/{next_id}")
        }
      >
        <hgroup>
          <h2>"The next cleanup"</h2>
          <p>
            "You'll organize it, starting from the same jobs and housemates. Each of you can bring your own wish list back there."
          </p>
        </hgroup>
        <Field label="Name" name="title" required autocomplete="off"/>
        <Field label="Day (optional)" name="day" type="date"/>
        <footer>
          <button type="button" on.click={@is_asking = false}>"Cancel"</button>
          <button class="primary">"Start planning"</button>
        </footer>
      </form>
    </dialog.Dialog>
  }
}
