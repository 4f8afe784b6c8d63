// A cleanup's name and figures, and the organizer's menu.
import editing { Draft }
import icons { Icon }
import locale
import router
import widgets/dialog
import widgets/menus
import ../../share/board { Board, Housemate, total_minutes }
import ../../src/cleanups
import ../../src/housemates
import ../../src/planning
import ./layout { ChangedElsewhere, Field }
import ./wording { hours_and_minutes }

pub view CleanupHeader(board: Board) {
  <header class="cleanup-header">
    <hgroup>
      <h1>{board.heading.name()}</h1>
      <p>
        if board.heading.day is some(day) { "{locale.date(day)} · " }
        "{board.jobs.size.with_noun("job", "jobs")} · "
        "{hours_and_minutes(total_minutes(board.jobs))} · Organized by {board.organizer_name()}"
      </p>
    </hgroup>
    if board.i_organize { <OrganizerMenu board={board}/> }
  </header>
}

view OrganizerMenu(board: Board) {
  var is_renaming = false

  action hand_over(housemate: Housemate) {
    skip if running

    detail = "They'll run the draft from now on, and only they can hand it back."
    if await dialog.confirm(
      "Make {housemate.name} the organizer?",
      detail: detail,
      accept: "Hand over",
    ) {
      await Server.housemates.make_organizer(board.id, housemate.id)
    }
  }

  <menus.Menu aria-label="Manage this cleanup">
    view label() {
      <Icon name={icons.settings_2}/><span class="wide-only">"Manage"</span>
    }
    <menus.MenuItem on.click={@is_renaming = true}>"Change the name or day"</menus.MenuItem>
    if board.stage is :drafting and board.picks.is_empty() {
      <menus.MenuItem on.click={Server.planning.back_to_planning(board.id)}>
        "Go back to planning"
      </menus.MenuItem>
    }
    for housemate in board.housemates if not housemate.is_me {
      <menus.MenuItem on.click={hand_over(housemate)}>
        "Make {housemate.name} the organizer"
      </menus.MenuItem>
    }
    <menus.MenuItem on.click={delete(board.id, board.heading.name())}>
      "Delete this cleanup"
    </menus.MenuItem>
  </menus.Menu>
  if @is_renaming {
    <RenameDialog board={board} on.close={@is_renaming = false}/>
  }
}

// This isn't the menu's own action, since the menu goes as soon as its cleanup does.
action delete(id: Text, title: Text) {
  skip if running

  detail = "Its jobs, picks and wish lists go for everyone, and can't be brought back."
  if await dialog.confirm(
    "Delete {title}?",
    detail: detail,
    accept: "Delete",
    is_destructive: true,
  ) {
    await Server.cleanups.delete(id)
    router.replace("/")
  }
}

view RenameDialog(board: Board, on.close) {
  var heading = Draft.of(board.heading)
  var as_opened = copy board.heading
  live when = if board.heading.day is some(day) { "on {locale.date(day)}" } else { "with no day" }

  <dialog.Dialog aria-label="Name and day" on.close={on.close()}>
    <form
      edits={edit @heading}
      key={board.id}
      on.submit={
        await Server.cleanups.rename(board.id, form)
        on.close()
      }
    >
      <h2>"Name and day"</h2>
      if board.heading != @as_opened {
        <ChangedElsewhere now="{board.heading.name()}, {@when}"/>
      }
      <Field label="Name" value={edit @heading.title} required/>
      <Field label="Day (optional)" type="date" value={edit @heading.day}/>
      <footer>
        <button type="button" on.click={on.close()}>"Cancel"</button>
        <button class="primary">"Save"</button>
      </footer>
    </form>
  </dialog.Dialog>
}
