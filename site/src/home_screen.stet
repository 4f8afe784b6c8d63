// The first screen: someone's cleanups, and a form to start another.
import icons { Icon }
import locale
import router
import ../../src/boards { Summary }
import ../../src/cleanups
import ./labels { Face }
import ./layout { Field, Shell }
import ./wording { hours_and_minutes }

view HomeScreen() at "/" in Shell {
  live summaries = await Server.boards.mine()

  <h1>"Your cleanups"</h1>
  <div class="with-aside">
    if @summaries.is_empty() {
      <div class="empty card nothing-yet">
        <Icon name={icons.house}/>
        <h2>"Nothing to clean yet"</h2>
        <p>"Start a cleanup, or ask whoever is organizing one for their invitation link."</p>
      </div>
    } else {
      <ul class="bare stack">
        for summary in @summaries { <SummaryCard summary={summary}/> }
      </ul>
    }
    <form
      class="card"
      on.submit={
        id = await Server.cleanups.start(form)
        router.push("/cleanups/{id}")
      }
    >
      <hgroup>
        <h2>"Start a cleanup"</h2>
        <p>"You'll list the jobs and invite the others next."</p>
      </hgroup>
      <Field label="Name" name="title" placeholder="Spring clean" required autocomplete="off"/>
      <Field label="Day (optional)" name="day" type="date"/>
      <button class="primary">"Start planning"</button>
    </form>
  </div>
}

view SummaryCard(summary: Summary) {
  <li>
    <a class="card summary" href="/cleanups/{summary.id}">
      <div class="top">
        <hgroup>
          <h2>{summary.heading.name()}</h2>
          <p>
            if summary.heading.day is some(day) { "{locale.date(day)} · " }
            "{summary.job_count.with_noun("job", "jobs")} · {hours_and_minutes(summary.minutes)}"
          </p>
        </hgroup>
        <StageBadge summary={summary}/>
      </div>
      <div class="bottom">
        <div class="faces">
          for housemate in summary.housemates { <Face housemate={housemate}/> }
        </div>
        if summary.has_offer_waiting { <span class="badge for-me">"Offer for you"</span> }
      </div>
    </a>
  </li>
}

view StageBadge(summary: Summary) {
  match summary.stage {
    :planning => <span class="badge">"Planning"</span>
    :drafting => {
      turn = summary.turn else return
      if turn.is_me {
        <span class="badge for-me">"Your pick"</span>
      } else {
        <span class="badge primary">"{turn.name}'s pick"</span>
      }
    }
    :finished => <span class="badge success">
      "{summary.done_count} of {summary.job_count} done"
    </span>
  }
}
