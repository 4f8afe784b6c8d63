// What an invitation link opens. A visitor signs in first, and then lands here.
import icons { Icon }
import locale
import router
import ../../src/housemates
import ./layout { Shell }

view InvitationScreen(code: Text) at "/join/{code}" in Shell {
  live invitation = await Server.housemates.invitation(code)

  <title>"Join {@invitation.heading.name()}"</title>
  <div class="card stack invitation">
    <Icon name={icons.mail_open}/>
    <hgroup>
      <p>"{@invitation.organizer_name} invites you to"</p>
      <h1>{@invitation.heading.name()}</h1>
      <p>
        if @invitation.heading.day is some(day) { "{locale.date(day)} · " }
        "{@invitation.job_count.with_noun("job", "jobs")} · "
        {@invitation.housemate_count.with_noun("housemate", "housemates")}
      </p>
    </hgroup>
    if @invitation.cleanup_id is some(id) {
      <a class="button primary" href="/cleanups/{id}">"You're in. Open it"</a>
    } else if @invitation.refusal is some(reason) {
      <p class="alert warning">{reason}</p>
    } else {
      <button
        class="primary"
        on.click={
          id = await Server.housemates.join(code)
          router.replace("/cleanups/{id}")
        }
      >
        "Count me in"
      </button>
    }
  </div>
}
