// Common jobs, which the organizer can add with one press.
import icons { Icon }
import ../../share/board { Board }
import ../../share/jobs { JobDetails }
import ../../share/name_matching { name_key }
import ../../src/planning

const ideas: List<JobDetails> = [
  JobDetails { title: "Scrub the oven", room: :kitchen, minutes: 60 },
  JobDetails { title: "Clear out the fridge", room: :kitchen, minutes: 35 },
  JobDetails { title: "Wipe the cupboards", room: :kitchen, minutes: 25 },
  JobDetails { title: "Descale the shower", room: :bathroom, minutes: 40 },
  JobDetails { title: "Clean the toilet", room: :bathroom, minutes: 15 },
  JobDetails { title: "Dust the shelves", room: :living_room, minutes: 20 },
  JobDetails { title: "Vacuum the sofa", room: :living_room, minutes: 15 },
  JobDetails { title: "Turn the mattresses", room: :bedrooms, minutes: 20 },
  JobDetails { title: "Wash the curtains", room: :laundry, minutes: 30 },
  JobDetails { title: "Hose out the bins", room: :outside, minutes: 25 },
  JobDetails { title: "Wash the windows", room: :all_over, minutes: 75 },
  JobDetails { title: "Mop the floors", room: :all_over, minutes: 45 },
]

pub view JobIdeas(board: Board) {
  live listed = board.jobs.map(job => name_key(job.title))
  var starts_open = board.jobs.is_empty()

  <details open={@starts_open}>
    <summary>"Common jobs"</summary>
    <div class="row ideas">
      // One that's been added stays in its place, so that the rest don't move under a finger.
      for idea in ideas key idea.title {
        is_listed = @listed.has(name_key(idea.title))
        <button
          class="small"
          aria-label="Add {idea.title}"
          disabled={is_listed}
          on.click={await Server.planning.add_job(board.id, idea)}
        >
          <Icon name={if is_listed { icons.check } else { icons.plus }}/>
          {idea.title}
          <span class="muted">"{idea.minutes} min"</span>
        </button>
      }
    </div>
  </details>
}
