// The order in which someone has chosen to see the free jobs.
import ../../share/jobs { Job }

pub table JobSort | label: Str {
  listed          | "As listed"
  room            | "By room"
  length          | "By length"
}

// Jobs that tie stay as they were listed.
pub fn JobSort.apply(self, jobs: [Job]) -> List<Job> {
  claim is_permutation(result, jobs)

  jobs.sorted_by(job => match self {
    :listed => 0
    :room => Int(job.room)
    :length => Int(job.minutes)
  })
}

pub view SortButtons(edit sort: JobSort) {
  <div class="segmented end" role="group" aria-label="Sort the free jobs">
    for choice in JobSort.all {
      <button class="small" aria-pressed={choice == @sort} on.click={@sort = choice}>
        {choice.label}
      </button>
    }
  </div>
}
