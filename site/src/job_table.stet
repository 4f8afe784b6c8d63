// The list of jobs, which the organizer can change until the draft opens.
import calls
import icons { Icon }
import extra/data_table
import ../../share/board { Board }
import ../../share/jobs { Job }
import ../../src/planning
import ./job_forms { JobEditor }
import ./labels { RoomIcon }

pub view JobTable(board: Board) {
  live columns = job_columns(board.i_organize)
  live table = data_table.table(board.jobs, job => job.id, @columns, is_paged: false)

  <data_table.Table
    table={@table}
    label="Jobs"
    class="jobs"
    cards={false}
    empty="No jobs have been listed yet."
  >
    view cell(job, field) {
      match field {
        "title" => <span class="line">
          <RoomIcon room={job.room}/>
          <span class="two-lines">
            <strong>{job.name()}</strong><small>{job.room.label}</small>
          </span>
        </span>
        "minutes" => "{job.minutes}"
        else => <JobButtons id={board.id} job={job}/>
      }
    }
  </data_table.Table>
}

fn job_columns(has_buttons: Bool) -> List<data_table.Column> {
  var columns: List<data_table.Column> = [
    data_table.column("title", "Job", cell_class: "wrap"),
    data_table.column("minutes", "Minutes", width: 104, cell_class: "minutes"),
  ]
  if has_buttons { columns.push(data_table.actions_column("Change", width: 80)) }
  columns
}

view JobButtons(id: Text, job: Job) {
  live decision = calls.deciding_on(job)
  var is_editing = false

  <button
    class="ghost icon small"
    aria-label="Edit {job.full_name()}"
    on.click={@is_editing = true}
  >
    <Icon name={icons.pencil}/>
  </button>
  <button
    class="ghost icon small"
    aria-label="Remove {job.full_name()}"
    on.click={await Server.planning.remove_job(id, @decision.seen)}
  >
    <Icon name={icons.x}/>
  </button>
  if @is_editing {
    <JobEditor id={id} job={job} on.close={@is_editing = false}/>
  }
}
