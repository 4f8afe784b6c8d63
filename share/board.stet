// A cleanup as its housemates see it. Nothing in it depends on what's in a wish list.
import ./details { Heading }
import ./jobs { Job, Stage }

// `seat` is their place in the order, from 1.
pub data Housemate { key id: Text, name: Text, seat: Int, is_me: Bool, is_organizer: Bool }

pub data Board {
  id: Text,
  heading: Heading,
  stage: Stage,
  i_organize: Bool,
  invitation_code: Text?,  // only for the organizer
  housemates: List<Housemate>,
  jobs: List<Job>,
}

pub fn Board.organizer_name(self) -> Text {
  @housemates.first_where(it => it.is_organizer)?.name else panic("the organizer is a housemate")
}

pub fn total_minutes(jobs: [Job]) -> Int { jobs.sum(job => Int(job.minutes)) }
