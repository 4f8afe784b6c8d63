// A job, as both the server and the page know it.
import fields
import ./details { Title }
import ./direction { shown_name }

pub type Minutes = Int where 1 <= it <= 600, "Enter 1 to 600 minutes."

pub table Room | label: Str {
  kitchen      | "Kitchen"
  bathroom     | "Bathroom"
  living_room  | "Living room"
  bedrooms     | "Bedrooms"
  laundry      | "Laundry"
  outside      | "Outside"
  all_over     | "All over"
}

// What the organizer says about a job.
pub data JobDetails { title: Title, room: Room, minutes: Minutes }

pub data Job { key id: Text, title: Title, room: Room, minutes: Minutes }

pub Job is fields.Fields

pub fn Job.new(id: Str, details: JobDetails) -> Job {
  Job { id, title: details.title, room: details.room, minutes: details.minutes }
}

pub fn Job.name(self) -> Text { shown_name(@title) }

// Jobs in different rooms may share a title, so use this wherever the room isn't shown beside it.
pub fn Job.full_name(self) -> Text { "{@name()} ({@room.label})" }

pub fn Job.details(self) -> JobDetails {
  JobDetails { title: @title, room: @room, minutes: @minutes }
}

// How a job was chosen. The last three are for a run that took no wish. Only picks from before runs
// went by an even share say `shortest_left`.
pub type Method = in_person | wish_list | shortest_left | longest_within_share | shortest_over_share

pub type Stage = planning | drafting | finished
