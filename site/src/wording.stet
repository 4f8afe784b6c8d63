// Words that several screens use.
import ../../share/jobs { Stage }

// For a whole cleanup. Jobs and people's totals stay in minutes, which are easier to compare.
pub fn hours_and_minutes(minutes: Int) -> Text {
  match (minutes / 60, minutes % 60) {
    (0, rest) => "{rest} min"
    (hours, 0) => "{hours} h"
    (hours, rest) => "{hours} h {rest} min"
  }
}

expect hours_and_minutes(59) == "59 min"
expect hours_and_minutes(120) == "2 h"
expect hours_and_minutes(135) == "2 h 15 min"

pub table stage_label(stage: Stage) -> Str {
  :planning => "Plan"
  :drafting => "Draft"
  :finished => "Checklist"
}
