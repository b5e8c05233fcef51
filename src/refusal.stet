// How a command says no.
import ./days { Day, show }
import ./town { Meeting, Town }

// The command can't be carried out, and nothing was recorded.
pub data Refusal { message: Text }

pub fn find_meeting(town: Town, day: Day) -> Meeting {
  town.meetings.first_where(meeting => meeting.day == day)
    else fail Refusal { message: "there's no meeting on {show(day)}" }
}
