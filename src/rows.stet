// The rows that the server saves. A form shows the message that follows each `where`.
import time
import unicode
import ../share/beans { Beans }
import ../share/months { Month }
import ../share/plan { Plan }
import ../share/same_names { can_be_seen, name_key }

pub type UserName = Text
  where not it.is_blank() and it.char_count() <= 100, "Enter a name of up to 100 characters."

// An invitation that hasn't been accepted, and who last sent it.
pub data OpenInvitation { sender_id: Text }

pub type Name = Text
  where not unicode.trim(it).is_empty() and it.char_count() <= 80,
    "Enter a name of up to 80 characters."

pub type District = Text where it.char_count() <= 80, "Keep the district to 80 characters."

pub data Place { name: Name, district: District = "" }

// A plan, and the officer who last changed it.
pub data Schedule { plan: Plan, officer_id: Text, set_at: Moment }

// No help can be delivered in the `closed` months, which are in the order of the calendar.
pub data Village { place: Place, schedule: Schedule? = none, closed: List<Month> = [] }

pub fn Village.planned_months(self) -> List<Month> {
  claim every month: Month {
    result.has(month) == (@schedule is some(set) and set.plan.covers(month))
  }

  @schedule?.plan.months() else []
}

pub type Attendance = Int where it >= 1, "Enter how many people came."

// What a group said at its meeting.
pub data Answers { group: Name, held_on: time.Date, attendance: Attendance, beans: Beans }

pub type Reason = Text
  where not unicode.trim(it).is_empty() and it.char_count() <= 300,
    "Give a reason of up to 300 characters."

// An officer's decision that a form doesn't count.
pub data SetAside { reason: Reason, officer_id: Text }

// `decision_count` is how often it has been set aside or counted again (see share/stale.stet).
pub data Form {
  village_id: Text,
  author_id: Text,
  answers: Answers,
  set_aside: SetAside? = none,
  decision_count: Int = 0,
}

pub type FieldNotes = Text where it.char_count() <= 4_000, "Keep the notes to 4,000 characters."

pub fn Place.key(self) -> (Text, Text) { (name_key(@name), name_key(@district)) }

pub fn Place.has_district(self) -> Bool { can_be_seen(@district) }

pub fn Form.key(self) -> (Text, Text) { (@village_id, name_key(@answers.group)) }
