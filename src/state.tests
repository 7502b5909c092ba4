// These tests break each rule on purpose. The mutations never do, so nothing else would notice if
// one were weakened.
import time
import ../share/months { Month }
import ../share/samples { farmers, herders, plan_for }
import ./rows { Answers, Attendance, Place, Schedule, SetAside }

const start_of_2000 = Moment.epoch() + 24h * 10_957

// Olga is an officer, and everyone else is a field worker, unless a role is given.
fn is_allowed(
  user_id: Str,
  make_edit: fn(edit State),
  now: Moment = start_of_2000,
  role: Role? = none,
) -> Bool {
  usual_role = if user_id == "olga" { Role.officer } else { Role.field_worker }
  before = sample_state()
  var after = copy before, tx = saved_state.fake_tx(user_id, now, (role else usual_role).rank())
  make_edit(edit after)
  saved_state.run_rules(before, after, edit tx)
  tx.broken_rule is none
}

// Ann has recorded three groups in Sabon. One has notes, and another is set aside. The other
// village has no forms, and is closed in April. Two people are called Musa.
// An earlier release saved an impossible meeting in Sabon too.
fn sample_state() -> State {
  var sample = State {}
  for (id, name) in [("olga", "Olga"), ("musa-1", "Musa"), ("musa-2", "Musa")] {
    sample.names.insert(id, name)
  }

  sample.villages.insert("sabon", Village { place: Place { name: "Sabon" } })
  sample.forms.insert("herders", form_by("ann"))
  sample.forms.insert("fishers", form_by("ann", "Fishers"))
  set_aside = SetAside { reason: "Last year's", officer_id: "olga" }
  sample.forms.insert("old", Form { ..form_by("ann", "Elders"), set_aside })
  sample.forms.insert("impossible", meeting("Smiths", "1027-01-05", 20_000))
  sample.notes.insert("herders", notes_by("ann"))
  sample.villages.insert("empty", Village { place: Place { name: "Empty" }, closed: [:april] })
  sample
}

fn form_by(author_id: Str, group: Str = "Herders") -> Form {
  held_on = time.date(start_of_2000)
  answers = Answers { group, held_on, attendance: 9, beans: herders }
  Form { village_id: "sabon", author_id, answers }
}

fn meeting(group: Str, day: Str, attendance: Attendance) -> Form {
  var form = form_by("ann", group)
  form.answers.held_on = time.Date.parse(day) else panic("that's a date")
  form.answers.attendance = attendance
  form
}

fn set_aside_for(reason: Str) -> Form {
  Form { ..form_by("ann"), set_aside: SetAside { reason, officer_id: "olga" }, decision_count: 1 }
}

fn notes_by(owner: Str) -> Private<FieldNotes> { Private(owner, FieldNotes("The well is dry.")) }

test "only an officer can set someone else's name" {
  expect is_allowed(each("ann", "olga"), current => current.names.put("ann", "Ann"))
  expect not is_allowed("bo", current => current.names.put("ann", "Ann"))
}

test "no route can give someone a name that another has, though they may keep one that they share" {
  (by, id) = each(("olga", "olga"), ("olga", "new"), ("new", "new"))
  expect not is_allowed(by, current => current.names.put(id, " MUSA"))
  expect is_allowed(by, current => current.names.put(id, "Musa B."))
  expect is_allowed("musa-1", current => current.names.put("musa-1", " MUSA"))

  // Only an admin who's added by the settings gives themselves their first name.
  expect is_allowed(by, current => current.names.put(id, "Musa"), role: :admin) == (by == "new")
}

test "nobody sends an invitation in someone else's name" {
  sender_id = each("olga", "omar")
  expect is_allowed("olga", current => current.invitations.put("dan", OpenInvitation { sender_id }))
    == (sender_id == "olga")
}

test "only an officer can edit or remove a village" {
  renamed = Village { place: Place { name: "Sabon Gari" } }
  expect is_allowed("ann", current => current.villages.put("new", renamed))
  expect is_allowed("olga", current => current.villages.put("sabon", renamed))
  expect is_allowed("olga", current => current.villages.remove("empty"))
  expect not is_allowed("ann", current => current.villages.put("sabon", renamed))
  expect not is_allowed("ann", current => current.villages.remove("empty"))
}

test "only an officer can set or move a plan" {
  schedule = Schedule { plan: plan_for([:june]), officer_id: "olga", set_at: start_of_2000 }
  (id, planned) = (each("sabon", "new"), Village { place: Place { name: "Tudu" }, schedule })
  expect is_allowed("olga", current => current.villages.put(id, planned))
  expect not is_allowed("ann", current => current.villages.put(id, planned))
}

test "only an officer can close or reopen a month" {
  (id, closed) = (each("sabon", "new"), Village { place: Place { name: "Tudu" }, closed: [:may] })
  expect is_allowed("olga", current => current.villages.put(id, closed))
  expect not is_allowed("ann", current => current.villages.put(id, closed))

  reopened = Village { place: Place { name: "Empty" } }
  expect is_allowed("olga", current => current.villages.put("empty", reopened))
  expect not is_allowed("ann", current => current.villages.put("empty", reopened))
}

test "no route can plan help in a closed month, or close one and leave its help" {
  (id, month) = (each("empty", "new"), each(Month.all))
  plan = plan_for([:december, :january, :april])
  schedule = Schedule { plan, officer_id: "olga", set_at: start_of_2000 }
  village = Village { place: Place { name: "Tudu" }, schedule, closed: [month] }
  expect is_allowed("olga", current => current.villages.put(id, village))
    == (month is not (:december | :january | :april))
}

test "only its author can add, change or delete a form" {
  var recounted = form_by("ann")
  recounted.answers.beans = farmers
  expect is_allowed("ann", current => current.forms.put("herders", recounted))
  expect is_allowed("ann", current => current.forms.remove("fishers"))
  expect is_allowed("bo", current => current.forms.put("new", form_by("bo", "Traders")))
  expect not is_allowed("ann", current => current.forms.put("herders", form_by("bo")))

  other = each("bo", "olga")
  expect not is_allowed(other, current => current.forms.put("herders", recounted))
  expect not is_allowed(other, current => current.forms.put("herders", form_by(other)))
  expect not is_allowed(other, current => current.forms.remove("fishers"))
  expect not is_allowed(other, current => current.forms.put("new", form_by("ann", "Traders")))
}

test "a form stays in its village" {
  moved = Form { ..form_by("ann"), village_id: "empty" }
  expect is_allowed("ann", current => current.forms.put("new", moved))
  expect not is_allowed("ann", current => current.forms.put("herders", moved))
}

test "neither a new form nor a correction is dated in the future" {
  (id, group) = each(("herders", "Herders"), ("new", "Traders"))
  var dated = form_by("ann", group)
  dated.answers.held_on = time.date(start_of_2000 + 24h)
  midnight_in_kiribati = start_of_2000 + 10h
  expect is_allowed("ann", current => current.forms.put(id, dated), now: midnight_in_kiribati)
  expect not is_allowed(
    "ann",
    current => current.forms.put(id, dated),
    now: midnight_in_kiribati - 1s,
  )
}

test "no route can record or correct a form to before 2000, or to more than 10,000 people" {
  id = each("new", "herders", "impossible")
  (day, attendance) = (each("2000-01-01", "1999-12-31", "1027-01-05"), each(10_000, 10_001, 20_000))
  expect is_allowed("ann", current => current.forms.put(id, meeting("Potters", day, attendance)))
    == (day == "2000-01-01" and attendance == 10_000)
}

test "an impossible form that's already saved can be set aside or deleted as it stands" {
  aside = Form { ..set_aside_for("Old"), answers: meeting("Smiths", "1027-01-05", 20_000).answers }
  expect is_allowed("olga", current => current.forms.put("impossible", aside))
  expect is_allowed("ann", current => current.forms.remove("impossible"))
}

test "only an officer can set a form aside, or count it again" {
  var aside = set_aside_for("Old")
  counted = Form { ..form_by("ann", "Elders"), decision_count: 1 }
  expect is_allowed("olga", current => current.forms.put("herders", aside))
  expect not is_allowed(each("ann", "bo"), current => current.forms.put("herders", aside))
  expect is_allowed("olga", current => current.forms.put("old", counted))
  expect not is_allowed("ann", current => current.forms.put("old", counted))

  aside.answers.beans = farmers
  expect not is_allowed("olga", current => current.forms.put("herders", aside))
}

test "no route can decide on a form without counting that, and its author can't touch the count" {
  uncounted = Form { ..set_aside_for("Old"), decision_count: each(0, -1) }
  expect not is_allowed("olga", current => current.forms.put("herders", uncounted))
  recounted = Form { ..form_by("ann"), decision_count: each(1, -1) }
  expect not is_allowed("ann", current => current.forms.put("herders", recounted))
}

test "no route can delete a form that's set aside, whatever its author's role" {
  role = each(Role.field_worker, Role.officer, Role.admin)
  expect is_allowed("ann", current => current.forms.remove("fishers"), role: role)
  expect not is_allowed("ann", current => current.forms.remove("old"), role: role)
}

test "only a form's author can change its notes" {
  expect is_allowed("ann", current => current.notes.remove("herders"))
  expect not is_allowed("ann", current => current.notes.put("herders", notes_by("bo")))

  other = each("bo", "olga")
  expect not is_allowed(other, current => current.notes.remove("herders"))
  expect not is_allowed(other, current => current.notes.put("herders", notes_by(other)))
}

test "no route can save a name or a reason that nobody can see" {
  (text, is_seen) = each(
    ("\u{200e}", false),
    ("\u{ad} \u{3164}", false),
    ("\u{7f}", false),
    ("\u{200e}x", true),
    ("牧", true),
  )

  (village_id, form_id) = each(("new", "new"), ("sabon", "herders"))
  village = Village { place: Place { name: text } }
  aside = set_aside_for(text)
  expect is_allowed("ann", current => current.names.put("ann", text)) == is_seen
  expect is_allowed("olga", current => current.villages.put(village_id, village)) == is_seen
  expect is_allowed("ann", current => current.forms.put(form_id, form_by("ann", text))) == is_seen
  expect is_allowed("olga", current => current.forms.put("herders", aside)) == is_seen
}

test "a form always has its village" {
  lost = Form { ..form_by("ann"), village_id: "nowhere" }
  expect not is_allowed("ann", current => current.forms.put("new", lost))
  expect not is_allowed("olga", current => current.villages.remove("sabon"))
}

test "notes aren't kept without their form" {
  expect not is_allowed("ann", current => current.forms.remove("herders"))
  expect not is_allowed("ann", current => current.notes.put("nothing", notes_by("ann")))
  expect is_allowed("ann", current => {
    current.forms.remove("herders")
    current.notes.remove("herders")
  })
}

test "the store itself refuses a second counted form for a group, and a second village in a place" {
  saved = sample_state()
  expect saved.forms.has_conflict("new", form_by("bo", "HERDERS"))
  expect not saved.forms.has_conflict("new", form_by("bo", "Elders"))
  expect not saved.forms.has_conflict("new", Form { ..form_by("bo"), village_id: "empty" })
  expect saved.villages.has_conflict("new", Village { place: Place { name: "SABON" } })
}
