// The months when help is planned in a village, and those that are closed to deliveries. Only an
// officer can change either.
import calls { Edit, Seen }
import server/backend { Tx, User }
import ../share/best_months { best_plan }
import ../share/findings { Group }
import ../share/months { Month }
import ../share/plan { Plan }
import ../share/words
import ./access
import ./forms
import ./rows { Schedule, Village }
import ./state { State, changes_only_village }

// What the claims mean by "saved as ticking them would be". The same months change nothing, and new
// ones start where NOTES.md says, in this officer's name. This checks `rescheduled` and `signed`,
// so it mustn't call them, or a slip in one would change the claims too.
pub spec fn ticked_by(tx: Tx, village: Village, months: [Month]) -> Village {
  if months == village.planned_months() { return village }
  Village {
    ..village,
    schedule: Plan.for_months(months)
      .map(plan => Schedule { plan, officer_id: tx.user_id, set_at: tx.now }),
  }
}

export query months_to_edit(user: User, db: State, village_id: Text) -> List<Month> {
  access.village_to_change(db, user.role, village_id).planned_months()
}

// With no months, this removes the plan.
export mutation set_months(
  edit db: State,
  edit tx: Tx,
  village_id: Text,
  change: Edit<List<Month>>,
) -> List<Month> {
  // The months are only accepted if they began from the saved ones, and then help is planned in
  // just those that were ticked.
  claim if succeeds {
    (old db).villages.row(village_id) is some(was)
      and change.over(was.planned_months()) returns ticked
      and db.villages.row(village_id) is some(now)
      and now.place == was.place
      and now.closed == was.closed
      and every month: Month { now.planned_months().has(month) == ticked.has(month) }
  }

  claim if succeeds {
    (old db).villages.row(village_id) is some(was)
      and db.villages.row(village_id) == ticked_by(tx, was, result)
  }

  claim if succeeds { changes_only_village(old db, db, village_id) }

  var village = access.village_to_change(db, tx.role, village_id)
  chosen = change.over(village.planned_months())
  months = Month.all.filter(month => chosen.has(month))
  prove every month: Month { months.has(month) == chosen.has(month) }
  check_are_open(village, months)
  village.schedule = rescheduled(village, months, tx)
  db.villages.put(village_id, village)
  months
}

// A village's plan and closed months. An officer's choice of closed months rests on just these, and
// `Evidence` and `Listing` add what their other choices rest on.
pub data VillageYear { village_id: Text, plan: Plan?, closed: List<Month> }

pub fn year_of(village_id: Str, village: Village) -> VillageYear {
  VillageYear { village_id, plan: village.schedule?.plan, closed: village.closed }
}

// Whether the village's plan and closed months are just as they were seen.
pub spec fn is_as_seen(db: State, seen: VillageYear) -> Bool {
  db.villages.row(seen.village_id) is some(saved)
    and seen.plan == saved.schedule?.plan
    and seen.closed == saved.closed
}

// Closes just these months, and reopens any others. Help that was planned in them is taken out.
export mutation set_closed(
  edit db: State,
  edit tx: Tx,
  seen: Seen<VillageYear>,
  closed: List<Month>,
) {
  // The plan and the closed months were as the officer saw them. Then just the chosen months are
  // closed, and the plan loses those and no others, and gains none.
  claim if succeeds {
    is_as_seen(old db, seen.value)
      and (old db).villages.row(seen.value.village_id) is some(was)
      and db.villages.row(seen.value.village_id) is some(now)
      and now.place == was.place
      and every month: Month {
        now.closed.has(month) == closed.has(month)
          and now.planned_months().has(month)
            == (was.planned_months().has(month) and not closed.has(month))
      }
  }

  // A plan that loses no month keeps its start and its author, and any other is saved as if this
  // officer had unticked them.
  claim if succeeds {
    (old db).villages.row(seen.value.village_id) is some(was)
      and db.villages.row(seen.value.village_id)?.schedule
        == if every month in closed { not was.planned_months().has(month) } {
          was.schedule
        } else {
          ticked_by(tx, was, was.planned_months().filter(month => not closed.has(month))).schedule
        }
  }

  claim if succeeds { changes_only_village(old db, db, seen.value.village_id) }

  village_id = seen.value.village_id
  var village = access.village_to_change(db, tx.role, village_id)
  seen.check_unchanged(year_of(village_id, village))
  kept = village.planned_months().filter(month => not closed.has(month))
  prove (kept == village.planned_months())
    == every month in closed { not village.planned_months().has(month) }
  village.schedule = rescheduled(village, kept, tx)
  village.closed = Month.all.filter(month => closed.has(month))
  db.villages.put(village_id, village)
}

// All that an officer's choice of a start month, or of the best months, rests on.
pub data Evidence { year: VillageYear, groups: List<Group> }

fn evidence(db: State, village_id: Str, village: Village) -> Evidence {
  Evidence { year: year_of(village_id, village), groups: forms.groups_in(db, village_id) }
}

// If the plan, the closed months or any group's beans have changed since the officer looked,
// they're asked to look again.
export mutation move(edit db: State, edit tx: Tx, seen: Seen<Evidence>, start: Month) {
  spec id = seen.value.year.village_id

  // A plan is only moved on the evidence as it stands, and only its start changes.
  claim if succeeds {
    is_as_seen(old db, seen.value.year)
      and seen.value.groups == forms.groups_in(old db, id)
      and seen.value.year.plan is some(seen_plan)
      and db.villages.row(id)?.schedule?.plan == Plan { ..seen_plan, start }
  }

  // The village keeps its place and its closed months, and the plan is shown as set by whoever
  // moved it.
  claim if succeeds {
    db.villages.row(id)?.place == (old db).villages.row(id)?.place
      and db.villages.row(id)?.closed == (old db).villages.row(id)?.closed
      and db.villages.row(id)?.schedule?.officer_id == tx.user_id
      and changes_only_village(old db, db, id)
  }

  village_id = seen.value.year.village_id
  var village = access.village_to_change(db, tx.role, village_id)
  plan =
    village.schedule?.plan else fail calls.invalid("This village no longer has a plan to move.")
  seen.check_unchanged(evidence(db, village_id, village))
  moved = plan.starting_in(start)
  check_are_open(village, moved.months())
  village.schedule = signed(moved, tx)
  db.villages.put(village_id, village)
}

// Plans help in the best `count` months. The same evidence always gives the same months, so they're
// those that the officer was shown.
export mutation use_best(edit db: State, edit tx: Tx, seen: Seen<Evidence>, count: Int) {
  spec id = seen.value.year.village_id

  // The evidence is as the officer saw it, and its best months are saved as ticking them would be.
  claim if succeeds {
    is_as_seen(old db, seen.value.year)
      and (old db).villages.row(id) is some(was)
      and seen.value.groups == forms.groups_in(old db, id)
      and best_plan(
        seen.value.groups.map(group => group.beans),
        was.closed,
        was.planned_months(),
        count,
      ) is some(best)
      and db.villages.row(id) == ticked_by(tx, was, best.months())
  }

  claim if succeeds { changes_only_village(old db, db, id) }

  village_id = seen.value.year.village_id
  var village = access.village_to_change(db, tx.role, village_id)
  seen.check_unchanged(evidence(db, village_id, village))
  all_beans = seen.value.groups.map(group => group.beans)
  best = best_plan(all_beans, village.closed, village.planned_months(), count)
    else fail calls.invalid("This village has no best months for that number.")
  village.schedule = rescheduled(village, best.months(), tx)
  db.villages.put(village_id, village)
}

fn check_are_open(village: Village, months: [Month]) {
  closed = months.filter(month => village.closed.has(month))
  if not closed.is_empty() {
    verb = if closed.size == 1 { "is" } else { "are" }
    fail calls.invalid("{words.month_list(closed)} {verb} closed to deliveries.")
  }
}

// Returns the village's schedule with help in these months, which are in the order of the calendar.
// Saving the same months mustn't give the plan a new author or another start.
pub fn rescheduled(village: Village, months: [Month], tx: Tx) -> Schedule? {
  if months == village.planned_months() { return village.schedule }
  Plan.for_months(months).map(plan => signed(plan, tx))
}

fn signed(plan: Plan, tx: Tx) -> Schedule {
  Schedule { plan, officer_id: tx.user_id, set_at: tx.now }
}
