// The months when help is planned in a village, which only an officer can change.
import calls { Edit, Seen }
import server/backend { Tx, User }
import ../share/findings { Group }
import ../share/months { Month }
import ../share/plan { Plan }
import ./access
import ./forms
import ./rows { Schedule }
import ./state { State, changes_only_village }

export query months_to_edit(user: User, db: State, village_id: Text) -> List<Month> {
  access.village_to_change(db, user.role, village_id).planned_months()
}

// With no months, this removes the plan.
export mutation set_months(
  edit db: State,
  edit tx: Tx,
  village_id: Text,
  change: Edit<List<Month>>,
) -> List<Month> {
  // The months are only accepted if they began from the saved ones, and then help is planned in
  // just those that were ticked.
  claim if succeeds {
    (old db).villages.row(village_id) is some(was)
      and change.over(was.planned_months()) returns ticked
      and db.villages.row(village_id) is some(now)
      and now.place == was.place
      and every month: Month { now.planned_months().has(month) == ticked.has(month) }
  }

  // New months start where NOTES.md says, in this officer's name. The same months change nothing.
  claim if succeeds {
    (old db).villages.row(village_id) is some(was)
      and db.villages.row(village_id)?.schedule
        == if result == was.planned_months() {
          was.schedule
        } else {
          Plan.for_months(result)
            .map(plan => Schedule { plan, officer_id: tx.user_id, set_at: tx.now })
        }
  }

  claim if succeeds { changes_only_village(old db, db, village_id) }

  var village = access.village_to_change(db, tx.role, village_id)
  saved_months = village.planned_months()
  chosen = change.over(saved_months)
  months = Month.all.filter(month => chosen.has(month))
  prove every month: Month { months.has(month) == chosen.has(month) }

  // Saving the same months mustn't give the plan a new author or another start.
  if months != saved_months {
    village.schedule = Plan.for_months(months).map(plan => signed(plan, tx))
    db.villages.put(village_id, village)
  }

  months
}

// All that an officer's choice of a start month rests on.
pub data Evidence { village_id: Text, plan: Plan, groups: List<Group> }

// If the plan or any group's beans have changed since the officer looked, they're asked to look
// again.
export mutation move(edit db: State, edit tx: Tx, seen: Seen<Evidence>, start: Month) {
  // A plan is only moved on the evidence as it stands, and only its start changes.
  claim if succeeds {
    (old db).villages.row(seen.value.village_id)?.schedule?.plan == seen.value.plan
      and seen.value.groups == forms.groups_in(old db, seen.value.village_id)
      and db.villages.row(seen.value.village_id)?.schedule?.plan
        == Plan { ..seen.value.plan, start }
  }

  // The village keeps its place, and the plan is shown as set by whoever moved it.
  claim if succeeds {
    spec id = seen.value.village_id
    db.villages.row(id)?.place == (old db).villages.row(id)?.place
      and db.villages.row(id)?.schedule?.officer_id == tx.user_id
      and changes_only_village(old db, db, id)
  }

  village_id = seen.value.village_id
  var village = access.village_to_change(db, tx.role, village_id)
  plan =
    village.schedule?.plan else fail calls.invalid("This village no longer has a plan to move.")
  seen.check_unchanged(Evidence { village_id, plan, groups: forms.groups_in(db, village_id) })
  village.schedule = signed(plan.starting_in(start), tx)
  db.villages.put(village_id, village)
}

fn signed(plan: Plan, tx: Tx) -> Schedule {
  Schedule { plan, officer_id: tx.user_id, set_at: tx.now }
}
