// The villages that the agency works in.
import calls { Edit, Seen }
import server/backend { Tx, User }
import ../share/beans { percent }
import ../share/best_months { best_worst }
import ../share/findings { Findings, Group }
import ../share/months { Month }
import ../share/plan { Plan }
import ../share/same_names { name_key }
import ./access
import ./account
import ./forms { ShownForm }
import ./plans { VillageYear }
import ./rows { Place, Village }
import ./state { State, changes_only_village }

// `findings` and `best_percent` are none until a village has both a plan and a group. The second is
// the worst coverage under the best months, at the plan's own number.
pub data VillageSummary {
  key id: Text,
  place: Place,
  district_key: Text,
  plan: Plan?,
  group_count: Int,
  findings: Findings?,
  best_percent: Int?,
}

export query list(_: User, db: State) -> List<VillageSummary> {
  // Every village is listed once, with the findings of its own groups, plan and closed months.
  claim succeeds and result.map(listed => listed.id) == db.villages.entries().map(((id, _)) => id)
  claim succeeds and every listed in result {
    listed.plan == db.villages.row(listed.id)?.schedule?.plan
      and listed.group_count == forms.groups_in(db, listed.id).size
      and listed.findings
        == if listed.plan is some(plan) {
          Findings.of(
            forms.groups_in(db, listed.id),
            plan,
            db.villages.row(listed.id)?.closed else [],
          )
        } else {
          none
        }
  }

  claim succeeds and every listed in result {
    db.villages.row(listed.id) is some(village)
      and listed.best_percent
        == best_worst(
          forms.groups_in(db, listed.id).map(group => group.beans),
          village.closed,
          village.planned_months().size,
        ).map(percent)
  }

  access.villages(db).map(((id, village)) => summary(db, id, village))
}

fn summary(db: State, id: Str, village: Village) -> VillageSummary {
  (groups, plan) = (forms.groups_in(db, id), village.schedule?.plan)
  findings = if plan is some(planned) { Findings.of(groups, planned, village.closed) } else { none }
  all_beans = groups.map(group => group.beans)
  best_percent = best_worst(all_beans, village.closed, village.planned_months().size).map(percent)
  VillageSummary {
    id,
    place: village.place,
    district_key: name_key(village.place.district),
    plan,
    group_count: groups.size,
    findings,
    best_percent,
  }
}

pub data ShownSchedule { plan: Plan, officer: Text, set_at: Moment }

// `forms` has only those that count, and `groups` is what the findings may know of them.
pub data VillageDetails {
  id: Text,
  place: Place,
  has_district: Bool,
  schedule: ShownSchedule?,
  closed: List<Month>,
  forms: List<ShownForm>,
  groups: List<Group>,
  set_aside: List<ShownForm>,
}

export query one(user: User, db: State, id: Text) -> VillageDetails {
  // A village's screen is given the same groups, plan and closed months as its line in the list.
  claim succeeds == db.villages.has(id)
  claim if succeeds {
    result.groups == forms.groups_in(db, id)
      and result.schedule?.plan == db.villages.row(id)?.schedule?.plan
      and result.closed == db.villages.row(id)?.closed
  }

  // The forms that it draws as counted are those groups' forms, and the rest stay on view.
  claim if succeeds {
    result.forms.map(form => Group { name: form.answers.group, beans: form.answers.beans })
      == result.groups
  }

  claim if succeeds {
    result.set_aside.map(form => form.id)
      == db.forms.entries()
        .filter(((_, form)) => form.village_id == id)
        .filter(((_, form)) => form.set_aside is not none)
        .map(((form_id, _)) => form_id)
  }

  village = access.village(db, id)
  counted = forms.counted_in(db, id)
  set_aside = access.forms_in(db, id).filter(((_, form)) => form.set_aside is not none)
  VillageDetails {
    id,
    place: village.place,
    has_district: village.place.has_district(),
    schedule: village.schedule.map(schedule => ShownSchedule {
      plan: schedule.plan,
      officer: account.name_of(db, schedule.officer_id),
      set_at: schedule.set_at,
    }),
    closed: village.closed,
    forms: counted.map(((form_id, form)) => forms.shown(db, user.id, form_id, form)),
    groups: forms.groups_in(db, id),
    set_aside: set_aside.map(((form_id, form)) => forms.shown(db, user.id, form_id, form)),
  }
}

// Field workers may add one too, so that they needn't wait for the office to record a meeting.
export mutation add(_: User, edit db: State, edit tx: Tx, place: Place) -> Text {
  id = tx.new_id()
  check_is_free(db, id, place)
  db.villages.insert(id, Village { place })
  id
}

export mutation update(edit db: State, edit tx: Tx, id: Text, change: Edit<Place>) -> Place {
  // An edit is never dropped without a word. It's only accepted if it began from the saved place,
  // and then just what was typed is saved.
  claim if succeeds {
    (old db).villages.row(id) is some(was)
      and change.over(was.place) returns typed
      and db.villages.row(id) == Village { ..was, place: typed }
      and result == typed
      and changes_only_village(old db, db, id)
  }

  saved = access.village_to_change(db, tx.role, id)
  place = change.over(saved.place)
  check_is_free(db, id, place)
  db.villages.put(id, Village { ..saved, place })
  place
}

// What an officer sees of a village that they're about to remove.
pub data Listing { year: VillageYear, place: Place }

export mutation remove(edit db: State, edit tx: Tx, seen: Seen<Listing>) {
  // A village is only removed if its place, plan and closed months are as the officer saw them.
  claim if succeeds {
    spec seen_id = seen.value.year.village_id
    plans.is_as_seen(old db, seen.value.year)
      and (old db).villages.row(seen_id)?.place == seen.value.place
      and not db.villages.has(seen_id)
      and changes_only_village(old db, db, seen_id)
  }

  id = seen.value.year.village_id
  saved = access.village_to_change(db, tx.role, id)
  seen.check_unchanged(Listing { year: plans.year_of(id, saved), place: saved.place })
  if db.forms.count_by(it => it.village, id) > 0 {
    fail calls.invalid("{saved.place.name} has forms, so it can't be removed.")
  }

  db.villages.remove(id)
}

fn check_is_free(db: State, id: Str, place: Place) {
  if db.villages.find(it => it.place, place.key()) is some((other_id, other)) and other_id != id {
    fail calls.invalid(
      "{other.place.name} is already listed. If this is another village, give its district.",
      field: "name",
    )
  }
}
