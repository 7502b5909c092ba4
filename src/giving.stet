// Giving one village's plan to the others in its district that have none.
import calls { Seen }
import server/backend { Tx, User }
import ../share/months { Month }
import ../share/plan { Plan }
import ../share/same_names { name_key }
import ./access
import ./plans { ticked_by }
import ./roles
import ./state { State }

// All that an officer's choice to give a plan rests on. It has no names as they're spelled, since a
// village that's renamed is still the same village.
pub data Gift { village_id: Text, plan: Plan, district_key: Text, receiver_ids: List<Text> }

// A village that has no plan and can't be given this one, since these of its months are closed.
pub data LeftOut { key id: Text, name: Text, closed: List<Month> }

// What an officer is asked before a plan is given.
pub data Offer { gift: Gift, district: Text, receiver_names: List<Text>, left_out: List<LeftOut> }

export query offer(user: User, db: State, village_id: Text) -> Offer {
  // The officer is asked about the saved plan, and is given the names of those that would get it.
  claim if succeeds {
    result.gift.village_id == village_id and is_current(db, result.gift) and names_match(db, result)
  }

  offer_from(db, user.role, village_id)
}

// Returns how many villages were given the plan.
export mutation give(edit db: State, edit tx: Tx, seen: Seen<Gift>) -> Int {
  // Only an officer or an admin gives a plan, and only while all that they were asked about is so.
  claim if succeeds { roles.is_officer(tx.role) and is_current(old db, seen.value) }

  // Each of those villages gets the months as if this officer had ticked them, and nothing else
  // changes.
  claim if succeeds {
    every id: Text {
      db.villages.row(id)
        == if seen.value.receiver_ids.has(id) {
          (old db).villages.row(id).map(was => ticked_by(tx, was, seen.value.plan.months()))
        } else {
          (old db).villages.row(id)
        }
    }
  }

  claim if succeeds {
    result == seen.value.receiver_ids.size
      and identical(db.forms, (old db).forms)
      and identical(db.notes, (old db).notes)
  }

  // No village that has a plan is changed, and nor is one in another district or in none.
  claim if succeeds {
    (old db).villages.row(seen.value.village_id) is some(giver) and every id: Text {
      if (old db).villages.row(id) is some(was) and db.villages.row(id) != was {
        was.schedule is none
          and name_key(was.place.district) == name_key(giver.place.district)
          and name_key(was.place.district) != ""
      }
    }
  }

  // No village in the district is forgotten, unless help couldn't reach it in one of the months.
  claim if succeeds {
    every id: Text {
      if db.villages.row(id) is some(now)
          and name_key(now.place.district) == seen.value.district_key {
        now.schedule is not none or any month in now.closed { seen.value.plan.covers(month) }
      }
    }
  }

  gift = offer_from(db, tx.role, seen.value.village_id).gift
  seen.check_unchanged(
    gift,
    message: "The plan, the district or its villages have changed since you were asked, so nothing was saved.",
  )

  months = gift.plan.months()
  for done, id in gift.receiver_ids {
    invariant every other: Text {
      db.villages.row(other)
        == if gift.receiver_ids[..done].has(other) {
          (old db).villages.row(other).map(was => ticked_by(tx, was, months))
        } else {
          (old db).villages.row(other)
        }
    }

    var village = access.village_to_change(db, tx.role, id)
    village.schedule = plans.rescheduled(village, months, tx)
    db.villages.put(id, village)
  }

  gift.receiver_ids.size
}

// Whether this is the village's plan and district, and just the villages that would get its months.
spec fn is_current(db: State, gift: Gift) -> Bool {
  db.villages.row(gift.village_id) is some(giver)
    and giver.schedule?.plan == gift.plan
    and name_key(giver.place.district) == gift.district_key
    and gift.district_key != ""
    and every id: Text {
      gift.receiver_ids.has(id)
        == (db.villages.row(id) is some(other)
          and other.schedule is none
          and name_key(other.place.district) == gift.district_key
          and every month in other.closed { not gift.plan.covers(month) })
    }
}

spec fn names_match(db: State, asked: Offer) -> Bool {
  asked.receiver_names.size == asked.gift.receiver_ids.size
    and every at, id in asked.gift.receiver_ids {
      db.villages.row(id)?.place.name == asked.receiver_names[at]
    }
}

fn offer_from(db: State, rank: Int, village_id: Str) -> Offer {
  claim if succeeds {
    roles.is_officer(rank) and result.gift.village_id == village_id
  }

  claim if succeeds { is_current(db, result.gift) }
  claim if succeeds { names_match(db, result) }

  giver = access.village_to_change(db, rank, village_id)
  plan = giver.schedule?.plan else fail calls.invalid("{giver.place.name} has no plan to give.")
  if not giver.place.has_district() {
    fail calls.invalid("{giver.place.name} has no district to give its plan to.")
  }

  district_key = name_key(giver.place.district)
  unplanned = access.villages(db).filter(((_, village)) => {
    village.schedule is none and name_key(village.place.district) == district_key
  })

  prove every id: Text {
    if db.villages.row(id) is some(other)
        and other.schedule is none
        and name_key(other.place.district) == district_key {
      unplanned.has((id, other))
    }
  }

  // No plan may have help in a closed month, so a village that has closed one can't get this plan.
  receivers = unplanned.filter(((_, village)) => plan.avoids(village.closed))
  left_out = unplanned.filter(((_, village)) => not plan.avoids(village.closed))
  Offer {
    gift: Gift { village_id, plan, district_key, receiver_ids: receivers.map(((id, _)) => id) },
    district: giver.place.district,
    receiver_names: receivers.map(((_, village)) => village.place.name),
    left_out: left_out.map(((id, village)) => LeftOut {
      id,
      name: village.place.name,
      closed: village.closed.filter(month => plan.covers(month)),
    }),
  }
}
