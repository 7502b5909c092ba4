// Giving one village's plan to the others in its district that have none.
import calls { Seen }
import server/backend { Tx, User }
import ../share/months { Month }
import ../share/plan { Plan }
import ./access
import ./plans
import ./rows { Village, name_key }
import ./state { State }

// All that an officer's choice to give a plan rests on. It has no names as they're spelled, since a
// village that's renamed is still the same village.
pub data Gift { village_id: Text, plan: Plan, district_key: Text, receiver_ids: List<Text> }

// A village that has no plan and can't be given this one, since these of its months are closed.
pub data LeftOut { key id: Text, name: Text, closed: List<Month> }

// What an officer is asked before a plan is given.
pub data Offer { gift: Gift, district: Text, receiver_names: List<Text>, left_out: List<LeftOut> }

export query offer(user: User, db: State, village_id: Text) -> Offer {
  offer_from(db, user.role, village_id)
}

// Returns how many villages were given the plan.
export mutation give(edit db: State, edit tx: Tx, seen: Seen<Gift>) -> Int {
  gift = offer_from(db, tx.role, seen.value.village_id).gift
  seen.check_unchanged(
    gift,
    message: "The plan, the district or its villages have changed since you were asked, so nothing was saved.",
  )

  months = gift.plan.months()
  for id in gift.receiver_ids {
    var village = access.village_to_change(db, tx.role, id)
    village.schedule = plans.rescheduled(village, months, tx)
    db.villages.put(id, village)
  }

  gift.receiver_ids.size
}

fn offer_from(db: State, rank: Int, village_id: Str) -> Offer {
  giver = access.village_to_change(db, rank, village_id)
  plan = giver.schedule?.plan else fail calls.invalid("{giver.place.name} has no plan to give.")
  if not giver.place.has_district() {
    fail calls.invalid("{giver.place.name} has no district to give its plan to.")
  }

  district_key = name_key(giver.place.district)
  unplanned = access.villages(db).filter(((_, village)) => {
    village.schedule is none and name_key(village.place.district) == district_key
  })

  receivers = unplanned.filter(((_, village)) => plan.avoids(village.closed))
  left_out = unplanned.filter(((_, village)) => not plan.avoids(village.closed))
  Offer {
    gift: Gift { village_id, plan, district_key, receiver_ids: receivers.map(((id, _)) => id) },
    district: giver.place.district,
    receiver_names: receivers.map(((_, village)) => village.place.name),
    left_out: left_out.map(((id, village)) => LeftOut {
      id,
      name: village.place.name,
      closed: village.closed.filter(month => plan.covers(month)),
    }),
  }
}
