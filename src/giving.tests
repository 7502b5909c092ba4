import calls { Edit }
import sim
import tasks
import server/scenarios { TestClient, kill, start }
import ../share/samples { farmers }
import ./helpers {
  add_village, close_months, give_plan, joined, officer, plan_help, plan_in, record, remove_village,
  seen_evidence, seen_gift, set_place, signed_in,
}
import ./main { play }
import ./plans
import ./villages { Listing }

with scenarios

// The villages' ids. Tudu is added before Kura, so that their names are in another order.
pub data Sample { sabon: Text, tudu: Text, kura: Text, birni: Text, gazawa: Text }

pub fn add_sample(olga: TestClient) -> Sample {
  sample = Sample {
    sabon: add_village(olga, "Sabon Gari", "Dakoro"),
    tudu: add_village(olga, "Tudu", "Dakoro"),
    kura: add_village(olga, "Kura", "DAKORO"),
    birni: add_village(olga, "Birni", "Dakoro"),
    gazawa: add_village(olga, "Gazawa", "Maradi"),
  }

  _ = record(olga, sample.tudu, "Farmers", farmers)
  plan_help(olga, sample.sabon, [:june, :july, :august])
  plan_help(olga, sample.birni, [:october])
  sample
}

// Lists every village that has a plan, in the order that they were added.
pub fn all_plans(reader: TestClient) -> List<Text> {
  reader.send(Server.villages.list())
    .filter(village => village.plan is not none)
    .map(village => "{village.place.name}: {plan_in(reader, village.id)}")
}

pub const before_giving: List<Text> = ["Sabon Gari: Jun–Aug by olga", "Birni: Oct by olga"]

pub const after_giving: List<Text> = [
  "Sabon Gari: Jun–Aug by olga",
  "Tudu: Jun–Aug by omar",
  "Kura: Jun–Aug by omar",
  "Birni: Oct by olga",
]

test "a plan goes to just its district's villages that have none, and lasts through a restart" {
  play(() => {
    (olga, omar) = (officer(), officer("omar"))
    Sample { sabon, birni, gazawa, .. } = add_sample(olga)
    others = [sabon, birni, gazawa].map(id => olga.send(Server.villages.one(id)))
    expect give_plan(omar, sabon) == 2 and all_plans(olga) == after_giving

    kill()
    start([])
    expect all_plans(olga) == after_giving
    expect others.all(was => olga.send(Server.villages.one(was.id)) == was)
  })
}

test "each plan is then its village's own, and a later village starts with none" {
  play(() => {
    (olga, omar) = (officer(), officer("omar"))
    sabon = add_sample(olga).sabon
    expect give_plan(omar, sabon) == 2
    expect give_plan(olga, sabon) == 0 and all_plans(olga) == after_giving

    plan_help(omar, sabon, [:may])
    zango = add_village(olga, "Zango", " dakoro\u{a0}")
    expect plan_in(olga, zango) == "No plan"
    expect give_plan(omar, sabon) == 1 and plan_in(olga, zango) == "May by omar"
    expect all_plans(olga)[1..4] == after_giving[1..4]
  })
}

test "a field worker can't give a plan, an admin can, and nobody can from a village that has none" {
  play(() => {
    (ann, olga, admin) = (joined("ann"), officer(), signed_in("admin"))
    Sample { sabon, tudu, .. } = add_sample(olga)
    seen = seen_gift(olga, sabon)
    expect ann.send(Server.giving.offer(sabon)) fails e and e.kind is :forbidden
    expect ann.send(Server.giving.give(seen)) fails e and e.kind is :forbidden

    from_tudu = Seen.of(Gift { ..seen.value, village_id: tudu })
    expect admin.send(Server.giving.give(from_tudu)) fails e
      and e.message == "Tudu has no plan to give."
    expect all_plans(olga) == before_giving
    expect give_plan(admin, sabon) == 2
  })
}

test "villages whose district is blank aren't a district" {
  blank = each("", "  ", "\u{200e}\u{a0}")
  play(() => {
    olga = officer()
    (akka, zango) = (add_village(olga, "Akka", blank), add_village(olga, "Zango"))
    plan_help(olga, akka, [:june])
    plan = olga.send(Server.villages.one(akka)).schedule?.plan else panic("it was planned")
    gift = Gift { village_id: akka, plan, district_key: "", receiver_ids: [zango] }
    refusal = "Akka has no district to give its plan to."
    expect olga.send(Server.giving.offer(akka)) fails e and e.message == refusal
    expect olga.send(Server.giving.give(Seen.of(gift))) fails e and e.message == refusal
    expect plan_in(olga, zango) == "No plan"
  })
}

test "the months are given as ticking them would be, and the giver keeps its start" {
  play(() => {
    (olga, omar) = (officer(), officer("omar"))
    sabon = add_sample(olga).sabon
    plan_help(olga, sabon, [:january, :july])
    olga.send(Server.plans.move(seen_evidence(olga, sabon), :october))
    expect give_plan(omar, sabon) == 2
    expect all_plans(olga)[..3]
      == ["Sabon Gari: Oct, Apr by olga", "Tudu: Apr, Oct by omar", "Kura: Apr, Oct by omar"]
  })
}

test "a village that has closed one of the months is left out, and no closed month is reopened" {
  play(() => {
    (olga, omar) = (officer(), officer("omar"))
    Sample { sabon, tudu, kura, .. } = add_sample(olga)
    close_months(olga, sabon, [:january])
    close_months(olga, tudu, [:may])
    close_months(olga, kura, [:may, :july])
    asked = omar.send(Server.giving.offer(sabon))
    expect asked.receiver_names == ["Tudu"]
    expect asked.left_out == [LeftOut { id: kura, name: "Kura", closed: [:july] }]

    expect give_plan(omar, sabon) == 1
    expect plan_in(olga, tudu) == "Jun–Aug by omar" and plan_in(olga, kura) == "No plan"
    expect olga.send(Server.villages.one(tudu)).closed == [:may]
    expect olga.send(Server.villages.one(kura)).closed == [:may, :july]
  })
}

test "a caller can't add a village of their choice to those that get the plan" {
  play(() => {
    olga = officer()
    Sample { sabon, birni, gazawa, .. } = add_sample(olga)
    var gift = seen_gift(olga, sabon).value
    gift.receiver_ids.push(each(birni, gazawa))
    expect olga.send(Server.giving.give(Seen.of(gift))) fails e and e.code == "changed_elsewhere"
    expect all_plans(olga) == before_giving
  })
}

// What someone else may do while an officer is being asked, and whether agreeing still works then.
pub table Meanwhile  | is_harmless: Bool {
  plan_moved         | false
  plan_removed       | false
  district_changed   | false
  district_renamed   | false
  tudu_planned       | false
  birni_unplanned    | false
  kura_removed       | false
  kura_replaced      | false
  kura_in_maradi     | false
  village_added      | false
  july_closed        | false
  group_recorded     | true
  birni_changed      | true
  gazawa_planned     | true
  kura_renamed       | true
  district_respelled | true
  may_closed         | true
}

pub fn Meanwhile.happen(self, olga: TestClient, sample: Sample) {
  Sample { sabon, tudu, kura, birni, gazawa } = sample
  match self {
    :plan_moved => olga.send(Server.plans.move(seen_evidence(olga, sabon), :may))
    :plan_removed => plan_help(olga, sabon, [])
    :district_changed => set_place(olga, sabon, "Sabon Gari", "Maradi")
    :district_renamed => {
      set_place(olga, sabon, "Sabon Gari", "Kornaka")
      set_place(olga, tudu, "Tudu", "Kornaka")
      set_place(olga, kura, "Kura", "Kornaka")
    }
    :tudu_planned => plan_help(olga, tudu, [:march])
    :birni_unplanned => plan_help(olga, birni, [])
    :kura_removed | :kura_replaced => {
      remove_village(olga, kura)
      if self is :kura_replaced { _ = add_village(olga, "Kura", "DAKORO") }
    }
    :kura_in_maradi => set_place(olga, kura, "Kura", "Maradi")
    :village_added => _ = add_village(olga, "Zango", "Dakoro")
    :july_closed => close_months(olga, kura, [:july])
    :group_recorded => _ = record(olga, tudu, "Fishers", farmers)
    :birni_changed => plan_help(olga, birni, [:november])
    :gazawa_planned => plan_help(olga, gazawa, [:march])
    :kura_renamed => set_place(olga, kura, "Zango", "Dakoro")
    :district_respelled => set_place(olga, sabon, "Sabon Gari", "dakoro ")
    :may_closed => close_months(olga, kura, [:may])
  }
}

test "giving is refused just if the plan, the district or who would get the months has changed" {
  set_time_limit(5m)
  meanwhile = each(Meanwhile.all)
  play(() => {
    (olga, omar) = (officer(), officer("omar"))
    sample = add_sample(olga)
    agreeing = Server.giving.give(seen_gift(omar, sample.sabon))
    meanwhile.happen(olga, sample)
    if meanwhile.is_harmless {
      expect omar.send(agreeing) == 2
      expect [sample.tudu, sample.kura].all(id => plan_in(olga, id) == "Jun–Aug by omar")
    } else {
      before = all_plans(olga)
      expect omar.send(agreeing) fails e
        and if meanwhile is :plan_removed {
          e.message == "Sabon Gari has no plan to give."
        } else {
          e.code == "changed_elsewhere"
        }

      expect all_plans(olga) == before
    }
  })
}

test "if two plans are given to a district at once, all of its villages get the same one" (
  _: sim.Seed,
) {
  play(() => {
    (olga, omar) = (officer(), officer("omar"))
    Sample { sabon, tudu, kura, birni, .. } = add_sample(olga)
    (givers, gifts) = ([omar, olga], [seen_gift(omar, sabon), seen_gift(olga, birni)])
    simulate(only: [], () => {
      replies = tasks.map_index(2, i => givers[i].post_call(Server.giving.give(gifts[i])))
      loser =
        replies.find_where(reply => reply.contains("changed_elsewhere")) else panic("both won")
      won = if loser == 1 { "Jun–Aug by omar" } else { "Oct by olga" }
      expect plan_in(olga, tudu) == won and plan_in(olga, kura) == won
    })
  })
}
