// Giving a plan to a district, first by calls to the server and then on the screen.
import calls { Edit }
import sim
import tasks
import test_tabs { BrowserTab, css }
import server/scenarios { TestClient, becomes_true, kill, start, wait }
import ../share/samples { farmers }
import ./helpers {
  add_village, close_months, give_plan, joined, officer, plan_help, plan_in, record, remove_village,
  seen_evidence, seen_gift, set_place, signed_in,
}
import ./main { play }
import ./plans
import ./villages { Listing }

with scenarios

// The villages' ids. Tudu is added before Kura, so that their names are in another order.
data Sample { sabon: Text, tudu: Text, kura: Text, birni: Text, gazawa: Text }

fn add_sample(olga: TestClient) -> Sample {
  sample = Sample {
    sabon: add_village(olga, "Sabon Gari", "Dakoro"),
    tudu: add_village(olga, "Tudu", "Dakoro"),
    kura: add_village(olga, "Kura", "DAKORO"),
    birni: add_village(olga, "Birni", "Dakoro"),
    gazawa: add_village(olga, "Gazawa", "Maradi"),
  }

  _ = record(olga, sample.tudu, "Farmers", farmers)
  plan_help(olga, sample.sabon, [:june, :july, :august])
  plan_help(olga, sample.birni, [:october])
  sample
}

// Lists every village that has a plan, in the order that they were added.
fn all_plans(reader: TestClient) -> List<Text> {
  reader.send(Server.villages.list())
    .filter(village => village.plan is not none)
    .map(village => "{village.place.name}: {plan_in(reader, village.id)}")
}

const before_giving: List<Text> = ["Sabon Gari: Jun–Aug by olga", "Birni: Oct by olga"]

const after_giving: List<Text> = [
  "Sabon Gari: Jun–Aug by olga",
  "Tudu: Jun–Aug by omar",
  "Kura: Jun–Aug by omar",
  "Birni: Oct by olga",
]

test "a plan goes to just its district's villages that have none, and lasts through a restart" {
  play(() => {
    (olga, omar) = (officer(), officer("omar"))
    Sample { sabon, birni, gazawa, .. } = add_sample(olga)
    others = [sabon, birni, gazawa].map(id => olga.send(Server.villages.one(id)))
    expect give_plan(omar, sabon) == 2 and all_plans(olga) == after_giving

    kill()
    start([])
    expect all_plans(olga) == after_giving
    expect others.all(was => olga.send(Server.villages.one(was.id)) == was)
  })
}

test "each plan is then its village's own, and a later village starts with none" {
  play(() => {
    (olga, omar) = (officer(), officer("omar"))
    sabon = add_sample(olga).sabon
    expect give_plan(omar, sabon) == 2
    expect give_plan(olga, sabon) == 0 and all_plans(olga) == after_giving

    plan_help(omar, sabon, [:may])
    zango = add_village(olga, "Zango", " dakoro\u{a0}")
    expect plan_in(olga, zango) == "No plan"
    expect give_plan(omar, sabon) == 1 and plan_in(olga, zango) == "May by omar"
    expect all_plans(olga)[1..4] == after_giving[1..4]
  })
}

test "a field worker can't give a plan, an admin can, and nobody can from a village that has none" {
  play(() => {
    (ann, olga, admin) = (joined("ann"), officer(), signed_in("admin"))
    Sample { sabon, tudu, .. } = add_sample(olga)
    seen = seen_gift(olga, sabon)
    expect ann.send(Server.giving.offer(sabon)) fails e and e.kind is :forbidden
    expect ann.send(Server.giving.give(seen)) fails e and e.kind is :forbidden

    from_tudu = Seen.of(Gift { ..seen.value, village_id: tudu })
    expect admin.send(Server.giving.give(from_tudu)) fails e
      and e.message == "Tudu has no plan to give."
    expect all_plans(olga) == before_giving
    expect give_plan(admin, sabon) == 2
  })
}

test "villages whose district is blank aren't a district" {
  blank = each("", "  ", "\u{200e}\u{a0}")
  play(() => {
    olga = officer()
    (akka, zango) = (add_village(olga, "Akka", blank), add_village(olga, "Zango"))
    plan_help(olga, akka, [:june])
    plan = olga.send(Server.villages.one(akka)).schedule?.plan else panic("it was planned")
    gift = Gift { village_id: akka, plan, district_key: "", receiver_ids: [zango] }
    refusal = "Akka has no district to give its plan to."
    expect olga.send(Server.giving.offer(akka)) fails e and e.message == refusal
    expect olga.send(Server.giving.give(Seen.of(gift))) fails e and e.message == refusal
    expect plan_in(olga, zango) == "No plan"
  })
}

test "the months are given as ticking them would be, and the giver keeps its start" {
  play(() => {
    (olga, omar) = (officer(), officer("omar"))
    sabon = add_sample(olga).sabon
    plan_help(olga, sabon, [:january, :july])
    olga.send(Server.plans.move(seen_evidence(olga, sabon), :october))
    expect give_plan(omar, sabon) == 2
    expect all_plans(olga)[..3]
      == ["Sabon Gari: Oct, Apr by olga", "Tudu: Apr, Oct by omar", "Kura: Apr, Oct by omar"]
  })
}

test "a village that has closed one of the months is left out, and no closed month is reopened" {
  play(() => {
    (olga, omar) = (officer(), officer("omar"))
    Sample { sabon, tudu, kura, .. } = add_sample(olga)
    close_months(olga, sabon, [:january])
    close_months(olga, tudu, [:may])
    close_months(olga, kura, [:may, :july])
    asked = omar.send(Server.giving.offer(sabon))
    expect asked.receiver_names == ["Tudu"]
    expect asked.left_out == [LeftOut { id: kura, name: "Kura", closed: [:july] }]

    expect give_plan(omar, sabon) == 1
    expect plan_in(olga, tudu) == "Jun–Aug by omar" and plan_in(olga, kura) == "No plan"
    expect olga.send(Server.villages.one(tudu)).closed == [:may]
    expect olga.send(Server.villages.one(kura)).closed == [:may, :july]
  })
}

test "a caller can't add a village of their choice to those that get the plan" {
  play(() => {
    olga = officer()
    Sample { sabon, birni, gazawa, .. } = add_sample(olga)
    var gift = seen_gift(olga, sabon).value
    gift.receiver_ids.push(each(birni, gazawa))
    expect olga.send(Server.giving.give(Seen.of(gift))) fails e and e.code == "changed_elsewhere"
    expect all_plans(olga) == before_giving
  })
}

// What someone else may do while an officer is being asked, and whether agreeing still works then.
table Meanwhile      | is_harmless: Bool {
  plan_moved         | false
  plan_removed       | false
  district_changed   | false
  district_renamed   | false
  tudu_planned       | false
  birni_unplanned    | false
  kura_removed       | false
  kura_replaced      | false
  kura_in_maradi     | false
  village_added      | false
  july_closed        | false
  group_recorded     | true
  birni_changed      | true
  gazawa_planned     | true
  kura_renamed       | true
  district_respelled | true
  may_closed         | true
}

fn Meanwhile.happen(self, olga: TestClient, sample: Sample) {
  Sample { sabon, tudu, kura, birni, gazawa } = sample
  match self {
    :plan_moved => olga.send(Server.plans.move(seen_evidence(olga, sabon), :may))
    :plan_removed => plan_help(olga, sabon, [])
    :district_changed => set_place(olga, sabon, "Sabon Gari", "Maradi")
    :district_renamed => {
      set_place(olga, sabon, "Sabon Gari", "Kornaka")
      set_place(olga, tudu, "Tudu", "Kornaka")
      set_place(olga, kura, "Kura", "Kornaka")
    }
    :tudu_planned => plan_help(olga, tudu, [:march])
    :birni_unplanned => plan_help(olga, birni, [])
    :kura_removed | :kura_replaced => {
      remove_village(olga, kura)
      if self is :kura_replaced { _ = add_village(olga, "Kura", "DAKORO") }
    }
    :kura_in_maradi => set_place(olga, kura, "Kura", "Maradi")
    :village_added => _ = add_village(olga, "Zango", "Dakoro")
    :july_closed => close_months(olga, kura, [:july])
    :group_recorded => _ = record(olga, tudu, "Fishers", farmers)
    :birni_changed => plan_help(olga, birni, [:november])
    :gazawa_planned => plan_help(olga, gazawa, [:march])
    :kura_renamed => set_place(olga, kura, "Zango", "Dakoro")
    :district_respelled => set_place(olga, sabon, "Sabon Gari", "dakoro ")
    :may_closed => close_months(olga, kura, [:may])
  }
}

test "giving is refused just if the plan, the district or who would get the months has changed" {
  set_time_limit(5m)
  meanwhile = each(Meanwhile.all)
  play(() => {
    (olga, omar) = (officer(), officer("omar"))
    sample = add_sample(olga)
    agreeing = Server.giving.give(seen_gift(omar, sample.sabon))
    meanwhile.happen(olga, sample)
    if meanwhile.is_harmless {
      expect omar.send(agreeing) == 2
      expect [sample.tudu, sample.kura].all(id => plan_in(olga, id) == "Jun–Aug by omar")
    } else {
      before = all_plans(olga)
      expect omar.send(agreeing) fails e
        and if meanwhile is :plan_removed {
          e.message == "Sabon Gari has no plan to give."
        } else {
          e.code == "changed_elsewhere"
        }

      expect all_plans(olga) == before
    }
  })
}

test "if two plans are given to a district at once, all of its villages get the same one" (
  _: sim.Seed,
) {
  play(() => {
    (olga, omar) = (officer(), officer("omar"))
    Sample { sabon, tudu, kura, birni, .. } = add_sample(olga)
    (givers, gifts) = ([omar, olga], [seen_gift(omar, sabon), seen_gift(olga, birni)])
    simulate(only: [], () => {
      replies = tasks.map_index(2, i => givers[i].post_call(Server.giving.give(gifts[i])))
      loser =
        replies.find_where(reply => reply.contains("changed_elsewhere")) else panic("both won")
      won = if loser == 1 { "Jun–Aug by omar" } else { "Oct by olga" }
      expect plan_in(olga, tudu) == won and plan_in(olga, kura) == won
    })
  })
}

// The button, and the question that it asks

const button = "Give this plan to the district"

fn named(tab: BrowserTab) -> List<Text> { tab.texts(css("dialog .receivers li")) }

test "the question has the months and the names, canceling changes nothing, and agreeing saves"
    with test_tabs {
  play(() => {
    (olga, omar) = (officer(), officer("omar"))
    Sample { sabon, tudu, .. } = add_sample(olga)
    (list, tab) = (olga.open_tab("/"), omar.open_tab("/villages/{sabon}"))
    tab.click(button)
    expect tab.texts(css("dialog"))
      == ["Give this plan to 2 villages? Months of help: Jun–Aug Kura Tudu Cancel Give the plan"]
    if each(true, false) { tab.click("Cancel") } else { tab.press("escape") }
    expect tab.count(css("dialog")) == 0 and all_plans(olga) == before_giving
    expect list.is_visible(css(".stats > div", text: "Without a plan 3 Of 5 villages"))

    tab.click(button)
    tab.click("Give the plan")
    expect tab.is_visible("Help is planned in 2 more villages.") and tab.count(css("dialog")) == 0
    expect all_plans(olga) == after_giving
    list.reload()
    expect list.is_visible(css(".stats > div", text: "Without a plan 1 Of 5 villages"))

    tab.visit("/villages/{tudu}")
    expect tab.texts(css("article .share")) == ["75% 15 of 20 Reached"]
    expect tab.texts(css(".stats > div"))[0].starts_with("Planned help Jun–Aug Set by omar")
  })
}

test "an officer is told when no other village is without a plan, and can give to a later one"
    with test_tabs {
  play(() => {
    (olga, omar) = (officer(), officer("omar"))
    Sample { sabon, kura, gazawa, .. } = add_sample(olga)
    tab = omar.open_tab("/villages/{sabon}")
    tab.click(button)
    tab.click("Give the plan")
    for (id, district) in [(sabon, "Dakoro"), (kura, "DAKORO"), (gazawa, "Maradi")] {
      plan_help(omar, id, [:may])
      tab.visit("/villages/{id}")
      tab.click(button)
      expect tab.is_visible("No other village in {district} is without a plan.")
      expect tab.count(css("dialog")) == 0
    }

    _ = add_village(olga, "Zango", "Dakoro")
    tab.visit("/villages/{sabon}")
    tab.click(button)
    expect named(tab) == ["Zango"] and tab.is_visible("Months of help: May")
    tab.click("Give the plan")
    expect tab.is_visible("Help is planned in 1 more village.")
  })
}

test "only an officer or an admin has the button, and only where there's a plan and a district"
    with test_tabs {
  play(() => {
    (ann, olga, admin) = (joined("ann"), officer(), signed_in("admin"))
    Sample { sabon, tudu, .. } = add_sample(olga)
    expect not ann.open_tab("/villages/{sabon}").is_visible(button)
    tab = admin.open_tab("/villages/{tudu}")
    expect tab.is_visible("Plan help") and not tab.is_visible(button)
    for (name, blank) in [("Akka", ""), ("Zango", " \u{200e}")] {
      id = add_village(olga, name, blank)
      plan_help(olga, id, [:june])
      tab.visit("/villages/{id}")
      expect tab.is_visible("Plan help") and not tab.is_visible(button)
    }

    tab.visit("/villages/{sabon}")
    tab.click(button)
    tab.click("Give the plan")
    expect tab.is_visible("Help is planned in 2 more villages.")
  })
}

test "capitals, accents and a leading space don't put a name out of order" with test_tabs {
  play(() => {
    olga = officer()
    sabon = add_sample(olga).sabon
    for name in ["{each(" ", "\u{2800}")}Zango", "Élégué", "akka"] {
      _ = add_village(olga, name, "Dakoro")
    }

    tab = olga.open_tab("/villages/{sabon}")
    tab.click(button)
    expect named(tab).map(name => name.replace("\u{2800}", ""))
      == ["akka", "Élégué", "Kura", "Tudu", "Zango"]
  })
}

test "a village that's left out for a closed month is named, even if it's the only one"
    with test_tabs {
  play(() => {
    olga = officer()
    Sample { sabon, kura, .. } = add_sample(olga)
    close_months(olga, kura, [:may, :july, :august])
    reason = "Kura is closed to deliveries in July and August."
    tab = olga.open_tab("/villages/{sabon}")
    tab.click(button)
    expect named(tab) == ["Tudu"] and tab.is_visible(reason)
    expect tab.is_visible("Closed months leave out 1 other, named at the end.")
    tab.click("Give the plan")
    expect tab.is_visible("Help is planned in 1 more village.")

    tab.click(button)
    expect tab.is_visible("No village can be given this plan") and tab.is_visible(reason)
    expect not tab.is_visible("Give the plan") and not tab.screen().contains("No other village")
    tab.click("Close")
    expect tab.count(css("dialog")) == 0
  })
}

test "the question stays as it was asked, even once the screen has followed a change"
    with test_tabs {
  set_time_limit(5m)
  meanwhile = each(Meanwhile.plan_moved, :plan_removed, :village_added, :group_recorded)
  play(() => {
    (olga, omar) = (officer(), officer("omar"))
    sample = add_sample(olga)
    tab = omar.open_tab("/villages/{sample.sabon}")
    tab.click(button)
    meanwhile.happen(olga, sample)
    wait(each(0s, 15s))
    expect named(tab) == ["Kura", "Tudu"] and tab.is_visible("Months of help: Jun–Aug")

    before = all_plans(olga)
    tab.click("Give the plan")
    expect all_plans(olga) == if meanwhile.is_harmless { after_giving } else { before }
    expect tab.screen().contains(match meanwhile {
      :group_recorded => "Help is planned in 2 more villages."
      :plan_removed => "Sabon Gari has no plan to give."
      else => "changed since you were asked, so nothing was saved."
    })

    if meanwhile is :village_added {
      tab.click(button)
      expect named(tab) == ["Kura", "Tudu", "Zango"]
      tab.click("Give the plan")
      expect tab.is_visible("Help is planned in 3 more villages.")
    }
  })
}

test "if the reply is lost, the officer is still told how many villages got the plan"
    with test_tabs {
  play(() => {
    (olga, omar) = (officer(), officer("omar"))
    tab = omar.open_tab("/villages/{add_sample(olga).sabon}")
    tab.click(button)
    tab.set_network(:lost_reply(1), only: "/_calls/giving/give")
    tab.click("Give the plan")
    expect becomes_true(30s, () => tab.is_visible("Help is planned in 2 more villages."))
    expect all_plans(olga) == after_giving
  })
}

test "on a phone, all of 300 names can be read, and both buttons stay on the screen"
    with test_tabs {
  set_time_limit(5m)
  play(() => {
    olga = officer()
    sabon = add_sample(olga).sabon
    names = List.filled_by(298, number => "Village {(number + 1).zero_pad(3)}")
    for name in names.reversed() { _ = add_village(olga, name, "Dakoro") }
    tab = olga.open_tab("/villages/{sabon}")
    tab.resize(360, 640)
    tab.click(button)
    expect named(tab)[..2] == ["Kura", "Tudu"] and named(tab)[2..] == names
    expect not tab.overflows_horizontally(css("html, dialog, .names"))

    frame = tab.bounding_box(css(".names"))
    expect tab.bounding_box(css("li", text: "Kura")).overlaps(frame)
    tab.scroll_by(css(".names"), 0.0, 100_000.0)
    expect tab.bounding_box(css("li", text: "Village 298")).overlaps(frame)
    for target in [css("dialog h2"), css(".names"), "Cancel", "Give the plan"] {
      box = tab.bounding_box(target)
      expect box.y >= 0.0 and box.y + box.height <= 640.0
    }

    tab.click("Give the plan")
    expect tab.is_visible("Help is planned in 300 more villages.")
  })
}
