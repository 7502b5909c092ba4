// The button that gives a plan to its district, and the question that it asks.
import test_tabs { BrowserTab, css }
import server/scenarios { becomes_true, wait }
import ./giving { Meanwhile, Sample, add_sample, after_giving, all_plans, before_giving }
import ./helpers { add_village, close_months, joined, officer, plan_help, signed_in }
import ./main { play }

with scenarios, test_tabs

const button = "Give this plan to the district"

fn named(tab: BrowserTab) -> List<Text> { tab.texts(css("dialog .receivers li")) }

test "the question has the months and the names, canceling changes nothing, and agreeing saves" {
  play(() => {
    (olga, omar) = (officer(), officer("omar"))
    Sample { sabon, tudu, .. } = add_sample(olga)
    (list, tab) = (olga.open_tab("/"), omar.open_tab("/villages/{sabon}"))
    tab.click(button)
    expect tab.texts(css("dialog"))
      == ["Give this plan to 2 villages? Months of help: Jun–Aug Kura Tudu Cancel Give the plan"]
    if each(true, false) { tab.click("Cancel") } else { tab.press("escape") }
    expect tab.count(css("dialog")) == 0 and all_plans(olga) == before_giving
    expect list.is_visible(css(".stats > div", text: "Without a plan 3 Of 5 villages"))

    tab.click(button)
    tab.click("Give the plan")
    expect tab.is_visible("Help is planned in 2 more villages.") and tab.count(css("dialog")) == 0
    expect all_plans(olga) == after_giving
    list.reload()
    expect list.is_visible(css(".stats > div", text: "Without a plan 1 Of 5 villages"))

    tab.visit("/villages/{tudu}")
    expect tab.texts(css("article .share")) == ["75% 15 of 20 Reached"]
    expect tab.texts(css(".stats > div"))[0].starts_with("Planned help Jun–Aug Set by omar")
  })
}

test "an officer is told when no other village is without a plan, and can give to a later one" {
  play(() => {
    (olga, omar) = (officer(), officer("omar"))
    Sample { sabon, kura, gazawa, .. } = add_sample(olga)
    tab = omar.open_tab("/villages/{sabon}")
    tab.click(button)
    tab.click("Give the plan")
    for (id, district) in [(sabon, "Dakoro"), (kura, "DAKORO"), (gazawa, "Maradi")] {
      plan_help(omar, id, [:may])
      tab.visit("/villages/{id}")
      tab.click(button)
      expect tab.is_visible("No other village in {district} is without a plan.")
      expect tab.count(css("dialog")) == 0
    }

    _ = add_village(olga, "Zango", "Dakoro")
    tab.visit("/villages/{sabon}")
    tab.click(button)
    expect named(tab) == ["Zango"] and tab.is_visible("Months of help: May")
    tab.click("Give the plan")
    expect tab.is_visible("Help is planned in 1 more village.")
  })
}

test "only an officer or an admin has the button, and only where there's a plan and a district" {
  play(() => {
    (ann, olga, admin) = (joined("ann"), officer(), signed_in("admin"))
    Sample { sabon, tudu, .. } = add_sample(olga)
    expect not ann.open_tab("/villages/{sabon}").is_visible(button)
    tab = admin.open_tab("/villages/{tudu}")
    expect tab.is_visible("Plan help") and not tab.is_visible(button)
    for (name, blank) in [("Akka", ""), ("Zango", " \u{200e}")] {
      id = add_village(olga, name, blank)
      plan_help(olga, id, [:june])
      tab.visit("/villages/{id}")
      expect tab.is_visible("Plan help") and not tab.is_visible(button)
    }

    tab.visit("/villages/{sabon}")
    tab.click(button)
    tab.click("Give the plan")
    expect tab.is_visible("Help is planned in 2 more villages.")
  })
}

test "capitals, accents and a leading space don't put a name out of order" {
  play(() => {
    olga = officer()
    sabon = add_sample(olga).sabon
    for name in ["{each(" ", "\u{2800}")}Zango", "Élégué", "akka"] {
      _ = add_village(olga, name, "Dakoro")
    }

    tab = olga.open_tab("/villages/{sabon}")
    tab.click(button)
    expect named(tab).map(name => name.replace("\u{2800}", ""))
      == ["akka", "Élégué", "Kura", "Tudu", "Zango"]
  })
}

test "a village that's left out for a closed month is named, even if it's the only one" {
  play(() => {
    olga = officer()
    Sample { sabon, kura, .. } = add_sample(olga)
    close_months(olga, kura, [:may, :july, :august])
    reason = "Kura is closed to deliveries in July and August."
    tab = olga.open_tab("/villages/{sabon}")
    tab.click(button)
    expect named(tab) == ["Tudu"] and tab.is_visible(reason)
    expect tab.is_visible("Closed months leave out 1 other, named at the end.")
    tab.click("Give the plan")
    expect tab.is_visible("Help is planned in 1 more village.")

    tab.click(button)
    expect tab.is_visible("No village can be given this plan") and tab.is_visible(reason)
    expect not tab.is_visible("Give the plan") and not tab.screen().contains("No other village")
    tab.click("Close")
    expect tab.count(css("dialog")) == 0
  })
}

test "the question stays as it was asked, even once the screen has followed a change" {
  set_time_limit(5m)
  meanwhile = each(Meanwhile.plan_moved, :plan_removed, :village_added, :group_recorded)
  play(() => {
    (olga, omar) = (officer(), officer("omar"))
    sample = add_sample(olga)
    tab = omar.open_tab("/villages/{sample.sabon}")
    tab.click(button)
    meanwhile.happen(olga, sample)
    wait(each(0s, 15s))
    expect named(tab) == ["Kura", "Tudu"] and tab.is_visible("Months of help: Jun–Aug")

    before = all_plans(olga)
    tab.click("Give the plan")
    expect all_plans(olga) == if meanwhile.is_harmless { after_giving } else { before }
    expect tab.screen().contains(match meanwhile {
      :group_recorded => "Help is planned in 2 more villages."
      :plan_removed => "Sabon Gari has no plan to give."
      else => "changed since you were asked, so nothing was saved."
    })

    if meanwhile is :village_added {
      tab.click(button)
      expect named(tab) == ["Kura", "Tudu", "Zango"]
      tab.click("Give the plan")
      expect tab.is_visible("Help is planned in 3 more villages.")
    }
  })
}

test "if the reply is lost, the officer is still told how many villages got the plan" {
  play(() => {
    (olga, omar) = (officer(), officer("omar"))
    tab = omar.open_tab("/villages/{add_sample(olga).sabon}")
    tab.click(button)
    tab.set_network(:lost_reply(1), only: "/_calls/giving/give")
    tab.click("Give the plan")
    expect becomes_true(30s, () => tab.is_visible("Help is planned in 2 more villages."))
    expect all_plans(olga) == after_giving
  })
}

test "on a phone, all of 300 names can be read, and both buttons stay on the screen" {
  set_time_limit(5m)
  play(() => {
    olga = officer()
    sabon = add_sample(olga).sabon
    names = List.filled_by(298, number => "Village {(number + 1).zero_pad(3)}")
    for name in names.reversed() { _ = add_village(olga, name, "Dakoro") }
    tab = olga.open_tab("/villages/{sabon}")
    tab.resize(360, 640)
    tab.click(button)
    expect named(tab)[..2] == ["Kura", "Tudu"] and named(tab)[2..] == names
    expect not tab.overflows_horizontally(css("html, dialog, .names"))

    frame = tab.bounding_box(css(".names"))
    expect tab.bounding_box(css("li", text: "Kura")).overlaps(frame)
    tab.scroll_by(css(".names"), 0.0, 100_000.0)
    expect tab.bounding_box(css("li", text: "Village 298")).overlaps(frame)
    for target in [css("dialog h2"), css(".names"), "Cancel", "Give the plan"] {
      box = tab.bounding_box(target)
      expect box.y >= 0.0 and box.y + box.height <= 640.0
    }

    tab.click("Give the plan")
    expect tab.is_visible("Help is planned in 300 more villages.")
  })
}
