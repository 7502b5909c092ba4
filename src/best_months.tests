// The best months, against figures that were worked out by hand.
import calls { Edit }
import test_tabs { BrowserTab, css }
import server/scenarios { TestClient, wait }
import ../share/months { Month }
import ../share/samples { farmers, herders }
import ./forms
import ./helpers {
  add_planned_sabon, add_village, close_months, entry, joined, officer, plan_help, plan_in, record,
  recount, seen_evidence, set_aside, toggle_closed,
}
import ./main { play }
import ./plans
import ./villages

with scenarios

fn use_best(planner: TestClient, id: Str, count: Int) {
  planner.send(Server.plans.use_best(seen_evidence(planner, id), count))
}

test "the best months are saved as ticking them would be, and never by a field worker" {
  play(() => {
    (ann, olga, omar) = (joined("ann"), officer(), officer("omar"))
    sabon = add_planned_sabon(olga)
    expect use_best(ann, sabon, 3) fails e and e.kind is :forbidden
    use_best(omar, sabon, 3)
    expect plan_in(ann, sabon) == "Dec, Apr, Jul by omar"
    use_best(olga, sabon, 3)
    expect plan_in(ann, sabon) == "Dec, Apr, Jul by omar"

    plan_help(olga, sabon, [])
    use_best(olga, sabon, 4)
    expect plan_in(ann, sabon) == "Dec, Apr–May, Jul by olga"
  })
}

test "a number that can't be chosen is refused, and so is a village with no group" {
  play(() => {
    olga = officer()
    sabon = add_planned_sabon(olga)
    close_months(olga, sabon, [:may])
    expect use_best(olga, sabon, each(-1, 0, 12, 13)) fails e and e.kind is :invalid
    expect plan_in(olga, sabon) == "Jun–Aug by olga"
    expect use_best(olga, add_village(olga, "Tudu"), 3) fails e and e.kind is :invalid
  })
}

type Meanwhile = beans | set_aside | closed | moved | attendance | notes

// Olga recorded Sabon Gari's groups, and the second of them is Herders.
fn change(olga: TestClient, sabon: Str, meanwhile: Meanwhile) {
  id = olga.send(Server.villages.one(sabon)).forms[1].id
  was = entry("Herders", herders, attendance: 4)
  match meanwhile {
    :beans => recount(olga, id, farmers)
    :set_aside => set_aside(olga, id, "Doubtful")
    :closed => close_months(olga, sabon, [:february])
    :moved => olga.send(Server.plans.move(seen_evidence(olga, sabon), :may))
    :attendance => _ = olga.send(Server.forms.update(id, Edit.of(was, entry("Herders", herders))))
    :notes => {
      noted = entry("Herders", herders, attendance: 4, notes: "The well is dry.")
      _ = olga.send(Server.forms.update(id, Edit.of(was, noted)))
    }
  }
}

test "the best months are refused once their evidence has changed, but not for attendance or notes" {
  meanwhile = each(Meanwhile.all)
  play(() => {
    (olga, omar) = (officer(), officer("omar"))
    sabon = add_planned_sabon(olga)
    using = Server.plans.use_best(seen_evidence(omar, sabon), 3)
    change(olga, sabon, meanwhile)
    before = olga.send(Server.villages.one(sabon))
    if meanwhile is :attendance | :notes {
      omar.send(using)
      expect plan_in(olga, sabon) == "Dec, Apr, Jul by omar"
    } else {
      expect omar.send(using) fails e and e.code == "changed_elsewhere"
      expect olga.send(Server.villages.one(sabon)) == before
    }
  })
}

fn shown(tab: BrowserTab, selector: Str) -> List<Text> { tab.texts(css("#best-months {selector}")) }

fn months_shown(tab: BrowserTab) -> Text { shown(tab, ".advice strong").join("") }

fn pick(tab: BrowserTab, count: Int) { tab.click(css("#best-months .option:nth-child({count})")) }

test "everyone sees the best months for the plan's number, and an officer uses them"
    with test_tabs {
  play(() => {
    (ann, omar) = (joined("ann"), officer("omar"))
    sabon = add_planned_sabon(officer())
    (field, office) = (ann.open_tab("/villages/{sabon}"), omar.open_tab("/villages/{sabon}"))
    for tab in [field, office] {
      expect shown(tab, ".advice") == [
        "April, July and December This is the best choice of 3 months, with a worst coverage of 35%.",
      ]
      expect shown(tab, "li") == [
        "Farmers 75% to 35% Partly reached",
        "Herders 10% to 35% Partly reached",
        "Women traders 20% to 35% Partly reached",
      ]
      expect shown(tab, ".value").join(" ") == "5% 15% 35% 40% 50% 65% 70% 75% 90% 90% 100% 100%"
      expect shown(tab, "[aria-pressed=true]") == ["35% 3"]
    }

    expect shown(field, ".trial button") == []
    office.click("Use these months")
    expect plan_in(ann, sabon) == "Dec, Apr, Jul by omar"
    wait(15s)
    for tab in [field, office] {
      expect shown(tab, ".trial > p") == ["These months are already planned."]
      expect shown(tab, ".trial button") == []
    }
  })
}

test "anyone can pick a number, and today's plan gives warnings and breaks ties" with test_tabs {
  play(() => {
    olga = officer()
    sabon = add_planned_sabon(olga)
    tab = joined("ann").open_tab("/villages/{sabon}")
    tab.click("1 month: 5% at worst")
    expect months_shown(tab) == "May"
    expect shown(tab, ".advice")[0]
      .ends_with("5%. It would newly miss a hardest stretch for Farmers.")
    pick(tab, 4)
    expect months_shown(tab) == "May, June, July and December"
    expect shown(tab, "li strong") == ["60%", "40%", "45%"]

    plan_help(olga, sabon, [])
    tab.reload()
    expect months_shown(tab) == "April, July and December"
    pick(tab, 4)
    expect months_shown(tab) == "April, May, July and December"
    expect shown(tab, ".change") == ["45%", "60%", "40%"]
    pick(tab, 1)
    expect not shown(tab, ".advice")[0].contains("It would")
  })
}

test "a group that the best months would leave with nothing is named" with test_tabs {
  play(() => {
    olga = officer()
    tudu = add_village(olga, "Tudu")
    _ = record(olga, tudu, "Herders", [17, 0, 0, 3, 0, 0, 0, 0, 0, 0, 0, 0])
    _ = record(olga, tudu, "Farmers", [0, 0, 0, 0, 0, 0, 0, 20, 0, 0, 0, 0])
    plan_help(olga, tudu, [:january])
    expect shown(olga.open_tab("/villages/{tudu}"), ".advice") == [
      "August This is the best choice of 1 month, with a worst coverage of 0%. It would newly miss a hardest stretch for Herders. It would leave Herders with 0%.",
    ]
  })
}

test "only open months are charted and chosen, until every month is closed" with test_tabs {
  play(() => {
    olga = officer()
    sabon = add_planned_sabon(olga)
    tab = olga.open_tab("/villages/{sabon}")
    toggle_closed(tab, [:may, :july])
    tab.click("Close and take out")
    expect months_shown(tab) == "June and December" and shown(tab, ".option").size == 10
    expect shown(tab, "li") == [
      "Farmers 45% to 20% Partly reached",
      "Herders 10% to 15% Missed",
      "Women traders 10% to 30% Partly reached",
    ]
    pick(tab, 3)
    expect months_shown(tab) == "April, August and December"

    close_months(olga, sabon, Month.all[..10].list())
    wait(15s)
    expect months_shown(tab) == "November and December" and shown(tab, ".option").size == 2

    close_months(olga, sabon, Month.all.list())
    wait(15s)
    expect tab.texts(css("#best-months")) == ["Which months would be best? Every month is closed."]
  })
}

test "the best month misses fewest groups, though the advice keeps the start" with test_tabs {
  play(() => {
    olga = officer()
    tudu = add_village(olga, "Tudu")
    plan_help(olga, tudu, [:september])
    tab = olga.open_tab("/villages/{tudu}")
    expect tab.count(css("#best-months")) == 0

    _ = record(olga, tudu, "Herders", [0, 0, 4, 4, 4, 0, 0, 0, 8, 0, 0, 0])
    _ = record(olga, tudu, "Farmers", [0, 0, 0, 4, 4, 4, 0, 0, 4, 0, 0, 4])
    tab.reload()
    expect months_shown(tab) == "April"
    expect tab.texts(css("#start-month .advice strong")) == ["Keep the start in September."]
  })
}

test "a change while an officer looks at the best months stops their press, if it's to the evidence"
    with test_tabs {
  (meanwhile, delay) = (each(Meanwhile.all), each(0s, 15s))
  play(() => {
    (olga, omar) = (officer(), officer("omar"))
    sabon = add_planned_sabon(olga)
    tab = omar.open_tab("/villages/{sabon}")
    change(olga, sabon, meanwhile)
    before = plan_in(olga, sabon)
    wait(delay)
    tab.click("Use these months")
    is_harmless = meanwhile is :attendance | :notes
    expect tab.has_text(css("body"), "has changed since") == not is_harmless
    expect plan_in(olga, sabon) == if is_harmless { "Dec, Apr, Jul by omar" } else { before }
  })
}

test "an officer's own saves don't stop their next one, in any section" with test_tabs {
  play(() => {
    olga = officer()
    sabon = add_planned_sabon(olga)
    tab = olga.open_tab("/villages/{sabon}")
    tab.click("Move the start to May")
    toggle_closed(tab, [:february])
    pick(tab, 1)
    tab.click("Use these months")
    expect plan_in(olga, sabon) == "May by olga"
    tab.click("Start in June: 5% at worst")
    tab.click("Move the start to June")
    expect plan_in(olga, sabon) == "Jun by olga"
  })
}

test "on a phone, the chart stays put as numbers are picked, and its figures don't collide"
    with test_tabs {
  play(() => {
    olga = officer()
    tab = olga.open_tab("/villages/{add_planned_sabon(olga)}")
    tab.resize(390, 800)
    gaps = [1, 12].map(count => {
      pick(tab, count)
      tab.bounding_box(css("#best-months .chart")).y - tab.bounding_box(css("#best-months")).y
    })

    expect gaps[0] == gaps[1]
    expect not tab.overflows_horizontally(css("html, #best-months .option"))
  })
}
