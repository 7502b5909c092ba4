// Closing months to deliveries, and what that does to a village's plan.
import calls { Edit, Seen }
import sim
import tasks
import test_tabs { BrowserTab, css }
import server/scenarios { TestClient, kill, start, wait }
import ../share/months { Month }
import ./helpers {
  add_planned_sabon, add_village, close_months, joined, officer, plan_help, plan_in, seen_evidence,
  seen_listing, seen_year, set_place, signed_in, toggle_closed,
}
import ./main { play }
import ./plans
import ./villages { Listing }

with scenarios

fn closed_in(reader: TestClient, id: Str) -> List<Month> {
  reader.send(Server.villages.one(id)).closed
}

test "a closed month is refused in a plan, by name, and stays closed through a restart" {
  play(() => {
    (ann, olga) = (joined("ann"), officer())
    sabon = add_planned_sabon(olga)
    expect closed_in(ann, sabon) == []
    close_months(signed_in("admin"), sabon, [:may])
    expect olga.send(Server.plans.move(seen_evidence(olga, sabon), :april)) fails e
      and e.message == "May is closed to deliveries."
    expect plan_help(olga, sabon, [:may, :june]) fails e
      and e.message == "May is closed to deliveries."
    expect close_months(ann, sabon, []) fails e and e.kind is :forbidden

    kill()
    start([])
    expect closed_in(ann, sabon) == [:may] and plan_in(ann, sabon) == "Jun–Aug by olga"
  })
}

test "closed months may come in any order, and a refusal names all that are in the way" {
  play(() => {
    olga = officer()
    sabon = add_planned_sabon(olga)
    close_months(olga, sabon, [:december, :march, :january, :december])
    expect closed_in(olga, sabon) == [:january, :march, :december]
    expect olga.send(Server.plans.move(seen_evidence(olga, sabon), :november)) fails e
      and e.message == "January and December are closed to deliveries."
  })
}

// A plan for these months would start in April, if it were saved afresh.
test "closing or reopening an unplanned month leaves the plan, its start and its author alone" {
  play(() => {
    (olga, omar) = (officer(), officer("omar"))
    tudu = add_village(olga, "Tudu")
    plan_help(olga, tudu, [:january, :july])
    olga.send(Server.plans.move(seen_evidence(olga, tudu), :october))
    before = olga.send(Server.villages.one(tudu)).schedule
    for closed in [[Month.may].list(), []] {
      close_months(omar, tudu, closed)
      expect olga.send(Server.villages.one(tudu)).schedule == before
    }

    expect plan_in(olga, tudu) == "Oct, Apr by olga"
  })
}

test "closing planned months takes them out as if that officer had, and reopening restores nothing" {
  play(() => {
    (olga, omar) = (officer(), officer("omar"))
    sabon = add_planned_sabon(olga)
    close_months(omar, sabon, [:may, :july])
    expect plan_in(olga, sabon) == "Jun, Aug by omar"
    close_months(olga, sabon, [:may])
    expect plan_in(olga, sabon) == "Jun, Aug by omar"
    close_months(olga, sabon, [:june])
    expect plan_in(olga, sabon) == "Aug by olga"
    close_months(olga, sabon, each<List<Month>>([:august], Month.all.list()))
    expect plan_in(olga, sabon) == "No plan"
  })
}

test "nothing is closed, moved or removed from a screen that shows other closed months" {
  play(() => {
    olga = officer()
    tudu = add_village(olga, "Tudu")
    plan_help(olga, tudu, [:june])
    (year, evidence) = (seen_year(olga, tudu), seen_evidence(olga, tudu))
    listing = seen_listing(olga, tudu)
    close_months(officer("omar"), tudu, [:february])
    expect olga.send(Server.plans.set_closed(year, [:may])) fails e
      and e.code == "changed_elsewhere"
    expect olga.send(Server.plans.move(evidence, :may)) fails e and e.code == "changed_elsewhere"
    expect olga.send(Server.villages.remove(listing)) fails e and e.code == "changed_elsewhere"

    set_place(olga, tudu, "Toudou", "")
    expect closed_in(olga, tudu) == [:february] and plan_in(olga, tudu) == "Jun by olga"
  })
}

test "if September is planned and closed at once, whichever is saved second is refused" (
  _: sim.Seed,
) {
  play(() => {
    (olga, omar) = (officer(), officer("omar"))
    sabon = add_planned_sabon(olga)
    summer: List<Month> = [:june, :july, :august]
    planning = Server.plans.set_months(sabon, Edit.of(summer, summer + [Month.september]))
    closing = Server.plans.set_closed(seen_year(omar, sabon), [:september])
    simulate(only: [], () => {
      replies = tasks.map_index(2, i => {
        if i == 0 { olga.post_call(planning) } else { omar.post_call(closing) }
      })

      if replies[0].status() < 300 {
        expect replies[1].contains("changed_elsewhere")
        expect plan_in(olga, sabon) == "Jun–Sep by olga" and closed_in(olga, sabon) == []
      } else {
        expect replies[0].contains("September is closed") and replies[1].status() < 300
        expect plan_in(olga, sabon) == "Jun–Aug by olga" and closed_in(olga, sabon) == [:september]
      }
    })
  })
}

fn question(tab: BrowserTab) -> Text { tab.texts(css("dialog.confirm")).join("") }

test "everyone sees a closed month on the calendar, by name and by a mark, with a plan or without"
    with test_tabs {
  play(() => {
    (ann, olga) = (joined("ann"), officer())
    id = if each(true, false) { add_planned_sabon(olga) } else { add_village(olga, "Tudu") }
    (field, office) =
      (ann.open_tab("/villages/{id}"), signed_in("admin").open_tab("/villages/{id}"))
    expect field.count(css(".calendar .closed")) == 0 and not field.is_visible("Closed months")

    toggle_closed(office, [:may, :december])
    wait(15s)
    expect office.count(css("dialog")) == 0
    expect field.texts(css(".calendar .closed")) == ["Closed to deliveries May and December"]
    expect Month.all.filter(
      month => field.count(css(".marks :nth-child({Int(month) + 1}) svg")) > 0
    ) == [:may, :december]

    toggle_closed(office, [:may])
    expect closed_in(ann, id) == [:december]
  })
}

test "closing planned months first asks, naming just those" with test_tabs {
  play(() => {
    (olga, omar) = (officer(), officer("omar"))
    sabon = add_planned_sabon(olga)
    tab = omar.open_tab("/villages/{sabon}")
    toggle_closed(tab, [:may, :july])
    expect question(tab).starts_with("Take July out of the plan?")
      and not question(tab).contains("May")
    tab.click("Go back")
    expect plan_in(olga, sabon) == "Jun–Aug by olga" and closed_in(olga, sabon) == []

    tab.click("Save closed months")
    tab.click("Close and take out")
    expect plan_in(olga, sabon) == "Jun, Aug by omar" and closed_in(olga, sabon) == [:may, :july]

    toggle_closed(tab, [:july])
    expect plan_in(olga, sabon) == "Jun, Aug by omar" and closed_in(olga, sabon) == [:may]

    toggle_closed(tab, Month.all.filter(month => month is not :may))
    expect question(tab)
      .starts_with("Take June and August out of the plan? No months would be left")
    tab.click("Close and take out")
    expect plan_in(olga, sabon) == "No plan" and closed_in(olga, sabon).size == 12
  })
}

test "a closed month can't be ticked, and one that's closed while it's ticked can be unticked"
    with test_tabs {
  play(() => {
    (olga, omar) = (officer(), officer("omar"))
    sabon = add_planned_sabon(olga)
    close_months(omar, sabon, [:may])
    tab = olga.open_tab("/villages/{sabon}/plan")
    expect tab.is_disabled("May") and tab.texts(css(".months label"))[3..5] == ["Apr", "May Closed"]

    tab.click("September")
    close_months(omar, sabon, [:may, :september])
    wait(each(0s, 15s))
    tab.click("Save plan")
    expect tab.has_text(css("form"), "September is closed to deliveries.")
    expect plan_in(olga, sabon) == "Jun–Aug by olga"

    wait(15s)
    tab.click("September")
    expect tab.is_disabled("September")
    tab.click("October")
    tab.click("Save plan")
    expect plan_in(olga, sabon) == "Jun–Aug, Oct by olga"
  })
}

test "help that's planned while an officer is closing months is never taken out unasked"
    with test_tabs {
  play(() => {
    (olga, omar) = (officer(), officer("omar"))
    sabon = add_planned_sabon(olga)
    tab = omar.open_tab("/villages/{sabon}")
    toggle_closed(tab, [:july, :september])
    plan_help(olga, sabon, [:june, :july, :august, :september])
    wait(each(0s, 15s))
    tab.click("Close and take out")
    expect tab.has_text(css("body"), "has changed since")
    expect plan_in(olga, sabon) == "Jun–Sep by olga" and closed_in(olga, sabon) == []

    tab.click("Save closed months")
    expect question(tab).starts_with("Take July and September out of the plan?")
    tab.click("Close and take out")
    expect plan_in(olga, sabon) == "Jun, Aug by omar"
  })
}

test "a month that someone else closes meanwhile stops a save once, and then stays closed"
    with test_tabs {
  play(() => {
    (olga, omar) = (officer(), officer("omar"))
    sabon = add_planned_sabon(olga)
    tab = omar.open_tab("/villages/{sabon}")
    tab.click("Closed months")
    tab.click("May")
    close_months(olga, sabon, [:february])
    wait(each(0s, 15s))
    tab.click("Save closed months")
    expect tab.has_text(css("body"), "has changed since") and closed_in(olga, sabon) == [:february]
    tab.click("Save closed months")
    expect closed_in(olga, sabon) == [:february, :may]
  })
}
