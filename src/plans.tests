import sim
import tasks
import test_tabs { css }
import server/scenarios { TestClient, becomes_true }
import ../share/samples { herders }
import ./helpers { add_sabon, joined, officer, plan_help, record, seen_evidence }
import ./main { play }
import ./villages

with scenarios

test "an officer sees coverage follow their ticks, and a field worker sees the saved plan"
    with test_tabs {
  play(() => {
    ann = joined("ann")
    address = "/villages/{add_sabon(ann)}"
    (office, field) = (officer().open_tab(address), ann.open_tab(address))
    office.click("Plan help")
    for month in ["January", "November", "December", "April"] { office.click(month) }
    expect office.is_visible("Help in Nov–Jan, Apr")
    expect office.texts(css("article .share"))
      == ["5% 1 of 20 Missed", "40% 8 of 20 Partly reached", "65% 13 of 20 Reached"]
    expect field.count(css(".calendar .planned")) == 0

    office.click("Save plan")
    expect becomes_true(15s, () => field.count(css(".calendar .band .planned")) == 4)
    for month in [1, 4, 11, 12] {
      expect field.count(css(".calendar .band .planned:nth-child({month})")) == 1
      expect field.count(css(".shade.planned:nth-child({2 * month - 1})")) == 3
    }
  })
}

test "a field worker isn't offered the plan, and can't set it" with test_tabs {
  play(() => {
    ann = joined("ann")
    sabon = add_sabon(ann)
    tab = ann.open_tab("/villages/{sabon}")
    expect not tab.is_visible("Plan help")

    refusal = "Only a monitoring officer can change a village or its plan."
    tab.visit("/villages/{sabon}/plan")
    expect tab.is_visible(refusal)
    expect ann.send(Server.plans.set_months(sabon, Edit.of([], [:june]))) fails e
      and e.message == refusal
  })
}

test "an officer doesn't overwrite a plan that another has just set" {
  play(() => {
    (olga, omar) = (officer(), officer("omar"))
    sabon = add_sabon(olga)
    plan_help(olga, sabon, [:june])
    expect omar.send(Server.plans.set_months(sabon, Edit.of([], [:may]))) fails e
      and e.code == "changed_elsewhere"
  })
}

test "saving the same months changes nothing, and saving none removes the plan" {
  play(() => {
    (olga, omar) = (officer(), officer("omar"))
    sabon = add_sabon(olga)
    plan_help(olga, sabon, [:june, :july])
    plan_help(omar, sabon, [:july, :june, :june])
    expect olga.send(Server.villages.one(sabon)).schedule?.officer == "olga"
    plan_help(omar, sabon, [])
    expect olga.send(Server.villages.one(sabon)).schedule is none
  })
}

test "a plan isn't moved by a field worker, or on evidence that's out of date" {
  play(() => {
    (ann, olga) = (joined("ann"), officer())
    sabon = add_sabon(ann)
    plan_help(olga, sabon, [:june])
    moving = Server.plans.move(seen_evidence(olga, sabon), :may)
    expect ann.send(moving) fails e and e.kind is :forbidden
    _ = record(ann, sabon, "Fishers", herders)
    expect olga.send(moving) fails e and e.code == "changed_elsewhere"
    plan_help(olga, sabon, [])
    expect olga.send(moving) fails e and e.message == "This village no longer has a plan to move."
  })
}

test "of two officers who move a plan at once, one is told that it has changed" (_: sim.Seed) {
  play(() => {
    (officers, starts) = ([officer(), officer("omar")], [Month.march, Month.april])
    sabon = add_sabon(officers[0])
    plan_help(officers[0], sabon, [:june])
    seen = seen_evidence(officers[0], sabon)
    simulate(only: [], () => {
      replies = tasks.map_index(2, i => officers[i].post_call(Server.plans.move(seen, starts[i])))
      loser =
        replies.find_where(reply => reply.contains("changed_elsewhere")) else panic("both won")
      expect officers[0].send(Server.plans.months_to_edit(sabon)) == [starts[1 - loser]]
    })
  })
}
