// Closing months to deliveries, and what that does to a village's plan.
import calls { Edit, Seen }
import sim
import tasks
import server/scenarios { TestClient, kill, start }
import ../share/months { Month }
import ./account { joined, signed_in }
import ./main { play }
import ./plans { add_planned_sabon, close_months, officer, plan_help, seen_evidence, seen_year }
import ./rows { Place }
import ./villages { Listing, add_village }

with scenarios

fn closed_in(reader: TestClient, id: Str) -> List<Month> {
  reader.send(Server.villages.one(id)).closed
}

fn plan_in(reader: TestClient, id: Str) -> Text {
  schedule = reader.send(Server.villages.one(id)).schedule else return "No plan"
  "{schedule.plan.text()} by {schedule.officer}"
}

test "a closed month is refused in a plan, by name, and stays closed through a restart" {
  play(() => {
    (ann, olga) = (joined("ann"), officer())
    sabon = add_planned_sabon(olga)
    expect closed_in(ann, sabon) == []
    close_months(signed_in("admin"), sabon, [:may])
    expect olga.send(Server.plans.move(seen_evidence(olga, sabon), :april)) fails e
      and e.message == "May is closed to deliveries."
    expect plan_help(olga, sabon, [:may, :june]) fails e
      and e.message == "May is closed to deliveries."
    expect close_months(ann, sabon, []) fails e and e.kind is :forbidden

    kill()
    start([])
    expect closed_in(ann, sabon) == [:may] and plan_in(ann, sabon) == "Jun–Aug by olga"
  })
}

test "closed months may come in any order, and a refusal names all that are in the way" {
  play(() => {
    olga = officer()
    sabon = add_planned_sabon(olga)
    close_months(olga, sabon, [:december, :march, :january, :december])
    expect closed_in(olga, sabon) == [:january, :march, :december]
    expect olga.send(Server.plans.move(seen_evidence(olga, sabon), :november)) fails e
      and e.message == "January and December are closed to deliveries."
  })
}

// A plan for these months would start in April, if it were saved afresh.
test "closing or reopening an unplanned month leaves the plan, its start and its author alone" {
  play(() => {
    (olga, omar) = (officer(), officer("omar"))
    tudu = add_village(olga, "Tudu")
    plan_help(olga, tudu, [:january, :july])
    olga.send(Server.plans.move(seen_evidence(olga, tudu), :october))
    before = olga.send(Server.villages.one(tudu)).schedule
    for closed in [[Month.may].list(), []] {
      close_months(omar, tudu, closed)
      expect olga.send(Server.villages.one(tudu)).schedule == before
    }

    expect plan_in(olga, tudu) == "Oct, Apr by olga"
  })
}

test "closing planned months takes them out as if that officer had, and reopening restores nothing" {
  play(() => {
    (olga, omar) = (officer(), officer("omar"))
    sabon = add_planned_sabon(olga)
    close_months(omar, sabon, [:may, :july])
    expect plan_in(olga, sabon) == "Jun, Aug by omar"
    close_months(olga, sabon, [:may])
    expect plan_in(olga, sabon) == "Jun, Aug by omar"
    close_months(olga, sabon, [:june])
    expect plan_in(olga, sabon) == "Aug by olga"
    close_months(olga, sabon, each<List<Month>>([:august], Month.all.list()))
    expect plan_in(olga, sabon) == "No plan"
  })
}

test "nothing is closed, moved or removed from a screen that shows other closed months" {
  play(() => {
    olga = officer()
    (tudu, place) = (add_village(olga, "Tudu"), Place { name: "Tudu" })
    plan_help(olga, tudu, [:june])
    (year, evidence) = (seen_year(olga, tudu), seen_evidence(olga, tudu))
    listing = Seen.of(Listing { id: tudu, place, plan: year.value.plan, closed: [] })
    close_months(officer("omar"), tudu, [:february])
    expect olga.send(Server.plans.set_closed(year, [:may])) fails e
      and e.code == "changed_elsewhere"
    expect olga.send(Server.plans.move(evidence, :may)) fails e and e.code == "changed_elsewhere"
    expect olga.send(Server.villages.remove(listing)) fails e and e.code == "changed_elsewhere"

    _ = olga.send(Server.villages.update(tudu, Edit.of(place, Place { name: "Toudou" })))
    expect closed_in(olga, tudu) == [:february] and plan_in(olga, tudu) == "Jun by olga"
  })
}

test "if September is planned and closed at once, whichever is saved second is refused" (
  _: sim.Seed,
) {
  play(() => {
    (olga, omar) = (officer(), officer("omar"))
    sabon = add_planned_sabon(olga)
    summer: List<Month> = [:june, :july, :august]
    planning = Server.plans.set_months(sabon, Edit.of(summer, summer + [Month.september]))
    closing = Server.plans.set_closed(seen_year(omar, sabon), [:september])
    simulate(only: [], () => {
      replies = tasks.map_index(2, i => {
        if i == 0 { olga.post_call(planning) } else { omar.post_call(closing) }
      })

      if replies[0].status() < 300 {
        expect replies[1].contains("changed_elsewhere")
        expect plan_in(olga, sabon) == "Jun–Sep by olga" and closed_in(olga, sabon) == []
      } else {
        expect replies[0].contains("September is closed") and replies[1].status() < 300
        expect plan_in(olga, sabon) == "Jun–Aug by olga" and closed_in(olga, sabon) == [:september]
      }
    })
  })
}
