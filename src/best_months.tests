// The best months, against the ticket's cases.
import calls { Edit }
import server/scenarios { TestClient }
import ../share/coverage { farmers, herders }
import ./account { joined }
import ./closed_months { plan_in }
import ./forms { entry, recount, seen_form }
import ./main { play }
import ./plans { add_planned_sabon, close_months, officer, plan_help, seen_evidence }
import ./review
import ./villages { add_village }

with scenarios

fn use_best(planner: TestClient, id: Str, count: Int) {
  planner.send(Server.plans.use_best(seen_evidence(planner, id), count))
}

test "the best months are saved as ticking them would be, and never by a field worker" {
  play(() => {
    (ann, olga, omar) = (joined("ann"), officer(), officer("omar"))
    sabon = add_planned_sabon(olga)
    expect use_best(ann, sabon, 3) fails e and e.kind is :forbidden
    use_best(omar, sabon, 3)
    expect plan_in(ann, sabon) == "Dec, Apr, Jul by omar"
    use_best(olga, sabon, 3)
    expect plan_in(ann, sabon) == "Dec, Apr, Jul by omar"

    plan_help(olga, sabon, [])
    use_best(olga, sabon, 4)
    expect plan_in(ann, sabon) == "Dec, Apr–May, Jul by olga"
  })
}

test "a number that can't be chosen is refused, and so is a village with no group" {
  play(() => {
    olga = officer()
    sabon = add_planned_sabon(olga)
    close_months(olga, sabon, [:may])
    expect use_best(olga, sabon, each(-1, 0, 12, 13)) fails e and e.kind is :invalid
    expect plan_in(olga, sabon) == "Jun–Aug by olga"
    expect use_best(olga, add_village(olga, "Tudu"), 3) fails e and e.kind is :invalid
  })
}

type Meanwhile = beans | set_aside | closed | moved | attendance | notes

// Olga recorded Sabon Gari's groups, and the second of them is Herders.
fn change(olga: TestClient, sabon: Str, meanwhile: Meanwhile) {
  id = olga.send(Server.villages.one(sabon)).forms[1].id
  was = entry("Herders", herders, attendance: 4)
  match meanwhile {
    :beans => recount(olga, id, farmers)
    :set_aside => olga.send(Server.review.set_aside(seen_form(olga, id), "Doubtful"))
    :closed => close_months(olga, sabon, [:february])
    :moved => olga.send(Server.plans.move(seen_evidence(olga, sabon), :may))
    :attendance => _ = olga.send(Server.forms.update(id, Edit.of(was, entry("Herders", herders))))
    :notes => {
      noted = entry("Herders", herders, attendance: 4, notes: "The well is dry.")
      _ = olga.send(Server.forms.update(id, Edit.of(was, noted)))
    }
  }
}

test "the best months are refused once their evidence has changed, but not for attendance or notes" {
  meanwhile = each(Meanwhile.all)
  play(() => {
    (olga, omar) = (officer(), officer("omar"))
    sabon = add_planned_sabon(olga)
    using = Server.plans.use_best(seen_evidence(omar, sabon), 3)
    change(olga, sabon, meanwhile)
    before = olga.send(Server.villages.one(sabon))
    if meanwhile is :attendance | :notes {
      omar.send(using)
      expect plan_in(olga, sabon) == "Dec, Apr, Jul by omar"
    } else {
      expect omar.send(using) fails e and e.code == "changed_elsewhere"
      expect olga.send(Server.villages.one(sabon)) == before
    }
  })
}
