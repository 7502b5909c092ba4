import calls { Edit, Seen }
import server/access_test { Customer }
import server/request_search
import server/scenarios { TestClient, anonymous }
import server/two_worlds
import ../share/coverage { farmers, herders }
import ../share/months { Month }
import ../share/plan { plan_for }
import ./account { joined, signed_in }
import ./forms { delete_form, entry, record, recount, seen_form }
import ./main { play }
import ./people { invited }
import ./plans { Evidence, plan_help, seen_evidence }
import ./review
import ./villages { add_village }

// This fails if a user can see or change what's another's, or use what's only for officers. It
// finds each export by itself. What the whole team shares is listed here.
test "each route keeps users apart" with scenarios {
  set_time_limit(5m)
  access_test.run(play, set_up_users, [
    :shared("/_calls/account/join"),
    :shared("/_calls/reset/*"),
    :shared("/_calls/villages/add"),
    :shared("/_calls/villages/list"),
    :shared("/_calls/villages/one"),
    :shared("/_calls/forms/add"),
    :shared("/_calls/forms/list"),
    :shared("/_calls/forms/one"),
  ])
}

// The test above lets a `:shared` route send anything. This one plays a scene twice, changing only
// a secret, and fails if any route then sends an outsider something different.
test "only officers can tell what a member's email address is" with scenarios {
  set_time_limit(5m)
  two_worlds.run(play, worlds => {
    (admin, (bo, _)) = (signed_in("admin"), invited("bo"))
    _ = worlds.secretly_either(
      owner: admin,
      outsiders: [bo, anonymous()],
      () => admin.post_call(Server.people.invite("Ann", "ann@example.com", :field_worker)),
      () => admin.post_call(Server.people.invite("Ann", "amy@example.com", :field_worker)),
    )

    sabon = add_village(bo, "Sabon")
    use_own_forms(bo, sabon, "Traders")
    try_to_decide(bo, sabon, record(bo, sabon, "Herders", herders))
  })
}

test "another field worker can't tell what a form's notes say" with scenarios {
  set_time_limit(5m)
  two_worlds.run(play, worlds => {
    (ann, bo) = (joined("ann"), joined("bo"))
    sabon = add_village(ann, "Sabon")
    reply = worlds.secretly_either(
      owner: ann,
      outsiders: [bo, anonymous()],
      () => ann.post_call(Server.forms.add(sabon, entry("Herders", herders, notes: "In debt"))),
      () => ann.post_call(Server.forms.add(sabon, entry("Herders", herders))),
    )

    // An edit says what it began from, so it mustn't confirm a right guess at the notes.
    id = reply.body.replace(`"`, "")
    guess = entry("Herders", herders, notes: "In debt")
    expect bo.send(Server.forms.update(id, Edit.of(guess, guess))) fails e and e.kind is :forbidden
    expect bo.send(Server.forms.delete(id, Seen.of(guess))) fails e and e.kind is :forbidden
    use_own_forms(bo, sabon, "Traders")
    try_to_decide(bo, sabon, id)
  })
}

// A broken rule or a panic here would mean that a mutation lacks a refusal of its own.
test "no made-up request breaks a rule" (seed: request_search.Seed) with scenarios {
  set_time_limit(10m)
  request_search.run(play, seed, set_up_users)
}

// List what a lower role may use after `except`, so that a route that's added later is refused too.
const only_for_admins = """
  /_calls/people/* except /_calls/people/list /_calls/people/invite /_calls/people/withdraw
  /_calls/people/set_disabled
  """

// This is called for each of two users, on one server. If the test can't make an export work, it
// prints a line to add here, and a release waits for that.
fn set_up_users(name: Str) -> Customer {
  (user, signed_out, admin) = (joined(name), joined("old-{name}"), signed_in("admin"))
  expect signed_out.post("/_calls/sign_out", "").status() == 204
  ((clerk, _), (leaver, leaver_id)) =
    (invited("clerk-{name}", :officer), invited("left-{name}", :officer))
  village = add_village(user, "Village of {name}")
  use_own_forms(user, village, "Herders of {name}")
  use_own_forms(leaver, village, "Traders of {name}")
  plan_help(clerk, village, Month.all.list())
  plan_help(clerk, village, [:june])
  clerk.send(Server.plans.move(seen_evidence(clerk, village), :may))
  doubtful = record(user, village, "Elders of {name}", herders)
  clerk.send(Server.review.set_aside(seen_form(clerk, doubtful), "Too few came"))
  clerk.send(Server.review.count_again(seen_form(clerk, doubtful)))
  Customer {
    people: [user],
    staff: [copy admin, copy clerk],  // They may see every user's data.
    staff_only: [
      "/_calls/people/*", "/_calls/plans/*", "/_calls/review/*", "/_calls/villages/update",
      "/_calls/villages/remove",
    ],
    refused: [(signed_out, "/_calls/account/me"), (clerk, only_for_admins)],
    leavers: [(leaver, admin.new_call(Server.people.set_disabled(leaver_id, true)))],
  }
}

// These tests can't make up twenty beans, so this shows them a call of each kind that works.
fn use_own_forms(worker: TestClient, village_id: Str, group: Str) {
  delete_form(worker, record(worker, village_id, group, herders))
  recount(worker, record(worker, village_id, group, herders), farmers)
}

fn try_to_decide(worker: TestClient, village_id: Str, form_id: Str) {
  seen = seen_form(worker, form_id)
  evidence = Seen.of(Evidence { village_id, plan: plan_for([:june]), groups: [] })
  expect worker.send(Server.review.set_aside(seen, "Old")) fails e and e.kind is :forbidden
  expect worker.send(Server.review.count_again(seen)) fails e and e.kind is :forbidden
  expect worker.send(Server.plans.move(evidence, :may)) fails e and e.kind is :forbidden
}
