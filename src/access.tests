import calls { Edit, Seen }
import server/access_test { Customer }
import server/request_search
import server/scenarios { TestClient, anonymous }
import server/two_worlds
import ../share/months { Month }
import ../share/samples { farmers, herders, plan_for }
import ./account
import ./forms { WholeForm }
import ./giving { Gift }
import ./helpers {
  add_village, close_months, count_again, delete_form, entry, give_plan, invite, joined, listed,
  officer, plan_help, record, recount, remove_village, seen_evidence, seen_form, set_aside,
  set_disabled, set_role, signed_in,
}
import ./main { play }
import ./people
import ./plans { Evidence, VillageYear }
import ./review
import ./rows { Place, UserName }

// This fails if a user can see or change what's another's, or use what's only for officers. It
// finds each export by itself. What the whole team shares is listed here.
test "each route keeps users apart" with scenarios {
  set_time_limit(5m)
  access_test.run(play, set_up_for_access, [
    :shared("/_calls/account/join"),
    :shared("/_calls/reset/*"),
    :shared("/_calls/villages/add"),
    :shared("/_calls/villages/list"),
    :shared("/_calls/villages/one"),
    :shared("/_calls/forms/add"),
    :shared("/_calls/forms/deleted"),
    :shared("/_calls/forms/list"),
    :shared("/_calls/forms/one"),
  ])
}

// The test above lets a `:shared` route send anything. This one plays a scene twice, changing only
// a secret, and fails if any route then sends an outsider something different.
test "only officers can tell what a member's email address is" with scenarios {
  set_time_limit(5m)
  two_worlds.run(play, worlds => {
    (admin, bo) = (signed_in("admin"), joined("bo"))
    _ = worlds.secretly_either(
      owner: admin,
      outsiders: [bo, anonymous()],
      () => admin.post_call(Server.people.invite("Ann", "ann@example.com", :field_worker)),
      () => admin.post_call(Server.people.invite("Ann", "amy@example.com", :field_worker)),
    )

    sabon = add_village(bo, "Sabon")
    use_own_forms(bo, sabon, "Traders")
    try_to_decide(bo, sabon, record(bo, sabon, "Herders", herders))
  })
}

test "another field worker can't tell what a form's notes say" with scenarios {
  set_time_limit(5m)
  two_worlds.run(play, worlds => {
    (ann, bo) = (joined("ann"), joined("bo"))
    sabon = add_village(ann, "Sabon")
    reply = worlds.secretly_either(
      owner: ann,
      outsiders: [bo, anonymous()],
      () => ann.post_call(Server.forms.add(sabon, entry("Herders", herders, notes: "In debt"))),
      () => ann.post_call(Server.forms.add(sabon, entry("Herders", herders))),
    )

    // An edit or a delete says what it began from, so it mustn't confirm a right guess at the
    // notes.
    id = reply.body.replace(`"`, "")
    guess = entry("Herders", herders, notes: "In debt")
    expect bo.send(Server.forms.update(id, Edit.of(guess, guess))) fails e and e.kind is :forbidden
    seen = Seen.of(WholeForm { ..seen_form(bo, id).value, notes: guess.notes })
    expect bo.send(Server.forms.delete(id, seen)) fails e and e.kind is :forbidden
    use_own_forms(bo, sabon, "Traders")
    try_to_decide(bo, sabon, id)
  })
}

// A broken rule or a panic here would mean that a mutation lacks a refusal of its own.
test "no made-up request breaks a rule" (seed: request_search.Seed) with scenarios {
  set_time_limit(10m)

  // Joining is always refused, which account.tests checks.
  request_search.run(play, seed, set_up_for_search, except: ["POST /_calls/account/join"])
}

// List what a lower role may use after `except`, so that a route that's added later is refused too.
const only_for_admins = """
  /_calls/people/* except /_calls/people/list /_calls/people/invite /_calls/people/withdraw
  /_calls/people/set_disabled
  """

const only_for_the_team = """
  /_calls/* except /_calls/account/sign_in /_calls/account/join /_calls/reset/* /_calls/session
  /_calls/sign_out
  """

// This is called for each of two users, on one server. If the test can't make an export work, it
// prints a line to add here, and a release waits for that.
fn set_up_users(name: Str) -> Customer {
  (user, signed_out, admin) = (joined(name), joined("old-{name}"), signed_in("admin"))
  expect signed_out.post("/_calls/sign_out", "").status() == 204
  (clerk, leaver) = (officer("clerk-{name}"), officer("left-{name}"))
  leaving = Server.people.set_disabled(Seen.of(listed(admin, "left-{name}")), true)
  village = add_village(user, "Village of {name}")
  use_own_forms(user, village, "Herders of {name}")
  use_own_forms(leaver, village, "Traders of {name}")
  plan_help(clerk, village, Month.all.list())
  plan_help(clerk, village, [:june])
  clerk.send(Server.plans.move(seen_evidence(clerk, village), :may))
  close_months(clerk, village, [:august])
  clerk.send(Server.plans.use_best(seen_evidence(clerk, village), 2))
  give_to_neighbor(clerk, name)

  // This village has never changed, so that the search can replay its removal.
  remove_village(clerk, add_village(clerk, "Mistake of {name}"))

  doubtful = record(user, village, "Elders of {name}", herders)
  set_aside(clerk, doubtful, "Too few came")
  count_again(clerk, doubtful)
  Customer {
    people: [user],
    staff: [copy admin, copy clerk],  // They may see every user's data.
    staff_only: [
      "/_calls/giving/*", "/_calls/people/*", "/_calls/plans/*", "/_calls/review/*",
      "/_calls/villages/update", "/_calls/villages/remove",
    ],
    refused: [(signed_out, only_for_the_team), (clerk, only_for_admins)],
    leavers: [(leaver, admin.new_call(leaving))],
  }
}

// The access test wants to see an invitation sent again, and each month planned. These calls would
// only slow the search down.
fn set_up_for_access(name: Str) -> Customer {
  admin = signed_in("admin")
  _ = invite(admin, "guest-{name}")
  seen = listed(admin, "guest-{name}")
  _ = admin.send(Server.people.invite(seen.name, seen.email, :field_worker, seen: seen))

  customer = set_up_users(name)
  clerk = customer.staff[1]
  id = add_village(clerk, "Spare of {name}")
  for month in Month.all { plan_help(clerk, id, [month]) }
  customer
}

// The access test finds these calls by itself, and tries fewer people on those that it's shown.
fn set_up_for_search(name: Str) -> Customer {
  customer = set_up_users(name)
  (user, admin, clerk) = (customer.people[0], customer.staff[0], customer.staff[1])
  for (was, now) in [(name, "Renamed"), ("Renamed", name)] {
    _ = user.send(Server.account.rename(Edit.of(UserName(was), UserName(now))))
  }

  use_spare_villages(clerk, name)
  use_invitations(admin, name)
  customer
}

// These tests can't make up twenty beans, so this shows them a call of each kind that works.
fn use_own_forms(worker: TestClient, village_id: Str, group: Str) {
  delete_form(worker, record(worker, village_id, group, herders))
  recount(worker, record(worker, village_id, group, herders), farmers)
}

// The neighbor's plan is removed again, so that the search can replay the giving.
fn give_to_neighbor(clerk: TestClient, name: Str) {
  giver = add_village(clerk, "Giver", "District of {name}")
  neighbor = add_village(clerk, "Neighbor", "District of {name}")
  plan_help(clerk, giver, [:june])
  expect give_plan(clerk, giver) == 1
  plan_help(clerk, neighbor, [])
}

// The search replays these calls, which it can only do if what they saw is still so. That's why the
// plan is moved back, the month is reopened, and the best months are unticked.
fn use_spare_villages(clerk: TestClient, name: Str) {
  id = add_village(clerk, "Spare of {name}")
  plan_help(clerk, id, [:june])
  for start in [Month.may, Month.june] {
    clerk.send(Server.plans.move(seen_evidence(clerk, id), start))
  }

  flooded = add_village(clerk, "Flooded of {name}")
  close_months(clerk, flooded, [:august])
  close_months(clerk, flooded, [])

  heard = add_village(clerk, "Heard of {name}")
  _ = record(clerk, heard, "Herders", herders)
  clerk.send(Server.plans.use_best(seen_evidence(clerk, heard), 1))
  plan_help(clerk, heard, [])
}

// One invitation is left open, for the search to withdraw.
fn use_invitations(admin: TestClient, name: Str) {
  guest = "guest-{name}"
  _ = invite(admin, guest)
  set_role(admin, guest, :officer)
  set_disabled(admin, guest, true)
  admin.send(Server.people.withdraw(Seen.of(listed(admin, guest))))
  _ = invite(admin, "spare-{name}")
}

fn try_to_decide(worker: TestClient, village_id: Str, form_id: Str) {
  seen = seen_form(worker, form_id)
  year = VillageYear { village_id, plan: plan_for([:june]), closed: [] }
  evidence = Seen.of(Evidence { year, groups: [] })
  expect worker.send(Server.review.set_aside(seen, "Old")) fails e and e.kind is :forbidden
  expect worker.send(Server.review.count_again(seen)) fails e and e.kind is :forbidden
  expect worker.send(Server.plans.move(evidence, :may)) fails e and e.kind is :forbidden
  expect worker.send(Server.plans.use_best(evidence, 3)) fails e and e.kind is :forbidden
  expect close_months(worker, village_id, [:may]) fails e and e.kind is :forbidden

  gift = Gift { village_id, plan: plan_for([:june]), district_key: "", receiver_ids: [] }
  expect worker.send(Server.giving.offer(village_id)) fails e and e.kind is :forbidden
  expect worker.send(Server.giving.give(Seen.of(gift))) fails e and e.kind is :forbidden

  expect remove_village(worker, village_id) fails e and e.kind is :forbidden
}
