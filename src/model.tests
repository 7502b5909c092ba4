// People act on one village, alone or at the same time, and the server has to agree with a plain
// model of the rules in NOTES.md. The model uses the proved arithmetic, and none of the server's
// code.
import calls { Edit, Seen }
import sim
import tasks
import server/scenarios { Reply, TestClient, stored_rows }
import ../share/beans { Beans }
import ../share/best_months { best_plan }
import ../share/coverage
import ../share/findings { Findings, Group }
import ../share/months { Month }
import ../share/plan { Plan }
import ../share/samples { farmers, herders, plan_for, traders }
import ./forms { Entry, ShownForm, ShownSetAside, WholeForm }
import ./giving { Gift }
import ./helpers { add_village, count_again, entry, joined, officer, plan_help, record, set_aside }
import ./main { play }
import ./plans { Evidence, VillageYear }
import ./review
import ./rows { Place }
import ./villages { Listing }

with scenarios

// Ann is a field worker, and the others are officers.
type Person = olga | omar | ann

// There are few of these, so that steps often clash. The first three are one group, and the first
// two differ only in their notes.
table Sheet | group: Str | same_as: Str | beans: Beans | attendance: Int {
  herders   | "Herders"  | "herders"    | herders      | 4
  annotated | "Herders"  | "herders"    | herders      | 4
  shouted   | " HERDERS" | "herders"    | farmers      | 300
  traders   | "Traders"  | "traders"    | traders      | 9
  fishers   | "Fishers"  | "fishers"    | farmers      | 40
}

fn Sheet.entry(self) -> Entry {
  entry(@group, @beans, attendance: @attendance, notes: "On {@name}")
}

type Slot = Int where 0 <= it < 3      // one of the village's forms
type Number = Int where 0 <= it <= 13  // of months, which may be too few or too many

type Deed =
  | record(Sheet)
  | correct(Slot, Sheet)
  | delete(Slot)
  | set_aside(Slot)
  | count_again(Slot)
  | tick(Month?, Month?)
  | move(Month)
  | use_best(Number)
  | close(Month?, Month?)
  | be_given  // Tudu's plan
  | rename(Month)
  | remove

data Step { by: Person, deed: Deed }

data ModelForm {
  id: Text,
  author: Person,
  sheet: Sheet,
  set_aside_by: Person? = none,
  decision_count: Int = 0,
}

data Model {
  id: Text,
  place: Place,
  plan: Plan?,
  closed: List<Month> = [],
  forms: List<ModelForm>,
  is_removed: Bool = false,
  tudu_id: Text = "",
}

// Tudu is in Dakoro, and has help in these months.
const given: List<Month> = [:may, :june]

// In the second half of the year, a renaming also takes the village out of Dakoro.
fn place_for(month: Month) -> Place {
  Place { name: month.title, district: if Int(month) < 6 { "DAKORO" } else { "" } }
}

fn Model.form_in(self, slot: Slot) -> ModelForm {
  if @forms.is_empty() {
    return ModelForm { id: "none", author: :ann, sheet: :herders }
  }

  @forms[slot % @forms.size]
}

fn Model.months(self) -> List<Month> { @plan?.months() else [] }

fn Model.groups(self) -> List<Group> {
  @forms
    .filter(form => form.set_aside_by is none)
    .map(form => Group { name: form.sheet.group, beans: form.sheet.beans })
}

fn Model.year(self) -> VillageYear {
  VillageYear { village_id: @id, plan: @plan, closed: @closed }
}

fn Model.evidence(self) -> Evidence { Evidence { year: @year(), groups: @groups() } }

fn Model.best(self, count: Int) -> Plan? {
  best_plan(@groups().map(group => group.beans), @closed, @months(), count)
}

fn Model.best_percent(self) -> Int? {
  5 * try coverage.worst(@groups().map(group => group.beans), try @best(@months().size))
}

fn Model.counts_twice(self) -> Bool {
  counted = @forms.filter(form => form.set_aside_by is none).map(form => form.sheet.same_as)
  Set.of(counted).size < counted.size
}

fn ModelForm.shown_to(self, reader: Person) -> ShownForm {
  ShownForm {
    id: @id,
    answers: @sheet.entry().answers,
    author: @author.name,
    is_mine: @author == reader,
    set_aside: @set_aside_by.map(by => ShownSetAside { reason: "Doubtful", officer: by.name }),
    decision_count: @decision_count,
  }
}

fn ModelForm.seen_by(self, reader: Person) -> Seen<WholeForm> {
  may_read = reader == @author or reader is not :ann
  Seen.of(WholeForm {
    form: @shown_to(reader),
    notes: if may_read { @sheet.entry().notes } else { none },
  })
}

fn ticked(first: Month?, second: Month?) -> List<Month> {
  Month.all.filter(month => first == month or second == month)
}

// Returns the village after a step by someone whose screen shows `seen`, or none if it's refused.
fn Model.after(self, seen: Model, step: Step, new_id: Str) -> Model? {
  if @is_removed { return none }
  is_officer = step.by is not :ann
  var next = copy self
  match step.deed {
    :record(sheet) => next.forms.push(ModelForm { id: new_id, author: step.by, sheet })
    :correct(slot, sheet) => {
      was = seen.form_in(slot)
      at = try @forms.find_where(form => form.id == was.id and form.sheet == was.sheet)
      if was.author != step.by { return none }
      next.forms[at].sheet = sheet
    }
    :delete(slot) => {
      at = try @forms.find(seen.form_in(slot))
      if @forms[at].author != step.by or @forms[at].set_aside_by is not none { return none }
      next.forms.remove(at)
    }
    :set_aside(slot) | :count_again(slot) => {
      at = try @forms.find(seen.form_in(slot))
      if not is_officer { return none }
      next.forms[at].set_aside_by = if step.deed is :set_aside(_) { step.by } else { none }
      next.forms[at].decision_count += 1
    }
    :tick(first, second) => {
      if not is_officer or seen.months() != @months() { return none }
      if ticked(first, second) != @months() { next.plan = Plan.for_months(ticked(first, second)) }
    }
    :move(start) => {
      if not is_officer or seen.plan != @plan or seen.groups() != @groups() { return none }
      if seen.closed != @closed { return none }
      next.plan = (try @plan).starting_in(start)
    }
    :use_best(count) => {
      if not is_officer or seen.evidence() != @evidence() { return none }
      months = (try @best(count)).months()
      if months != @months() { next.plan = Plan.for_months(months) }
    }
    :close(first, second) => {
      if not is_officer or seen.plan != @plan or seen.closed != @closed { return none }
      next.closed = ticked(first, second)
      left = @months().filter(month => first != month and second != month)
      if left.size < @months().size { next.plan = Plan.for_months(left) }
    }
    :be_given => {
      if not is_officer or @plan is not none or @place.district == "" { return none }
      next.plan = plan_for(given)
    }
    :rename(month) => {
      if not is_officer or seen.place != @place { return none }
      next.place = place_for(month)
    }
    :remove => {
      if not is_officer or seen.place != @place or seen.plan != @plan { return none }
      if seen.closed != @closed or not @forms.is_empty() { return none }
      next.is_removed = true
    }
  }

  if next.counts_twice() or next.months().any(month => next.closed.has(month)) {
    none
  } else {
    next
  }
}

fn send(client: TestClient, seen: Model, step: Step) -> Reply {
  match step.deed {
    :record(sheet) => client.post_call(Server.forms.add(seen.id, sheet.entry()))
    :correct(slot, sheet) => {
      was = seen.form_in(slot)
      client.post_call(Server.forms.update(was.id, Edit.of(was.sheet.entry(), sheet.entry())))
    }
    :delete(slot) => {
      was = seen.form_in(slot)
      client.post_call(Server.forms.delete(was.id, was.seen_by(step.by)))
    }
    :set_aside(slot) =>
      client.post_call(Server.review.set_aside(seen.form_in(slot).seen_by(step.by), "Doubtful"))
    :count_again(slot) =>
      client.post_call(Server.review.count_again(seen.form_in(slot).seen_by(step.by)))
    :tick(first, second) => client.post_call(
      Server.plans.set_months(seen.id, Edit.of(seen.months(), ticked(first, second)))
    )
    :move(start) => client.post_call(Server.plans.move(Seen.of(seen.evidence()), start))
    :use_best(count) => client.post_call(Server.plans.use_best(Seen.of(seen.evidence()), count))
    :close(first, second) =>
      client.post_call(Server.plans.set_closed(Seen.of(seen.year()), ticked(first, second)))
    :be_given => client.post_call(Server.giving.give(Seen.of(Gift {
      village_id: seen.tudu_id,
      plan: plan_for(given),
      district_key: "dakoro",
      receiver_ids: [seen.id],
    })))
    :rename(month) =>
      client.post_call(Server.villages.update(seen.id, Edit.of(seen.place, place_for(month))))
    :remove => client.post_call(Server.villages.remove(Seen.of(Listing {
      year: seen.year(),
      place: seen.place,
    })))
  }
}

// Whether the server shows Olga just what the model has, in the list and on the village's screen.
fn Model.is_shown_to(self, olga: TestClient) -> Bool {
  listed = olga.send(Server.villages.list()).first_where(village => village.id == @id)
    else return @is_removed
  village = olga.send(Server.villages.one(@id))
  shown = @forms.map(form => form.shown_to(:olga))
  findings = if @plan is some(plan) { Findings.of(@groups(), plan, @closed) } else { none }
  not @is_removed
    and (listed.place, listed.plan, listed.group_count, listed.findings)
      == (@place, @plan, @groups().size, findings)
    and (village.place, village.schedule?.plan, village.groups) == (@place, @plan, @groups())
    and (village.closed, listed.best_percent) == (@closed, @best_percent())
    and village.forms == shown.filter(form => form.set_aside is none)
    and village.set_aside == shown.filter(form => form.set_aside is not none)
    and @forms.all(form => olga.send(Server.forms.one(form.id)).notes == form.sheet.entry().notes)
}

// Returns how the village may end, if these steps were taken one at a time and got these replies.
fn Model.endings(self, seen: Model, sent: [(Step, Reply)]) -> List<Model> {
  if sent.is_empty() { return [self] }
  var endings = List<Model>()
  for at, (step, reply) in sent {
    next = @after(seen, step, reply.body.replace(`"`, ""))
    if (next is not none) == (reply.status() < 300) {
      endings += (next else self).endings(seen, sent[..at] + sent[at + 1..])
    }
  }

  endings
}

// The steps of a round are sent together, from screens that all show the village as it was.
type Round = List<Step> where 1 <= it.size <= 3
type Rounds = List<Round> where it.size <= 12

// The village starts with a plan and no forms. Tudu has a form, which mustn't count in this one.
fn play_rounds(rounds: [Round]) {
  play(() => {
    clients = [officer("olga"), officer("omar"), joined("ann")]
    olga = clients[0]
    tudu_id = add_village(olga, "Tudu", "Dakoro")
    _ = record(olga, tudu_id, "Herders", traders)
    plan_help(olga, tudu_id, given)
    id = add_village(olga, "Sabon", "Dakoro")
    plan_help(olga, id, [:june, :july])
    var model = Model {
      id,
      place: Place { name: "Sabon", district: "Dakoro" },
      plan: plan_for([:june, :july]),
      forms: [],
      tudu_id,
    }

    for round in rounds {
      seen = copy model
      replies =
        simulate(only: [], () => tasks.map(round, step => send(clients[Int(step.by)], seen, step)))
      expect replies.all(reply => reply.status() < 500)
      endings = seen.endings(seen, List.filled_by(round.size, at => (round[at], replies[at])))
      agreed = endings.first_where(ending => ending.is_shown_to(olga))
      expect agreed is not none
      model = agreed else return
      expect stored_rows("notes").size == model.forms.size + 1
    }
  })
}

test "whatever people do, alone or at once, the server agrees with the model" (rounds: Rounds) {
  set_time_limit(5m)
  play_rounds(
    [[Step { by: :ann, deed: :record(:herders) }], [Step { by: :olga, deed: :record(:traders) }]]
      + rounds
  )
}

// Generated steps seldom meet on one form, so this tries every pair. Olga uses two devices.
test "any two steps at once end as if one had come first" {
  set_time_limit(5m)
  deeds: List<Deed> = [
    :record(:fishers), :correct(0, :fishers), :correct(0, :annotated), :correct(1, :shouted),
    :delete(0), :delete(1), :set_aside(0), :count_again(1), :tick(:may, none), :move(:march),
    :rename(:may), :close(:may, none), :close(:april, :july), :use_best(3),
  ]

  first = each(0..deeds.size)
  second = each(first..deeds.size)
  play_rounds([
    [Step { by: :olga, deed: :record(:herders) }],
    [Step { by: :olga, deed: :record(:traders) }],
    [Step { by: :omar, deed: :set_aside(1) }],
    [Step { by: :olga, deed: deeds[first] }, Step { by: :olga, deed: deeds[second] }],
  ])
}

test "a village that's given a plan during any other step ends as if one had come first" {
  set_time_limit(5m)
  other = each<Deed>(
    :be_given,
    :record(:fishers),
    :tick(:march, none),
    :close(:may, none),
    :close(:april, none),
    :rename(:may),
    :rename(:december),
    :remove,
  )

  steps = [Step { by: :olga, deed: :be_given }, Step { by: :omar, deed: other }]
  play_rounds([
    [Step { by: :olga, deed: :tick(none, none) }],
    if each(true, false) { steps.list() } else { steps.reversed() },
  ])
}

// Steps that are sent together come in whichever order they like, so this puts each change first.
test "no form is deleted, set aside or counted again once any part of it has changed" {
  set_time_limit(5m)
  change = each(Deed.correct(0, :annotated), :correct(0, :shouted), :set_aside(0), :count_again(0))
  decision = each(Deed.delete(0), :set_aside(0), :count_again(0))
  is_set_aside = each(false, true)
  play(() => {
    olga = officer("olga")
    id = add_village(olga, "Sabon")
    form_id = olga.send(Server.forms.add(id, Sheet.herders.entry()))
    var seen = Model {
      id,
      place: Place { name: "Sabon" },
      plan: none,
      forms: [ModelForm { id: form_id, author: :olga, sheet: :herders }],
    }

    if is_set_aside { seen = take_alone(olga, seen, seen, :set_aside(0)) }
    changed = take_alone(olga, seen, seen, change)
    ending = take_alone(olga, changed, seen, decision)
    expect changed == seen or ending == changed
  })
}

// Olga takes a step from a screen that shows `seen`. This checks it, and returns the village after.
fn take_alone(olga: TestClient, model: Model, seen: Model, deed: Deed) -> Model {
  step = Step { by: :olga, deed }
  endings = model.endings(seen, [(step, send(olga, seen, step))])
  expect endings.size == 1 and endings[0].is_shown_to(olga)
  endings[0]
}

test "a village that's removed as a form arrives either keeps the form, or refuses it" (
  _: sim.Seed,
) {
  play_rounds([
    [
      Step { by: :olga, deed: :remove },
      Step { by: :ann, deed: :record(:herders) },
      Step { by: :omar, deed: :rename(:may) },
    ],
  ])
}

test "a form that's counted again as its group is recorded afresh doesn't count twice" (
  _: sim.Seed,
) {
  play_rounds([
    [Step { by: :ann, deed: :record(:herders) }],
    [Step { by: :olga, deed: :set_aside(0) }],
    [
      Step { by: :olga, deed: :count_again(0) },
      Step { by: :omar, deed: :record(:shouted) },
      Step { by: :ann, deed: :correct(0, :shouted) },
    ],
  ])
}

test "a plan isn't moved on beans that are being corrected, or months that are being changed" (
  _: sim.Seed,
) {
  play_rounds([
    [Step { by: :ann, deed: :record(:herders) }],
    [
      Step { by: :olga, deed: :move(:march) },
      Step { by: :omar, deed: :tick(:may, none) },
      Step { by: :ann, deed: :correct(0, :shouted) },
    ],
  ])
}
