// These call the server directly, as anyone could.
import sim
import tasks
import server/scenarios {
  TestClient, anonymous, count_files_containing, kill, start, stored_rows, wait,
}
import ../share/samples { farmers, herders, traders }
import ./account
import ./helpers {
  add_village, delete_form, entry, joined, officer, record, recount, seen_entry, seen_form,
  set_aside,
}
import ./main { play }
import ./rows { UserName }
import ./villages

with scenarios

test "only its author can change or delete a form" {
  play(() => {
    (ann, other) = (joined("ann"), joined("bo", each(:field_worker, :officer, :admin)))
    id = record(ann, add_village(ann, "Sabon"), "Herders", herders)
    refusal = "Only the person who recorded a form can change it."
    expect recount(other, id, farmers) fails e and e.message == refusal
    expect delete_form(other, id) fails e and e.message == refusal
    expect other.send(Server.forms.to_edit(id)) fails e and e.message == refusal
    expect anonymous().send(Server.forms.one(id)) fails e and e.kind is :signed_out

    recount(ann, id, farmers)
    expect other.send(Server.forms.one(id)).form.answers.beans == farmers
    delete_form(ann, id)
    expect ann.send(Server.forms.one(id)) fails e and e.kind is :not_found
  })
}

test "the server refuses a form that doesn't total twenty beans" {
  play(() => {
    ann = joined("ann")
    var adding = Server.forms.add(add_village(ann, "Sabon"), entry("Herders", herders))
    (first_months, refusal) = each(
      ("[0,0,4,", "Place exactly twenty beans."),
      ("[1,1,4,", "Place exactly twenty beans."),
      ("[1,4,", "Place exactly twenty beans."),
      ("[-1,2,4,", "Enter from 0 to 20 beans."),
    )
    adding.body = adding.body.replace("[0,1,4,", first_months)
    expect ann.send(adding) fails e and e.message == refusal
  })
}

test "a form that has changed isn't overwritten or deleted from a screen that's behind" {
  play(() => {
    ann = joined("ann")
    id = record(ann, add_village(ann, "Sabon"), "Herders", herders)
    (as_it_was, seen) = (seen_entry(ann, id), seen_form(ann, id))
    changed = each(entry("Herders", farmers), entry("Herders", herders, notes: "The well is dry."))
    _ = ann.send(Server.forms.update(id, Edit.of(as_it_was, changed)))
    late_edit = Edit.of(as_it_was, entry("Nomads", herders))
    expect ann.send(Server.forms.update(id, late_edit)) fails e and e.code == "changed_elsewhere"
    expect ann.send(Server.forms.delete(id, seen)) fails e and e.code == "changed_elsewhere"
  })
}

test "a group has one form in a village, however its name is typed" {
  play(() => {
    (ann, bo) = (joined("ann"), joined("bo"))
    (sabon, tudu) = (add_village(ann, "Sabon"), add_village(ann, "Tudu"))
    _ = record(ann, sabon, "Young herders", herders)
    expect record(bo, sabon, " YOUNG  herders", farmers) fails e
      and e.message.starts_with("ann has already recorded “Young herders”")
    _ = record(bo, tudu, "Young herders", farmers)

    id = record(bo, sabon, "Farmers", farmers)
    renaming = Edit.of(entry("Farmers", farmers), entry("young herders", farmers))
    expect bo.send(Server.forms.update(id, renaming)) fails e and e.message.contains("only once")
    expect record(bo, "nowhere", "Farmers", farmers) fails e and e.kind is :not_found
  })
}

test "a group's name is the same with accented capitals or a no-break space" {
  play(() => {
    ann = joined("ann")
    sabon = add_village(ann, "Sabon")
    _ = record(ann, sabon, "Jeunes éleveurs", herders)
    retyped = each("JEUNES ÉLEVEURS", "Jeunes\u{a0}éleveurs", "Jeunes\te\u{301}leveurs")
    expect record(ann, sabon, retyped, farmers) fails e and e.message.contains("only once")
  })
}

// Each seed sends the calls in other orders. Without one, a scene is only given about ten.
test "of three people who record a group at once, exactly one succeeds" (_: sim.Seed) {
  play(() => {
    workers = ["ann", "bo", "cy"].map(name => joined(name))
    adding = Server.forms.add(add_village(workers[0], "Sabon"), entry("Herders", herders))
    simulate(only: [], () => {
      replies = tasks.map_index(workers.size, i => workers[i].post_call(adding))
      expect replies.count(reply => reply.status() == 200) == 1
      expect replies.count(reply => reply.contains("has already recorded")) == 2
    })
  })
}

test "a meeting can be dated today anywhere on Earth, but no later" {
  play(() => {
    ann = joined("ann")
    adding =
      Server.forms.add(add_village(ann, "Sabon"), entry("Herders", herders, day: "2027-03-02"))
    expect ann.send(adding) fails e and e.message == "A meeting can't be dated in the future."
    wait(1h)  // It's now just past midnight in Kiribati.
    _ = ann.send(adding)
  })
}

test "a correction can date a meeting today anywhere on Earth, but no later" {
  play(() => {
    ann = joined("ann")
    id = record(ann, add_village(ann, "Sabon"), "Herders", herders)
    (was, redated) = (seen_entry(ann, id), entry("Herders", herders, day: "2027-03-02"))
    too_late = each(redated, entry("Herders", herders, day: "9999-12-31"))
    expect ann.send(Server.forms.update(id, Edit.of(was, too_late))) fails e
      and e.message == "A meeting can't be dated in the future."
      and e.field == "answers.held_on"
    expect seen_entry(ann, id) == was

    wait(1h)
    _ = ann.send(Server.forms.update(id, Edit.of(was, redated)))
    expect seen_entry(ann, id) == redated
  })
}

test "a form is saved once, even if it's sent again after the server is killed" {
  play(() => {
    ann = joined("ann")
    (sabon, same_call) = (add_village(ann, "Sabon"), ann.with_header("idempotency-key", "k1"))
    id = record(same_call, sabon, "Herders", herders)
    kill()
    start([])
    expect record(same_call, sabon, "Herders", herders) == id
    expect ann.send(Server.forms.one(id)).form.answers.beans == herders
  })
}

test "field notes are for their author and the officers" {
  play(() => {
    (ann, bo, olga) = (joined("ann"), joined("bo"), officer())
    noted = entry("Herders", herders, notes: "The well is dry.")
    reading = Server.forms.one(ann.send(Server.forms.add(add_village(ann, "Sabon"), noted)))
    expect ann.send(reading).notes == "The well is dry."
    expect olga.send(reading).notes == "The well is dry."
    expect bo.send(reading).notes is none
  })
}

test "a deleted form's notes go at once, and are off the disk within three days" {
  play(() => {
    ann = joined("ann")
    sabon = add_village(ann, "Sabon")
    _ = ann.send(Server.forms.add(sabon, entry("Farmers", farmers, notes: "The well is dry.")))
    first = entry("Herders", herders, notes: "Musa is in debt.")
    id = ann.send(Server.forms.add(sabon, first))

    // The server also keeps its reply to a correction, in case the call is repeated.
    corrected = entry("Herders", herders, notes: "Musa is ill.")
    _ = ann.send(Server.forms.update(id, Edit.of(first, corrected)))
    expect stored_rows("notes").size == 2 and count_files_containing("Musa") > 0

    delete_form(ann, id)
    expect stored_rows("notes").map(row => row.value.contains("The well is dry.")) == [true]
    wait(72h)
    expect count_files_containing("Musa") == 0 and count_files_containing("The well is dry.") > 0
  })
}

test "a group isn't counted twice under two names that look the same" {
  play(() => {
    (ann, bo) = (joined("ann"), joined("bo"))
    sabon = add_village(ann, "Sabon")
    _ = record(ann, sabon, "Women's co-op", herders)

    // An iPhone curls the apostrophe, and the rest come with text that's pasted.
    retyped = each("Women’s co-op", "\u{200e}Women's co-op", "Women's co\u{2011}op")
    expect record(bo, sabon, retyped, farmers) fails e and e.message.contains("only once")
  })
}

test "a group can't be given a name that nobody can see" {
  play(() => {
    ann = joined("ann")
    sabon = add_village(ann, "Sabon")
    expect record(ann, sabon, "\u{200b}", herders) fails e
      and e.kind is :invalid
      and e.message == "That has only invisible characters. Type it again."
    expect ann.send(Server.villages.one(sabon)).groups.is_empty()
  })
}

test "a blank sign or low quotes don't make another group" {
  play(() => {
    ann = joined("ann")
    tudu = add_village(ann, "Tudu")
    for group in ["Herders", "Women traders", `"Tashi" traders`, "Jama'a"] {
      _ = record(ann, tudu, group, herders)
    }

    twin = each(
      "Herders\u{2800}",
      "Herders\u{1d159}",
      "Women\u{2800}traders",
      "„Tashi“ traders",
      "Jama‛a",
    )
    expect record(ann, tudu, twin, herders) fails e and e.message.contains("already recorded")
    for group in ["Womentraders", "Tashi traders"] { _ = record(ann, tudu, group, herders) }
  })
}

test "a blank sign isn't a name, a reason or a district, and doesn't free a colleague's name" {
  play(() => {
    (ann, omar) = (joined("ann"), officer("omar"))
    blank = each("\u{2800}", "\u{1d159}")
    tudu = add_village(ann, "Tudu", blank)
    id = record(ann, tudu, "Herders", herders)
    unseen = "That has only invisible characters. Type it again."
    expect record(ann, tudu, blank, herders) fails e and e.message == unseen
    expect add_village(ann, blank) fails e and e.message == unseen
    expect set_aside(omar, id, blank) fails e and e.message == unseen
    expect not ann.send(Server.villages.one(tudu)).has_district
    expect add_village(ann, "Tudu") fails e and e.message.contains("already listed")

    renaming = Edit.of(UserName("ann"), UserName("Omar{blank}"))
    expect ann.send(Server.account.rename(renaming)) fails e
      and e.message == "Someone else on the team has that name."
  })
}

const too_early = "A meeting can't be dated before 1 January 2000."
const too_many = "A meeting can't have more than 10,000 people."

test "a meeting may be as early as 1 January 2000 and have 10,000 people, but no more" {
  play(() => {
    ann = joined("ann")
    tudu = add_village(ann, "Tudu")
    furthest = entry("Herders", herders, attendance: 10_000, day: "2000-01-01")
    id = ann.send(Server.forms.add(tudu, furthest))
    (impossible, refusal) = each(
      (entry("Traders", herders, day: "1999-12-31"), too_early),
      (entry("Traders", herders, day: "1027-01-05"), too_early),
      (entry("Traders", herders, day: "0027-01-05"), too_early),
      (entry("Traders", herders, attendance: 10_001), too_many),
      (entry("Traders", herders, attendance: 9_007_199_254_740_993), too_many),
    )
    expect ann.send(Server.forms.add(tudu, impossible)) fails e and e.message == refusal
    expect ann.send(Server.forms.update(id, Edit.of(furthest, impossible))) fails e
      and e.message == refusal
    expect ann.send(Server.forms.list(true)).map(it => it.form.answers) == [furthest.answers]
  })
}
