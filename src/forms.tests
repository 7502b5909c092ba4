// These call the server directly, as anyone could.
import sim
import tasks
import server/scenarios {
  TestClient, anonymous, count_files_containing, kill, start, stored_rows, wait,
}
import ../share/samples { farmers, herders }
import ./helpers { add_village, delete_form, entry, joined, officer, record, recount, seen_entry }
import ./main { play }

with scenarios

// Saving and changing

test "only its author can change or delete a form" {
  play(() => {
    (ann, other) = (joined("ann"), joined("bo", each(:field_worker, :officer, :admin)))
    id = record(ann, add_village(ann, "Sabon"), "Herders", herders)
    refusal = "Only the person who recorded a form can change it."
    expect recount(other, id, farmers) fails e and e.message == refusal
    expect delete_form(other, id) fails e and e.message == refusal
    expect other.send(Server.forms.to_edit(id)) fails e and e.message == refusal
    expect anonymous().send(Server.forms.one(id)) fails e and e.kind is :signed_out

    recount(ann, id, farmers)
    expect other.send(Server.forms.one(id)).form.answers.beans == farmers
    delete_form(ann, id)
    expect ann.send(Server.forms.one(id)) fails e and e.kind is :not_found
  })
}

test "the server refuses a form that doesn't total twenty beans" {
  play(() => {
    ann = joined("ann")
    var adding = Server.forms.add(add_village(ann, "Sabon"), entry("Herders", herders))
    (first_months, refusal) = each(
      ("[0,0,4,", "Place exactly twenty beans."),
      ("[1,1,4,", "Place exactly twenty beans."),
      ("[1,4,", "Place exactly twenty beans."),
      ("[-1,2,4,", "Enter from 0 to 20 beans."),
    )
    adding.body = adding.body.replace("[0,1,4,", first_months)
    expect ann.send(adding) fails e and e.message == refusal
  })
}

// Each seed sends the calls in other orders. Without one, a scene is only given about ten.
test "of three people who record a group at once, exactly one succeeds" (_: sim.Seed) {
  play(() => {
    workers = ["ann", "bo", "cy"].map(name => joined(name))
    adding = Server.forms.add(add_village(workers[0], "Sabon"), entry("Herders", herders))
    simulate(only: [], () => {
      replies = tasks.map_index(workers.size, i => workers[i].post_call(adding))
      expect replies.count(reply => reply.status() == 200) == 1
      expect replies.count(reply => reply.contains("has already recorded")) == 2
    })
  })
}

test "a form is saved once, even if it's sent again after the server is killed" {
  play(() => {
    ann = joined("ann")
    (sabon, same_call) = (add_village(ann, "Sabon"), ann.with_header("idempotency-key", "k1"))
    id = record(same_call, sabon, "Herders", herders)
    kill()
    start([])
    expect record(same_call, sabon, "Herders", herders) == id
    expect ann.send(Server.forms.one(id)).form.answers.beans == herders
  })
}

// The date and the number of people

test "a meeting can be dated today anywhere on Earth, but no later" {
  play(() => {
    ann = joined("ann")
    adding =
      Server.forms.add(add_village(ann, "Sabon"), entry("Herders", herders, day: "2027-03-02"))
    expect ann.send(adding) fails e and e.message == "A meeting can't be dated in the future."
    wait(1h)  // It's now just past midnight in Kiribati.
    _ = ann.send(adding)
  })
}

test "a correction can date a meeting today anywhere on Earth, but no later" {
  play(() => {
    ann = joined("ann")
    id = record(ann, add_village(ann, "Sabon"), "Herders", herders)
    (was, redated) = (seen_entry(ann, id), entry("Herders", herders, day: "2027-03-02"))
    too_late = each(redated, entry("Herders", herders, day: "9999-12-31"))
    expect ann.send(Server.forms.update(id, Edit.of(was, too_late))) fails e
      and e.message == "A meeting can't be dated in the future."
      and e.field == "answers.held_on"
    expect seen_entry(ann, id) == was

    wait(1h)
    _ = ann.send(Server.forms.update(id, Edit.of(was, redated)))
    expect seen_entry(ann, id) == redated
  })
}

const too_early = "A meeting can't be dated before 1 January 2000."
const too_many = "A meeting can't have more than 10,000 people."

test "a meeting may be as early as 1 January 2000 and have 10,000 people, but no more" {
  play(() => {
    ann = joined("ann")
    tudu = add_village(ann, "Tudu")
    furthest = entry("Herders", herders, attendance: 10_000, day: "2000-01-01")
    id = ann.send(Server.forms.add(tudu, furthest))
    (impossible, refusal) = each(
      (entry("Traders", herders, day: "1999-12-31"), too_early),
      (entry("Traders", herders, day: "1027-01-05"), too_early),
      (entry("Traders", herders, day: "0027-01-05"), too_early),
      (entry("Traders", herders, attendance: 10_001), too_many),
      (entry("Traders", herders, attendance: 9_007_199_254_740_993), too_many),
    )
    expect ann.send(Server.forms.add(tudu, impossible)) fails e and e.message == refusal
    expect ann.send(Server.forms.update(id, Edit.of(furthest, impossible))) fails e
      and e.message == refusal
    expect ann.send(Server.forms.list(true)).map(it => it.form.answers) == [furthest.answers]
  })
}

// Field notes

test "field notes are for their author and the officers" {
  play(() => {
    (ann, bo, olga) = (joined("ann"), joined("bo"), officer())
    noted = entry("Herders", herders, notes: "The well is dry.")
    reading = Server.forms.one(ann.send(Server.forms.add(add_village(ann, "Sabon"), noted)))
    expect ann.send(reading).notes == "The well is dry."
    expect olga.send(reading).notes == "The well is dry."
    expect bo.send(reading).notes is none
  })
}

test "a deleted form's notes go at once, and are off the disk within three days" {
  play(() => {
    ann = joined("ann")
    sabon = add_village(ann, "Sabon")
    _ = ann.send(Server.forms.add(sabon, entry("Farmers", farmers, notes: "The well is dry.")))
    first = entry("Herders", herders, notes: "Musa is in debt.")
    id = ann.send(Server.forms.add(sabon, first))

    // The server also keeps its reply to a correction, in case the call is repeated.
    corrected = entry("Herders", herders, notes: "Musa is ill.")
    _ = ann.send(Server.forms.update(id, Edit.of(first, corrected)))
    expect stored_rows("notes").size == 2 and count_files_containing("Musa") > 0

    delete_form(ann, id)
    expect stored_rows("notes").map(row => row.value.contains("The well is dry.")) == [true]
    wait(72h)
    expect count_files_containing("Musa") == 0 and count_files_containing("The well is dry.") > 0
  })
}
