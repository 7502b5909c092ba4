// Which names the server refuses for a group, a village or a person.
import calls { Edit, ExportCall }
import sim
import tasks
import test_tabs { css }
import server/scenarios { TestClient, start }
import ../share/samples { farmers, herders, traders }
import ./account
import ./forms
import ./helpers {
  add_village, entry, joined, officer, record, rename_to, seen_form, set_aside, set_disabled,
  signed_in,
}
import ./main { play }
import ./people
import ./review
import ./rows { Place, UserName }
import ./villages

with scenarios

// Twin names of groups and villages

test "a group has one form in a village, however its name is typed" {
  play(() => {
    (ann, bo) = (joined("ann"), joined("bo"))
    (sabon, tudu) = (add_village(ann, "Sabon"), add_village(ann, "Tudu"))
    _ = record(ann, sabon, "Young herders", herders)
    expect record(bo, sabon, " YOUNG  herders", farmers) fails e
      and e.message.starts_with("ann has already recorded “Young herders”")
    _ = record(bo, tudu, "Young herders", farmers)

    id = record(bo, sabon, "Farmers", farmers)
    renaming = Edit.of(entry("Farmers", farmers), entry("young herders", farmers))
    expect bo.send(Server.forms.update(id, renaming)) fails e and e.message.contains("only once")
    expect record(bo, "nowhere", "Farmers", farmers) fails e and e.kind is :not_found
  })
}

test "a group's name is the same with accented capitals or a no-break space" {
  play(() => {
    ann = joined("ann")
    sabon = add_village(ann, "Sabon")
    _ = record(ann, sabon, "Jeunes éleveurs", herders)
    retyped = each("JEUNES ÉLEVEURS", "Jeunes\u{a0}éleveurs", "Jeunes\te\u{301}leveurs")
    expect record(ann, sabon, retyped, farmers) fails e and e.message.contains("only once")
  })
}

test "a group isn't counted twice under two names that look the same" {
  play(() => {
    (ann, bo) = (joined("ann"), joined("bo"))
    sabon = add_village(ann, "Sabon")
    _ = record(ann, sabon, "Women's co-op", herders)

    // An iPhone curls the apostrophe, and the rest come with text that's pasted.
    retyped = each("Women’s co-op", "\u{200e}Women's co-op", "Women's co\u{2011}op")
    expect record(bo, sabon, retyped, farmers) fails e and e.message.contains("only once")
  })
}

test "a blank sign or low quotes don't make another group" {
  play(() => {
    ann = joined("ann")
    tudu = add_village(ann, "Tudu")
    for group in ["Herders", "Women traders", `"Tashi" traders`, "Jama'a"] {
      _ = record(ann, tudu, group, herders)
    }

    twin = each(
      "Herders\u{2800}",
      "Herders\u{1d159}",
      "Women\u{2800}traders",
      "„Tashi“ traders",
      "Jama‛a",
    )
    expect record(ann, tudu, twin, herders) fails e and e.message.contains("already recorded")
    for group in ["Womentraders", "Tashi traders"] { _ = record(ann, tudu, group, herders) }
  })
}

test "a village and its district are the same with accented capitals or a no-break space" {
  play(() => {
    ann = joined("ann")
    _ = add_village(ann, "Ɗan Issa", "Tillabéri Nord")
    (name, district) =
      each(("ɗan\u{a0}issa", "Tillabéri Nord"), ("Ɗan Issa", "TILLABÉRI\u{a0}NORD"))
    expect add_village(ann, name, district) fails e and e.message.contains("already listed")
    _ = add_village(ann, name, "Tillabéri Sud")
  })
}

test "a village's name doesn't run into its district" {
  expect Place { name: "Sabon Gari" }.key() != Place { name: "Sabon", district: "Gari" }.key()
}

// Twin names of people

const name_is_taken = "Someone else on the team has that name."

test "nobody takes a colleague's name, even once that colleague is disabled" with test_tabs {
  play(() => {
    (admin, ann, _) = (signed_in("admin"), joined("ann"), officer())
    set_disabled(admin, "olga", each(false, true))
    tab = ann.open_tab("/account")
    tab.type("Your name", " OLGA")
    tab.click("Save name")
    expect ann.send(Server.account.me()).name == "ann" and tab.is_visible(name_is_taken)

    office = admin.open_tab("/people")
    office.click("Invite someone")
    office.type("Their name", "olga")
    office.type("Their email", "other@example.com")
    office.click("Invite")
    expect office.is_visible(name_is_taken) and office.count(css("tbody tr")) == 3

    for name in ["ANN", "Olga B."] {
      rename_to(ann, name)
      expect ann.send(Server.account.me()).name == name
    }
  })
}

test "of three people who take a name at once, exactly one gets it" (_: sim.Seed) {
  play(() => {
    (admin, ann, bo) = (signed_in("admin"), joined("ann"), joined("bo"))
    (first, second, third) = simulate(
      only: [],
      () => tasks.all(
        () => ann.post_call(Server.account.rename(Edit.of(UserName("ann"), UserName("Musa")))),
        () => bo.post_call(Server.account.rename(Edit.of(UserName("bo"), UserName("MUSA")))),
        () => admin.post_call(Server.people.invite("musa", "musa@example.com", :field_worker)),
      ),
    )

    expect [first, second, third].count(reply => reply.contains(name_is_taken)) == 2
    expect admin.send(Server.people.list()).count(it => it.name.lower_ascii() == "musa") == 1
  })
}

test "an admin who's added by the settings may share a name, and both may respell it" {
  play(() => {
    start(["ADMIN_EMAIL=second@example.com"])
    (first, second) = (signed_in("admin"), signed_in("second"))
    expect second.send(Server.people.list()).map(person => person.name) == ["Admin", "Admin"]
    rename_to(first, "ADMIN")
    rename_to(second, "admin")

    // Once they've given it up, it's someone else's.
    rename_to(second, "Musa")
    expect rename_to(second, "Admin") fails e and e.message == name_is_taken
  })
}

// Names that nobody can see

test "a group can't be given a name that nobody can see" {
  play(() => {
    ann = joined("ann")
    sabon = add_village(ann, "Sabon")
    expect record(ann, sabon, "\u{200b}", herders) fails e
      and e.kind is :invalid
      and e.message == "That has only invisible characters. Type it again."
    expect ann.send(Server.villages.one(sabon)).groups.is_empty()
  })
}

test "a blank sign isn't a name, a reason or a district, and doesn't free a colleague's name" {
  play(() => {
    (ann, omar) = (joined("ann"), officer("omar"))
    blank = each("\u{2800}", "\u{1d159}")
    tudu = add_village(ann, "Tudu", blank)
    id = record(ann, tudu, "Herders", herders)
    unseen = "That has only invisible characters. Type it again."
    expect record(ann, tudu, blank, herders) fails e and e.message == unseen
    expect add_village(ann, blank) fails e and e.message == unseen
    expect set_aside(omar, id, blank) fails e and e.message == unseen
    expect not ann.send(Server.villages.one(tudu)).has_district
    expect add_village(ann, "Tudu") fails e and e.message.contains("already listed")

    expect rename_to(ann, "Omar{blank}") fails e and e.message == name_is_taken
  })
}

// Texts that are too long

// Sends a call whose text has `limit` letters, first with one more and then as it is. The call's
// types don't allow the longer one, so that's written into the request.
fn expect_limit<T: Owned>(
  sender: TestClient,
  limit: Int,
  refusal: Str,
  call_with: fn(Text) -> ExportCall<T>,
) {
  longest = "é".repeat(limit)
  var too_long = call_with(longest)
  too_long.body = too_long.body.replace(longest, "{longest}é")
  expect sender.send(too_long) fails e and e.message == refusal
  expect sender.send(call_with(longest)) succeeds
}

test "each text may be as long as its limit in characters, and no longer" {
  play(() => {
    olga = officer()
    too_long_a_name = "Enter a name of up to 80 characters."
    expect_limit(olga, 80, too_long_a_name, name => Server.villages.add(Place { name }))
    expect_limit(olga, 80, "Keep the district to 80 characters.", district => {
      Server.villages.add(Place { name: "Kura", district })
    })

    expect_limit(olga, 100, "Enter a name of up to 100 characters.", name => {
      Server.account.rename(Edit.of(UserName("olga"), UserName(name)))
    })

    tudu = add_village(olga, "Tudu")
    expect_limit(olga, 80, too_long_a_name, group => Server.forms.add(tudu, entry(group, herders)))
    expect_limit(olga, 4_000, "Keep the notes to 4,000 characters.", notes => {
      Server.forms.add(tudu, entry("Farmers", farmers, notes: notes))
    })

    seen = seen_form(olga, record(olga, tudu, "Herders", herders))
    expect_limit(olga, 300, "Give a reason of up to 300 characters.", reason => {
      Server.review.set_aside(seen, reason)
    })
  })
}
