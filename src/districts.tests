// The lists treat a district as one, however its villages spell it.
import test_tabs { BrowserTab, css }
import server/scenarios { TestClient, wait }
import ../share/samples { farmers, herders }
import ./helpers { add_village, downloaded, joined, officer, plan_help, record, set_place }
import ./main { play }

with scenarios, test_tabs

const filter = css("[aria-label^='Filter by District']")

// Ann records a group in each village, and Olga plans its help. This returns Kura's id.
fn add_districts(ann: TestClient, olga: TestClient) -> Text {
  places = [
    ("Tudu", "Dakoro"), ("Kura", "DAKORO"), ("Zango", "Dakoro "), ("Birni", "Da koro"),
    ("Gazawa", "Maradi"),
  ]

  var ids = List<Text>()
  for (name, district) in places {
    id = add_village(ann, name, district)
    (group, beans) = if name == "Tudu" { ("Farmers", farmers) } else { ("Herders", herders) }
    _ = record(ann, id, group, beans)
    plan_help(olga, id, [:june, :july, :august])
    ids.push(id)
  }

  ids[1]
}

// Each district that the filter offers, and its number of rows.
fn choices(tab: BrowserTab) -> List<Text> {
  tab.click(filter)
  offered = tab.texts(css("[role=menuitemcheckbox], label:has([type=checkbox])"))
  tab.press("escape")
  offered
}

// Ticks or unticks one of the filter's choices, which is `named` or `at_place`.
fn toggle(tab: BrowserTab, choice: Str) {
  tab.click(filter)
  tab.click(choice)
  tab.press("escape")
}

fn named(choice: Str) -> Text { css("label", text: choice) }

// The first place is 1.
fn at_place(place: Int) -> Text { css("label:has([type=checkbox]):nth-of-type({place})") }

test "a district is one choice that brings all its rows, however it's spelled" {
  play(() => {
    (ann, olga) = (joined("ann"), officer())
    kura = add_districts(ann, olga)
    tab = ann.open_tab("/")
    for list in ["My forms", "Villages", "Groups"] {
      tab.click(css("nav a", text: list))
      expect choices(tab) == ["Da koro 1", "Dakoro 3", "Maradi 1"]
    }

    toggle(tab, named("Dakoro 3"))
    expect tab.texts(css("tbody tr")) == [
      "Herders Kura Dakoro Mar–May 10% Missed Feb 20, 2027 ann",
      "Herders Zango Dakoro Mar–May 10% Missed Feb 20, 2027 ann",
      "Farmers Tudu Dakoro Jun–Aug 75% Reached Feb 20, 2027 ann",
    ]
    expect downloaded(tab, "District", "Village")
      == [("Dakoro", "Kura"), ("Dakoro", "Zango"), ("Dakoro", "Tudu")]

    tab.click("Villages")
    toggle(tab, named("Dakoro 3"))
    expect tab.texts(css("tbody a")) == ["Kura", "Zango", "Tudu"]
    tab.visit("/villages/{kura}")
    expect tab.texts(css("hgroup p")) == ["DAKORO"]
  })
}

test "a ticked district takes in a new spelling, and blank districts are one choice" {
  play(() => {
    (ann, olga) = (joined("ann"), officer())
    _ = add_districts(ann, olga)
    tab = olga.open_tab("/groups")
    toggle(tab, named("Dakoro 3"))
    _ = record(ann, add_village(ann, "Akka", "dakoro"), "Herders", herders)
    wait(15s)
    expect tab.texts(css("tbody td:nth-child(2)")) == ["Kura", "Zango", "Tudu", "Akka"]

    _ = add_village(ann, "Empty", "")
    _ = add_village(ann, "Spaced", " ")
    tab.click("Villages")
    expect choices(tab) == ["Da koro 1", "Dakoro 4", "Maradi 1", "No district 2"]
    toggle(tab, named("No district 2"))
    expect tab.texts(css("tbody a")) == ["Empty", "Spaced"]
  })
}

test "once a district's oldest village leaves it, the next oldest gives its spelling" {
  play(() => {
    (ann, olga) = (joined("ann"), officer())
    ids = [("Tudu", "Dakoro"), ("Kura", "DAKORO"), ("Zango", "Dakoro ")].map(
      ((name, district)) => add_village(ann, name, district)
    )
    for id in ids { _ = record(ann, id, "Herders", herders) }
    tab = olga.open_tab("/groups")
    (names, districts) = (css("tbody td:nth-child(2)"), css("tbody td:nth-child(3)"))
    toggle(tab, named("Dakoro 3"))
    expect tab.texts(districts) == ["Dakoro", "Dakoro", "Dakoro"]

    set_place(olga, ids[0], "Tudu", "Maradi")
    wait(15s)
    expect tab.texts(names) == ["Kura", "Zango"] and tab.texts(districts) == ["DAKORO", "DAKORO"]
  })
}

test "a list has one District column, which sorts blanks last and is searched as it's written" {
  play(() => {
    ann = joined("ann")
    for (name, district) in [("V0", "N’Guigmi"), ("V1", ""), ("V2", "akka"), ("V3", "Élégué")] {
      _ = record(ann, add_village(ann, name, district), "Herders", herders)
    }

    (address, column) = each(("/", 1), ("/groups", 2))
    (tab, names) = (ann.open_tab(address), css("tbody td:nth-child({column})"))
    tab.click("Columns")
    expect tab.count(css("label", text: "District")) == 1
    tab.press("escape")
    tab.click(css("th button", text: "District"))
    expect tab.texts(names) == ["V2", "V3", "V0", "V1"]
    tab.click(css("th button", text: "District"))
    expect tab.texts(names) == ["V0", "V3", "V2", "V1"]
    tab.type(css("input[type=search]"), "N’Guigmi")
    wait(1s)
    expect tab.texts(names) == ["V0"]
  })
}

// Ways to type a district, and which one is meant. Some have what a filter's own text uses.
table Spelling | text: Str               | meant: Int {
  empty        | ""                      | 0
  spaces       | " \u{a0}"               | 0
  unseen       | "\u{200b}"              | 0
  plain        | "N'Guigmi Est"          | 1
  shouted      | "N’GUIGMI  EST"         | 1
  pasted       | "\u{200e}n'guigmi est " | 1
  joined       | "N'GuigmiEst"           | 2
  accented     | "Tillabéri"             | 3
  combined     | "TILLABE\u{301}RI"      | 3
  unaccented   | "Tillaberi"             | 4
  signs        | "Zone:1,%2C"            | 5
  wide         | "ＺＯＮＥ:1,%2c"        | 5
  literal      | "no district"           | 6
}

table Screen | address: Str {
  villages   | "/"
  groups     | "/groups"
  my_forms   | "/my-forms"
}

type Spellings = List<Spelling> where 1 <= it.size <= 6

fn listed_villages(tab: BrowserTab) -> List<Text> {
  column = if tab.address() == "/" { 1 } else { 2 }
  tab.texts(css("tbody td:nth-child({column})")).filter(name => name.starts_with("V")).sorted()
}

fn villages_in(meant: Int, spellings: [Spelling]) -> List<Text> {
  List
    .filled_by(spellings.size, at => at)
    .filter(at => spellings[at].meant == meant)
    .map(at => "V{at}")
}

test "each choice brings just one district's rows, spelled one way, even once a village is edited" (
  spellings: Spellings,
  respelled: Spelling,
  list: Screen,
) {
  set_time_limit(5m)
  play(() => {
    olga = officer()
    var ids = List<Text>()
    for at, spelling in spellings {
      ids.push(add_village(olga, "V{at}", spelling.text))
      _ = record(olga, ids[at], "Herders", herders)
    }

    tab = olga.open_tab(list.address)
    districts = Set.of(spellings.map(spelling => spelling.meant))
    expect choices(tab).size == districts.size

    var first_place = 0, seen = Set<Int>()
    for place in 1..=districts.size {
      toggle(tab, at_place(place))
      rows = listed_villages(tab)
      meant = spellings[rows[0][1..].to_int() else panic("it's numbered")].meant
      expect rows == villages_in(meant, spellings) and not seen.has(meant)
      seen.add(meant)
      if meant == spellings[0].meant { first_place = place }
      if list is not :villages {
        sheet = downloaded(tab, "District", "Village")
        written = Set.of(sheet.map(((district, _)) => district))
        expect sheet.map(((_, village)) => village).sorted() == rows
        expect written.size == 1
        expect Spelling.all.any(it => it.meant == meant and written.has(it.text))
      }

      toggle(tab, at_place(place))
    }

    toggle(tab, at_place(first_place))
    set_place(olga, ids[0], "V0", respelled.text)
    wait(15s)
    expect listed_villages(tab) == villages_in(spellings[0].meant, [respelled] + spellings[1..])
  })
}
