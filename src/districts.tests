// The lists treat a district as one, however its villages spell it.
import test_tabs { BrowserTab, css }
import server/scenarios { TestClient, wait }
import ../share/coverage { farmers, herders }
import ./account { joined }
import ./forms { record }
import ./main { play }
import ./plans { officer, plan_help }
import ./villages { add_village }

with scenarios, test_tabs

// Ann records a group in each village, and Olga plans its help. This returns Kura's id.
fn add_districts(ann: TestClient, olga: TestClient) -> Text {
  places = [
    ("Tudu", "Dakoro"), ("Kura", "DAKORO"), ("Zango", "Dakoro "), ("Birni", "Da koro"),
    ("Gazawa", "Maradi"),
  ]

  var ids = List<Text>()
  for (name, district) in places {
    id = add_village(ann, name, district)
    (group, beans) = if name == "Tudu" { ("Farmers", farmers) } else { ("Herders", herders) }
    _ = record(ann, id, group, beans)
    plan_help(olga, id, [:june, :july, :august])
    ids.push(id)
  }

  ids[1]
}

// Each district that the filter offers, and its number of rows.
fn choices(tab: BrowserTab) -> List<Text> {
  tab.click("Filter by District")
  offered = tab.texts(css("[role=menuitemcheckbox], label:has([type=checkbox])"))
  tab.press("escape")
  offered
}

fn tick(tab: BrowserTab, choice: Str) {
  tab.click("Filter by District")
  tab.click(css("label", text: choice))
  tab.press("escape")
}

// The district and the village of each row in the spreadsheet.
fn downloaded(tab: BrowserTab) -> List<(Text, Text)> {
  tab.click("Download CSV")
  lines = (tab.downloads().last() else panic("it was downloaded")).text().lines()
  lines[1..].map(line => line.split(',').list()).map(cells => (Text(cells[0]), Text(cells[1])))
}

test "a district is one choice that brings all its rows, however it's spelled" {
  play(() => {
    (ann, olga) = (joined("ann"), officer())
    kura = add_districts(ann, olga)
    tab = ann.open_tab("/")
    for list in ["My forms", "Villages", "Groups"] {
      tab.click(list)
      expect choices(tab) == ["Da koro 1", "Dakoro 3", "Maradi 1"]
    }

    tick(tab, "Dakoro 3")
    expect tab.texts(css("tbody tr")) == [
      "Herders Kura Dakoro Mar–May 10% Missed Feb 20, 2027 ann",
      "Herders Zango Dakoro Mar–May 10% Missed Feb 20, 2027 ann",
      "Farmers Tudu Dakoro Jun–Aug 75% Reached Feb 20, 2027 ann",
    ]
    expect downloaded(tab) == [("Dakoro", "Kura"), ("Dakoro", "Zango"), ("Dakoro", "Tudu")]

    tab.click("Villages")
    tick(tab, "Dakoro 3")
    expect tab.texts(css("tbody a")) == ["Kura", "Zango", "Tudu"]
    tab.visit("/villages/{kura}")
    expect tab.texts(css("hgroup p")) == ["DAKORO"]
  })
}

test "a ticked district takes in a new spelling, and blank districts are one choice" {
  play(() => {
    (ann, olga) = (joined("ann"), officer())
    _ = add_districts(ann, olga)
    tab = olga.open_tab("/groups")
    tick(tab, "Dakoro 3")
    _ = record(ann, add_village(ann, "Akka", "dakoro"), "Herders", herders)
    wait(15s)
    expect tab.texts(css("tbody td:nth-child(2)")) == ["Kura", "Zango", "Tudu", "Akka"]

    _ = add_village(ann, "Empty", "")
    _ = add_village(ann, "Spaced", " ")
    tab.click("Villages")
    expect choices(tab) == ["Da koro 1", "Dakoro 4", "Maradi 1", "No district 2"]
    tick(tab, "No district 2")
    expect tab.texts(css("tbody a")) == ["Empty", "Spaced"]
  })
}
