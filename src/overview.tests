// These read back the lists that cover every village, against figures that were worked out by hand.
import test_tabs { css }
import server/scenarios { TestClient, wait }
import ../share/samples { farmers, herders, traders }
import ./helpers {
  add_planned_sabon, add_sabon, add_village, close_months, downloaded, joined, officer, plan_help,
  record, set_aside,
}
import ./main { play }

with scenarios, test_tabs

// Ann has recorded Sabon Gari, which is badly served, and Bo the rest. Akka's plan suits its one
// group that counts, Tudu has no plan, and Zango has no groups. This returns Bo.
fn add_programme() -> TestClient {
  (ann, bo, olga) = (joined("ann"), joined("bo"), officer())
  plan_help(olga, add_sabon(ann), [:june, :july, :august])

  akka = add_village(bo, "Akka", "Mayahi")
  _ = record(bo, akka, "Weavers", traders)
  doubtful = record(bo, akka, "Elders", herders)
  set_aside(olga, doubtful, "Asked last year")
  plan_help(olga, akka, [:november, :december, :january])

  _ = record(bo, add_village(bo, "Tudu", "Dakoro"), "Fishers", farmers)
  plan_help(olga, add_village(bo, "Zango", "Mayahi"), [:march])
  bo
}

test "the villages are listed with the worst-served first, under their totals" {
  play(() => {
    tab = add_programme().open_tab("/")
    expect tab.texts(css(".stats > div")) == [
      "Groups heard 5 In 3 villages",
      "Groups missed 2 Of 4 whose village has a plan",
      "Plans worth moving 1 Of 3 plans",
      "Without a plan 1 Of 4 villages",
    ]
    expect tab.texts(css("tbody tr")) == [
      "Sabon Gari Dakoro 3 Jun–Aug 10% 35% Herders and Women traders May",
      "Akka Mayahi 1 Nov–Jan 65% 65% Nobody As planned",
      "Tudu Dakoro 1 No plan yet",
      "Zango Mayahi 0 Mar",
    ]
    tab.click("Akka")
    expect tab.texts(css("h1")) == ["Akka"]
  })
}

test "the best possible is for the plan's own number of open months, and the list sorts by it" {
  play(() => {
    olga = officer()
    sabon = add_planned_sabon(olga)
    close_months(olga, sabon, [:may, :july])
    for (name, beans) in [("Akka", [0, 0, 0, 0, 0, 0, 0, 0, 0, 0, 0, 20]), ("Tudu", farmers)] {
      id = add_village(olga, name)
      _ = record(olga, id, "Fishers", beans)
      plan_help(olga, id, [:june])
    }

    tab = olga.open_tab("/")
    best = css("tbody td:nth-child(6)")
    expect tab.texts(best) == ["100%", "15%", "30%"]
    tab.click(css("th button", text: "Best possible"))
    expect tab.texts(best) == ["15%", "30%", "100%"]

    plan_help(olga, sabon, [])
    wait(15s)
    expect tab.texts(css("tbody tr")).last() == "Sabon Gari Dakoro 3 No plan yet"
  })
}

test "every column of the villages fits a small laptop" {
  play(() => {
    tab = add_programme().open_tab("/")
    tab.resize(1024, 700)
    last = tab.bounding_box(css("th:last-child"))
    expect last.x + last.width <= 1024.0
  })
}

test "a new team is shown how to begin" {
  play(() => {
    tab = joined("ann").open_tab("/")
    expect tab.is_visible("Record its groups") and tab.count(css("table")) == 0
  })
}

test "the groups of every village are listed, with the worst covered first" {
  play(() => {
    tab = add_programme().open_tab("/groups")
    expect tab.texts(css("tbody tr")) == [
      "Herders Sabon Gari Dakoro Mar–May 10% Missed Feb 20, 2027 ann",
      "Women traders Sabon Gari Dakoro Nov–Jan 20% Missed Feb 20, 2027 ann",
      "Weavers Akka Mayahi Nov–Jan 65% Reached Feb 20, 2027 bo",
      "Farmers Sabon Gari Dakoro Jun–Aug 75% Reached Feb 20, 2027 ann",
      "Elders Akka Mayahi Mar–May Set aside Feb 20, 2027 bo",
      "Fishers Tudu Dakoro Jun–Aug No plan yet Feb 20, 2027 bo",
    ]
    tab.click("My forms")
    expect tab.texts(css("tbody a")) == ["Elders", "Weavers", "Fishers"]
  })
}

test "two villages that share a name are told apart by their districts, even on a phone" {
  play(() => {
    ann = joined("ann")
    for district in ["Dakoro", "Mayahi"] {
      _ = record(ann, add_village(ann, "Tudu", district), "Herders", herders)
    }

    tab = ann.open_tab(each("/groups", "/my-forms"))
    tab.resize(each(1280, 390), 800)
    expect tab.is_visible(css("td", text: "Dakoro")) and tab.is_visible(css("td", text: "Mayahi"))
  })
}

test "the spreadsheet has the rows that match the search" {
  play(() => {
    tab = add_programme().open_tab("/groups")
    tab.type(css("input[type=search]"), "akka")
    wait(1s)
    tab.click("Download CSV")
    expect tab.downloads()[0].body.starts_with("\u{feff}")
    expect tab.downloads()[0].text().lines() == [
      "District,Village,Group,Recorded by,Met on,People,Jan,Feb,Mar,Apr,May,Jun,Jul,Aug,Sep,Oct,Nov,Dec,Hardest,Planned help,Covered (%),Status",
      "Mayahi,Akka,Weavers,bo,2027-02-20,12,5,2,0,0,1,1,2,1,0,0,3,5,Nov–Jan,Nov–Jan,65,Reached",
      "Mayahi,Akka,Elders,bo,2027-02-20,12,0,1,4,6,5,2,0,0,0,0,1,1,Mar–May,Nov–Jan,,Set aside",
    ]
  })
}

test "the spreadsheet has the rows that match a filter, and no name is split or run as a formula" {
  play(() => {
    (ann, olga) = (joined("ann"), officer())
    tudu = add_village(ann, "Tudu", "Dakoro")
    plan_help(olga, tudu, [:june, :july, :august])
    for group in ["=1+1", `Herders, "east"`] { _ = record(ann, tudu, group, herders) }
    _ = record(ann, tudu, "Farmers", farmers)
    tab = olga.open_tab("/groups")
    tab.click(css("[aria-label^='Filter by Status']"))
    tab.click(css("label", showing: "Missed"))
    tab.press("escape")
    expect downloaded(tab, "Group", "Status")
      == [("'=1+1", "Missed"), (`Herders, "east"`, "Missed")]
    expect downloaded(tab, "Group", "Covered (%)").map(((_, share)) => share) == ["10", "10"]
  })
}
