// These read back the lists that cover every village, against figures that were worked out by hand.
import test_tabs { css }
import server/scenarios { TestClient }
import ../share/coverage { farmers, herders, traders }
import ./account { joined }
import ./forms { record, seen_form }
import ./main { play }
import ./plans { officer, plan_help }
import ./review
import ./village_screen { add_sabon }
import ./villages { add_village }

with scenarios, test_tabs

// Ann has recorded Sabon Gari, which is badly served, and Bo the rest. Akka's plan suits its one
// group that counts, Tudu has no plan, and Zango has no groups. This returns Bo.
pub fn add_programme() -> TestClient {
  (ann, bo, olga) = (joined("ann"), joined("bo"), officer())
  plan_help(olga, add_sabon(ann), [:june, :july, :august])

  akka = add_village(bo, "Akka", "Mayahi")
  _ = record(bo, akka, "Weavers", traders)
  doubtful = record(bo, akka, "Elders", herders)
  olga.send(Server.review.set_aside(seen_form(olga, doubtful), "Only two came"))
  plan_help(olga, akka, [:november, :december, :january])

  _ = record(bo, add_village(bo, "Tudu", "Dakoro"), "Fishers", farmers)
  plan_help(olga, add_village(bo, "Zango", "Mayahi"), [:march])
  bo
}

test "the villages are listed with the worst-served first, under their totals" {
  play(() => {
    tab = add_programme().open_tab("/")
    expect tab.texts(css(".stats > div")) == [
      "Groups heard 5 In 3 villages",
      "Groups missed 2 Of 4 whose village has a plan",
      "Better starts 1 Of 3 plans",
      "Without a plan 1 Of 4 villages",
    ]
    expect tab.texts(css("tbody tr")) == [
      "Sabon Gari Dakoro 3 Jun–Aug 10% Herders and Women traders May",
      "Akka Mayahi 1 Nov–Jan 65% Nobody As planned",
      "Tudu Dakoro 1 No plan yet",
      "Zango Mayahi 0 Mar",
    ]
    tab.click("Akka")
    expect tab.texts(css("h1")) == ["Akka"]
  })
}

test "a new team is shown how to begin" {
  play(() => {
    tab = joined("ann").open_tab("/")
    expect tab.is_visible("Record its groups") and tab.count(css("table")) == 0
  })
}
