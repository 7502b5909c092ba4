// The longest names that are allowed, with no spaces to break at, have to fit a phone.
import test_tabs { BrowserTab, css }
import server/scenarios { TestClient }
import ../share/samples { herders }
import ./helpers { add_village, close_months, officer, plan_help, record, set_aside }
import ./main { play }

with scenarios, test_tabs

fn longest(name: Str) -> Text { name.pad_end(80, fill: 'w') }

test "a long village name fits a phone, clear of its edit button" {
  play(() => {
    olga = officer()
    tab = olga.open_tab("/villages/{add_village(olga, longest("Tudu"))}")
    tab.resize(390, 800)
    expect not tab.overflows_horizontally(css("html, h1"))
    expect not tab.bounding_box(css("h1")).overlaps(tab.bounding_box("Edit village"))
  })
}

// Whether the screen shows a long name, and all that holds one is on the screen and doesn't cut it
// off. An icon in a header and the frame of a table reach into the margin whatever the name.
fn fits(tab: BrowserTab) -> Bool {
  (tail, width) = ("wwwwwwwwww", tab.bounding_box(css("html")).width)
  boxes = tab.bounding_boxes(css("body *", showing: tail))
  not boxes.is_empty()
    and boxes.all(box => box.x >= 0.0 and box.x + box.width <= width)
    and not tab.overflows_horizontally(
      css("html, body :not(header, div:has(table))", showing: tail)
    )
}

// The group that counts is worst covered and would be newly missed, so that the findings name it.
// The last village is empty, so that it can be removed.
data Sample { village: Text, counted: Text, doubtful: Text, empty_village: Text }

fn add_sample(olga: TestClient) -> Sample {
  village = add_village(olga, longest("Tudu"), longest("Dakoro"))
  counted = record(olga, village, longest("Herders"), [0, 0, 3, 3, 3, 0, 0, 0, 8, 0, 0, 3])
  doubtful = record(olga, village, longest("Elders"), herders)
  set_aside(olga, doubtful, "Made up")
  plan_help(olga, village, [:april])

  // This one's group is missed, which the list of villages shows.
  missed = add_village(olga, longest("Akka"))
  _ = record(olga, missed, longest("Weavers"), herders)
  plan_help(olga, missed, [:august])
  Sample { village, counted, doubtful, empty_village: add_village(olga, longest("Zango")) }
}

test "every screen wraps a long name of a village, a district or a group on a phone" {
  set_time_limit(5m)
  play(() => {
    olga = officer()
    Sample { village, counted, doubtful, .. } = add_sample(olga)
    tab = olga.open_tab("/")
    tab.resize(390, 800)
    screens: List<Text> = [
      "/",
      "/groups",
      "/my-forms",
      "/villages/{village}",
      "/villages/{village}/plan",
      "/villages/{village}/record",
      "/forms/{counted}",
      "/forms/{counted}/edit",
      "/forms/{doubtful}",
    ]

    var too_wide = List<Text>()
    for screen in screens {
      tab.visit(screen)
      if not fits(tab) { too_wide.push(screen) }
    }

    expect too_wide == []
  })
}

test "a question or a filter wraps a long name too" {
  set_time_limit(5m)
  play(() => {
    olga = officer()
    sample = add_sample(olga)
    _ = add_village(olga, longest("Kura"), longest("Dakoro"))
    close_months(olga, add_village(olga, longest("Birni"), longest("Dakoro")), [:april])
    (screen, presses) = each<(Text, List<Text>)>(
      ("/villages/{sample.village}", ["Give this plan to the district"]),
      ("/forms/{sample.counted}", ["Delete"]),
      ("/villages/{sample.empty_village}", ["Edit village", "Remove"]),
      ("/groups", [css("button", text: "Village")]),
      ("/groups", [css("button", text: "Village"), css("label", showing: "Tudu")]),
    )

    tab = olga.open_tab(screen)
    tab.resize(390, 800)
    for target in presses { tab.click(target) }
    expect fits(tab)
  })
}

test "a refusal wraps a long name too" {
  play(() => {
    olga = officer()
    sample = add_sample(olga)
    tab = olga.open_tab("/forms/{record(olga, sample.village, "Fishers", herders)}/edit")
    tab.resize(390, 800)
    tab.type("Group", longest("Herders"))
    tab.click("Save form")
    expect tab.has_text(css("main"), "has already recorded") and fits(tab)

    _ = record(olga, sample.village, longest("Elders"), herders)
    tab.visit("/forms/{sample.doubtful}")
    tab.click("Count it again")
    expect tab.has_text(css("body"), "counts now") and fits(tab)

    tab.visit("/villages/{sample.village}")
    tab.click("Give this plan to the district")
    notice = css("[data-kind]", showing: "No other village in Dakorow")
    box = tab.bounding_box(notice)
    expect box.x >= 0.0 and box.x + box.width <= 390.0 and not tab.overflows_horizontally(notice)
  })
}
