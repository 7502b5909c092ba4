// These read a village's screen back, against figures that were worked out by hand.
import test_tabs { css }
import server/scenarios { TestClient }
import ../share/samples { herders }
import ./helpers { add_sabon, add_village, joined, officer, plan_help, record }
import ./main { play }

with scenarios

test "each group's beans and hardest stretch are shown, and no other village's" with test_tabs {
  play(() => {
    ann = joined("ann")
    sabon = add_sabon(ann)
    _ = record(ann, add_village(ann, "Tudu"), "Fishers", herders)
    tab = ann.open_tab("/villages/{sabon}")
    expect tab.texts(css("article .who"))
      == ["Farmers Hardest: Jun–Aug", "Herders Hardest: Mar–May", "Women traders Hardest: Nov–Jan"]
    expect tab.texts(css("article:last-child .count")).join(" ") == "5 2 0 0 1 1 2 1 0 0 3 5"
    expect tab.count(css("article:last-child .month:nth-child(2) .bean")) == 5
    expect tab.count(css(".bean")) == 60
  })
}

test "tied stretches are all drawn, each under its own months" with test_tabs {
  play(() => {
    ann = joined("ann")
    tudu = add_village(ann, "Tudu")
    tab = ann.open_tab("/villages/{tudu}")
    expect tab.is_visible("No group is counted here yet.")

    _ = record(ann, tudu, "Fishers", [20, 0, 0, 0, 0, 0, 0, 0, 0, 0, 0, 0])
    tab.reload()
    expect tab.is_visible("Hardest: Jan–Mar, Nov–Jan and Dec–Feb (tied)")

    (columns, bars) = (tab.bounding_boxes(css(".shade")), tab.bounding_boxes(css(".stretch")))
    months_under = bars.map(bar => [1, 2, 3, 4, 5, 6, 7, 8, 9, 10, 11, 12].filter(month => {
      bar.x < columns[month - 1].x + columns[month - 1].width / 2.0 < bar.x + bar.width
    }))

    expect months_under == [[1, 2, 3], [11, 12], [1], [12], [1, 2]]
    for i, bar in bars { expect not bars[..i].any(other => other.overlaps(bar)) }
  })
}

test "the verdict names who is missed, and the groups count equally" with test_tabs {
  play(() => {
    (ann, olga) = (joined("ann"), officer())
    sabon = add_sabon(ann)
    plan_help(olga, sabon, [:june, :july, :august])
    tab = ann.open_tab("/villages/{sabon}")
    expect tab.is_visible("The plan misses a hardest stretch for Herders and Women traders.")
    expect tab.texts(css("article h3")) == ["Herders", "Women traders", "Farmers"]
    expect tab.texts(css("article .share"))
      == ["10% 2 of 20 Missed", "20% 4 of 20 Missed", "75% 15 of 20 Reached"]

    // Weighted by attendance, the average would be 73%.
    expect tab.texts(css(".stats > div"))[1..] == [
      "Worst covered 10% Herders",
      "Average covered 35% Groups count equally",
      "Suggested start May See what it would change",
    ]
    expect tab.texts(css(".stats > div"))[0]
      .starts_with("Planned help Jun–Aug Set by olga, Mar 1, 2027")
  })
}

test "the verdict follows the plan, and names all who tie for worst covered" with test_tabs {
  play(() => {
    olga = officer()
    sabon = add_sabon(olga)
    plan_help(olga, sabon, [:january, :may, :august])
    tab = olga.open_tab("/villages/{sabon}")
    expect tab.is_visible(
      "No group is missed, but the plan only partly reaches Farmers, Herders and Women traders."
    )

    plan_help(olga, sabon, [:october])
    tab.reload()
    expect tab.texts(css(".stats > div"))[1]
      == "Worst covered 0% Farmers, Herders and Women traders"

    plan_help(olga, sabon, [
      :november, :december, :january, :march, :april, :may, :june, :july, :august,
    ])
    tab.reload()
    expect tab.is_visible("The plan reaches every group's hardest stretch.")
  })
}

test "a village that has a plan and no groups shows the plan and no findings" with test_tabs {
  play(() => {
    olga = officer()
    tudu = add_village(olga, "Tudu")
    plan_help(olga, tudu, [:june, :july])
    tab = olga.open_tab("/villages/{tudu}")
    expect tab.count(css(".band .planned")) == 2 and tab.count(css(".verdict, .stats")) == 0
    expect tab.is_visible("No group is counted here yet.")
  })
}
