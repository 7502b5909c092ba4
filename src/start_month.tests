// These read the suggestion back, against figures that were worked out by hand.
import test_tabs { BrowserTab, css }
import server/scenarios { wait }
import ../share/beans { Beans }
import ../share/coverage { covered, reach }
import ../share/months { Month }
import ../share/samples { farmers, herders, plan_for, scattered }
import ../share/suggestion { suggested_start }
import ./helpers {
  add_planned_sabon, add_sabon, add_village, close_months, joined, officer, plan_help, record,
  signed_in,
}
import ./main { play }
import ./plans

with scenarios, test_tabs

fn in_section(selector: Str) -> Text { css("#start-month {selector}") }

fn advice(tab: BrowserTab) -> Text { tab.texts(in_section(".advice")).join("") }

fn says_already_planned(tab: BrowserTab) -> Bool {
  tab.is_visible(css("#start-month p", text: "These months are already planned."))
}

const names: List<Text> = ["Herders", "Farmers", "Traders", "Fishers"]

// Opens an officer's screen for a village whose groups have the first of those names.
fn open_village(groups: [Beans], months: List<Month>) -> BrowserTab {
  olga = officer()
  tudu = add_village(olga, "Tudu")
  for at, beans in groups { _ = record(olga, tudu, names[at], beans) }
  plan_help(olga, tudu, months)
  olga.open_tab("/villages/{tudu}")
}

fn advice_for(groups: [Beans], months: List<Month>) -> Text { advice(open_village(groups, months)) }

test "an officer sees who would gain and lose by the suggestion, and follows it" {
  play(() => {
    olga = officer()
    sabon = add_sabon(olga)
    plan_help(olga, sabon, [:june, :july, :august])
    tab = olga.open_tab("/villages/{sabon}")
    expect advice(tab) == "Start in May. The worst coverage would rise from 10% to 20%."
    expect tab.texts(in_section(".chart .value")).join(" ")
      == "0% 5% 5% 10% 20% 10% 0% 0% 5% 0% 0% 0%"
    expect tab.texts(in_section(".chart .option"))[4..6] == ["20% May Best", "10% Jun Now"]
    expect tab.texts(in_section(".trial li")) == [
      "Farmers 75% to 60% Partly reached",
      "Herders 10% to 35% Partly reached",
      "Women traders 20% to 20% Missed",
    ]

    expect tab.texts(in_section(".gain strong")) == ["35%"]
      and tab.texts(in_section(".loss strong")) == ["60%"]
    expect tab.name_of(in_section(".trial .band")) == "Help in May–Jul"

    tab.click("Move the start to May")
    expect advice(tab)
      == "Keep the start in May. No other start does better for the worst-covered group."
    expect olga.send(Server.plans.months_to_edit(sabon)) == [:may, :june, :july]
    expect tab.count(in_section(".trial button")) == 0
  })
}

test "a field worker can try another start, but can't move the plan" {
  play(() => {
    (ann, olga) = (joined("ann"), officer())
    sabon = add_sabon(ann)
    plan_help(olga, sabon, [:june, :july, :september])
    tab = ann.open_tab("/villages/{sabon}")
    tab.click("Start in December: 0% at worst")
    expect tab.is_visible("Starting in December: Dec–Jan, Mar")
    expect tab.texts(in_section(".trial strong")) == ["0%", "25%", "50%"]
    expect tab.count(in_section(".trial button")) == 0
  })
}

test "a field worker is told too if a start gives the same months" {
  play(() => {
    ann = joined("ann")
    sabon = add_sabon(ann)
    plan_help(officer(), sabon, [:april, :october])
    tab = ann.open_tab("/villages/{sabon}")
    tab.click("Start in October: 0% at worst")
    expect says_already_planned(tab)
  })
}

test "a form that arrives while the officer is deciding stops the move once" {
  play(() => {
    (ann, olga) = (joined("ann"), officer())
    sabon = add_sabon(ann)
    plan_help(olga, sabon, [:june, :july, :august])
    tab = olga.open_tab("/villages/{sabon}")
    _ = record(ann, sabon, "Fishers", herders)
    wait(15s)
    tab.click("Move the start to May")
    expect tab.has_text(css("body"), "has changed since")
    expect olga.send(Server.plans.months_to_edit(sabon)) == [:june, :july, :august]
    tab.click("Move the start to May")
    expect olga.send(Server.plans.months_to_edit(sabon)) == [:may, :june, :july]
  })
}

test "a start that gives the months that are already planned isn't offered as a move" {
  play(() => {
    tab = open_village([[0, 0, 0, 10, 0, 0, 0, 0, 0, 10, 0, 0]], [:april, :october])
    expect not says_already_planned(tab)
    tab.click("Start in October: 100% at worst")
    expect tab.count(in_section(".trial button")) == 0 and says_already_planned(tab)
    tab.click("Start in May: 0% at worst")
    expect tab.is_visible("Move the start to May") and not says_already_planned(tab)
  })
}

// Each plan has help for `length` months in every `period`, from January.
test "a move is offered just when it would change the months, for any plan that repeats" {
  set_time_limit(5m)
  (period, length) = each((1, 1), (2, 1), (3, 1), (3, 2), (4, 1), (4, 3), (6, 1), (6, 4), (12, 5))
  play(() => {
    tab = open_village([herders], Month.all.filter(month => Int(month) % period < length))
    for shift, start in Month.all {
      tab.click(in_section(".option:nth-child({shift + 1})"))
      is_move = shift % period != 0
      expect tab.is_visible("Move the start to {start.title}") == is_move
      expect says_already_planned(tab) == (shift != 0 and not is_move)
    }
  })
}

test "a start that would put help in a closed month says so, and isn't suggested" {
  play(() => {
    olga = officer()
    sabon = add_planned_sabon(olga)
    tab = olga.open_tab("/villages/{sabon}")
    tab.click("Start in April: 10% at worst")
    close_months(signed_in("admin"), sabon, [:may])
    wait(15s)
    expect tab.texts(in_section(".chart .value")).join(" ")
      == "0% 5% Closed Closed Closed 10% 0% 0% 5% 0% 0% 0%"
    for month in ["March", "April", "May"] { expect tab.is_disabled("Start in {month}: Closed") }
    expect advice(tab)
      == "Keep the start in June. No other start does better for the worst-covered group."
    expect tab.is_visible("Starting in June: Jun–Aug")
    expect tab.texts(css(".stats > div"))[3] == "Suggested start June As planned"

    // The beans in May still count.
    expect tab.texts(css("article .who"))[0] == "Herders Hardest: Mar–May"
    expect tab.texts(css("article .share"))[0] == "10% 2 of 20 Missed"

    tab.visit("/")
    expect tab.has_text(css("tbody tr"), "As planned")
    expect tab.texts(css(".stats > div"))[2] == "Plans worth moving 0 Of 1 plan"
  })
}

test "a closed start isn't called as good, even if all the others are" {
  play(() => {
    olga = officer()
    tudu = add_village(olga, "Tudu")
    _ = record(olga, tudu, "Herders", [2, 2, 1, 2, 2, 1, 2, 2, 1, 2, 2, 1])
    plan_help(olga, tudu, [:june, :july, :august])
    tab = olga.open_tab("/villages/{tudu}")
    expect advice(tab).ends_with("group. Every start is as good.")
    close_months(olga, tudu, [:january, :april])
    tab.reload()
    expect advice(tab)
      .ends_with("group. A start in May, July, August, September or October is as good.")
  })
}

test "starts that tie are named" {
  play(() => {
    expect advice_for([[0, 0, 10, 0, 0, 0, 0, 0, 10, 0, 0, 0]], [:july])
      == "Start in September. The worst coverage would rise from 0% to 50%. A start in March is as good."
  })
}

test "the advice says so if no start can lift the worst coverage" {
  play(() => {
    expect advice_for([[0, 20, 0, 0, 0, 0, 0, 0, 0, 0, 0, 0], farmers, herders], [:october])
      .starts_with("Start in May. No start lifts the worst coverage above 0%")
  })
}

test "the advice names a group that a better share would leave missed" {
  play(() => {
    expect advice_for([[0, 0, 3, 3, 3, 0, 0, 0, 8, 0, 0, 3]], [:april])
      == "Start in September. The worst coverage would rise from 15% to 40%. It would newly miss a hardest stretch for Herders."
  })
}

test "the advice names a group that would fall to nothing, and says if it's newly missed too" {
  play(() => {
    (in_april, losses) = each(
      (3, "It would leave Herders with 0%."),
      (17, "It would newly miss a hardest stretch for Herders. It would leave Herders with 0%."),
    )

    groups: List<Beans> = [
      [20 - in_april, 0, 0, in_april, 0, 0, 0, 0, 0, 0, 0, 0],
      [0, 0, 0, 0, 0, 0, 0, 20, 0, 0, 0, 0],
    ]

    expect advice_for(groups, [:april])
      == "Start in August. No start lifts the worst coverage above 0%, so the next-worst shares decide. {losses}"
  })
}

test "those who would lose are listed as in the verdict, before any start that ties" {
  play(() => {
    spring: Beans = [0, 0, 5, 5, 5, 0, 0, 0, 0, 0, 0, 5]
    summer: Beans = [0, 0, 0, 0, 0, 0, 10, 0, 0, 10, 0, 0]
    expect advice_for([spring, summer, spring, summer], [:april])
      == "Start in July. No start lifts the worst coverage above 0%, so the next-worst shares decide. It would newly miss a hardest stretch for Herders and Traders. It would leave Herders and Traders with 0%. A start in October is as good."
  })
}

// Beans that lie in a few heaps often leave a group with nothing.
fn in_heaps(months: [Month; 3]) -> Beans {
  scattered(List.filled(9, months[0]) + List.filled(8, months[1]) + List.filled(3, months[2]))
}

// Returns the names that follow these words in a sentence, or none if no sentence begins so.
fn named_after(text: Str, opening: Str) -> List<Text>? {
  rest = try text.cut_text(opening).1
  listed = rest.cut('.').0.replace(" with 0%", "").replace(" and ", ", ")
  listed.split_text(", ").list().map(name => Text(name))
}

test "the advice names every group that would be newly missed or fall to 0%, and no other" (
  heaps: [[Month; 3]; 4],
  other_start: Month,
) {
  set_time_limit(5m)
  groups = heaps.map(in_heaps)

  // The first two groups have some help now, and so have something to lose.
  months = Month.all.filter(month => month == heaps[0][0] or month == heaps[1][2])
  now = plan_for(months)
  moved = now.starting_in(suggested_start(groups, now, []) else panic("there are groups"))
  var missed = List<Text>(), emptied = List<Text>()
  for at, beans in groups {
    if reach(beans, now) is not :missed and reach(beans, moved) is :missed {
      missed.push(names[at])
    }

    if covered(beans, now) > 0 and covered(beans, moved) == 0 { emptied.push(names[at]) }
  }

  play(() => {
    tab = open_village(groups, months)
    said = advice(tab)
    expect named_after(said, "It would newly miss a hardest stretch for ")
      == if missed.is_empty() { none } else { missed }
    expect named_after(said, "It would leave ") == if emptied.is_empty() { none } else { emptied }

    // The advice is about the suggestion, whichever start is being tried.
    tab.click(in_section(".option:nth-child({Int(other_start) + 1})"))
    expect advice(tab) == said
  })
}

test "each bar's height is in proportion to its figure" {
  play(() => {
    olga = officer()
    sabon = add_sabon(olga)
    plan_help(olga, sabon, [:june, :july, :august])
    tab = olga.open_tab("/villages/{sabon}")
    (may, june) = (
      tab.bounding_box(in_section(".option:nth-child(5) .bar")),
      tab.bounding_box(in_section(".option:nth-child(6) .bar")),
    )
    expect june.height > 20.0 and (may.height - 2.0 * june.height).abs() < 1.0
  })
}
