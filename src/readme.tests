// Follows the example in README.md, press by press.
import test_tabs { css, open_tab }
import server/scenarios
import ../share/months { Month }
import ../share/samples { farmers, herders, traders }
import ./helpers { sign_in_by_form }
import ./main { play }

test "the README's example goes from an empty server to the finding and the suggested start"
    with scenarios, test_tabs {
  play(() => {
    tab = open_tab("/")
    sign_in_by_form(tab, "admin", "a-password")
    tab.click("Add a village")
    tab.type("Village name", "Sabon Gari")
    tab.click("Add village")

    groups = [("Farmers", 30, farmers), ("Herders", 4, herders), ("Women traders", 9, traders)]
    for (group, people, beans) in groups {
      tab.click("Record a group")
      tab.type("Group", group)
      tab.type("People present", "{people}")
      for at, month in Month.all { tab.type(month.title, "{beans[at]}") }
      tab.click("Save form")
    }

    tab.click("Plan help")
    for month in ["June", "July", "August"] { tab.click(month) }
    tab.click("Save plan")
    expect tab.is_visible("The plan misses a hardest stretch for Herders and Women traders.")
    expect tab.texts(css("article .who"))
      == ["Herders Hardest: Mar–May", "Women traders Hardest: Nov–Jan", "Farmers Hardest: Jun–Aug"]
    expect tab.texts(css("article .share"))
      == ["10% 2 of 20 Missed", "20% 4 of 20 Missed", "75% 15 of 20 Reached"]
    expect tab.texts(css("#start-month .advice"))
      == ["Start in May. The worst coverage would rise from 10% to 20%."]

    tab.click("Move the start to May")
    expect tab.texts(css(".stats > div"))[0].starts_with("Planned help May–Jul")
    expect tab.is_visible("The plan misses a hardest stretch for Women traders.")
  })
}
