import test_tabs { css }
import server/scenarios { TestClient, anonymous }
import ./account { joined }
import ./main { play }

with scenarios

pub fn add_village(member: TestClient, name: Str, district: Str = "") -> Text {
  member.send(Server.villages.add(Place { name, district }))
}

test "a field worker adds a village, and is told if it's already listed" with test_tabs {
  play(() => {
    tab = joined("ann").open_tab("/")
    for name in ["Sabon Gari", " sabon  GARI"] {
      tab.click("Add a village")
      tab.type("Village name", name)
      tab.click("Add village")
    }

    expect tab.has_text(css("dialog"), "Sabon Gari is already listed.")
    tab.type("District (optional)", "Dakoro")
    tab.click("Add village")
    expect tab.count(css("main li")) == 2
  })
}

test "a visitor can't see or add a village" {
  play(() => {
    expect anonymous().send(Server.villages.list()) fails e and e.kind is :signed_out
    expect anonymous().send(Server.villages.add(Place { name: "Sabon" })) fails e
      and e.kind is :signed_out
  })
}
