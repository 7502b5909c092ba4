// The longest names that are allowed, with no spaces to break at, have to fit a phone.
import test_tabs { BrowserTab, css }
import server/scenarios
import ./main { play }
import ./plans { officer }
import ./villages { add_village }

with scenarios, test_tabs

fn longest(name: Str) -> Text { name.pad_end(80, fill: 'w') }

test "a long village name fits a phone, clear of its edit button" {
  play(() => {
    olga = officer()
    tab = olga.open_tab("/villages/{add_village(olga, longest("Tudu"))}")
    tab.resize(390, 800)
    expect not tab.overflows_horizontally(css("html, h1"))
    expect not tab.bounding_box(css("h1")).overlaps(tab.bounding_box("Edit village"))
  })
}
