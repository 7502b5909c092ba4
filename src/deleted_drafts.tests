// A deleted form's notes mustn't stay on its author's devices, in a correction that she had begun.
import test_tabs { BrowserTab, TabStorageArea, css }
import server/scenarios { TestClient, wait }
import ../share/coverage { farmers, herders }
import ./account { joined }
import ./forms { entry, record }
import ./main { play }
import ./villages { add_village }

with scenarios, test_tabs

const notes = "Field notes (optional)"

data Sample { village: Text, widows: Text, herders: Text }

fn add_sample(ann: TestClient) -> Sample {
  village = add_village(ann, "Tudu")
  widows = ann.send(Server.forms.add(village, entry("Widows", farmers, notes: "The well is dry")))
  Sample { village, widows, herders: record(ann, village, "Herders", herders) }
}

fn add_to_notes(tab: BrowserTab) {
  tab.type(notes, "The well is dry, and they are in debt")
  wait(2s)
}

fn delete(tab: BrowserTab) {
  tab.click("Delete")
  tab.click("Delete form")
}

fn stored_text(tab: BrowserTab) -> Text {
  TabStorageArea.all
    .flat_map(area => tab.stored_keys(area).map(key => "{key}: {tab.stored(area, key) else ""}"))
    .join("\n")
}

fn has_notes(tab: BrowserTab) -> Bool {
  text = "{tab.screen()} {stored_text(tab)}"
  text.contains("well is dry") or text.contains("in debt")
}

test "deleting a form erases its unsaved correction, and leaves other half-filled forms" {
  play(() => {
    ann = joined("ann")
    sample = add_sample(ann)
    tab = ann.open_tab("/villages/{sample.village}/record")
    tab.type("Group", "Fishers")
    wait(2s)
    tab.visit("/forms/{sample.herders}/edit")
    tab.type("People present", "31")
    wait(2s)
    tab.visit("/forms/{sample.widows}")
    tab.click("Edit")
    add_to_notes(tab)
    expect stored_text(tab).contains("in debt")
    tab.click("Widows")
    delete(tab)

    tab.back()
    expect tab.address() == "/forms/{sample.widows}/edit" and not has_notes(tab)
    expect not has_notes(ann.open_tab("/forms/{sample.widows}/edit"))
    tab.visit("/villages/{sample.village}/record")
    expect tab.value("Group") == "Fishers"
    tab.visit("/forms/{sample.herders}/edit")
    expect tab.value("People present") == "31"
  })
}

test "a deleted form's correction goes from another device when the app is next opened there" {
  play(() => {
    ann = joined("ann")
    widows = add_sample(ann).widows
    phone = ann.open_tab("/forms/{widows}/edit", browser: "phone")
    add_to_notes(phone)
    expect stored_text(phone).contains("in debt")
    phone.close()

    delete(ann.open_tab("/forms/{widows}"))
    expect not has_notes(ann.open_tab("/", browser: "phone"))
  })
}
