// A deleted form's notes mustn't stay on its author's devices, in a correction that she had begun.
import calls { Seen }
import test_server
import test_tabs { BrowserTab, TabStorageArea, css }
import server/scenarios { TestClient, wait }
import ../share/samples { farmers, herders }
import ./forms
import ./helpers { add_village, delete_on_screen, entry, joined, officer, record, remove_village }
import ./main { play }

with scenarios, test_tabs

const notes = "Field notes (optional)"

data Sample { village: Text, widows: Text, herders: Text }

fn add_sample(ann: TestClient) -> Sample {
  village = add_village(ann, "Tudu")
  widows = ann.send(Server.forms.add(village, entry("Widows", farmers, notes: "The well is dry")))
  Sample { village, widows, herders: record(ann, village, "Herders", herders) }
}

fn add_to_notes(tab: BrowserTab) {
  tab.type(notes, "The well is dry, and they are in debt")
  wait(2s)
}

fn stored_text(tab: BrowserTab) -> Text {
  TabStorageArea.all
    .flat_map(area => tab.stored_keys(area).map(key => "{key}: {tab.stored(area, key) else ""}"))
    .join("\n")
}

fn has_notes(tab: BrowserTab) -> Bool {
  text = "{tab.screen()} {stored_text(tab)}"
  text.contains("well is dry") or text.contains("in debt")
}

test "deleting a form erases its unsaved correction, and leaves other half-filled forms" {
  play(() => {
    ann = joined("ann")
    sample = add_sample(ann)
    tab = ann.open_tab("/villages/{sample.village}/record")
    tab.type("Group", "Fishers")
    wait(2s)
    tab.visit("/forms/{sample.herders}/edit")
    tab.type("People present", "31")
    wait(2s)
    tab.visit("/forms/{sample.widows}")
    tab.click("Edit")
    add_to_notes(tab)
    expect stored_text(tab).contains("in debt")
    tab.click("Widows")
    delete_on_screen(tab)

    tab.back()
    expect tab.address() == "/forms/{sample.widows}/edit" and not has_notes(tab)
    expect not has_notes(ann.open_tab("/forms/{sample.widows}/edit"))
    tab.visit("/villages/{sample.village}/record")
    expect tab.value("Group") == "Fishers"
    tab.visit("/forms/{sample.herders}/edit")
    expect tab.value("People present") == "31"
  })
}

test "a deleted form's correction goes from another device when the app is next opened there" {
  play(() => {
    ann = joined("ann")
    widows = add_sample(ann).widows
    phone = ann.open_tab("/forms/{widows}/edit", browser: "phone")
    add_to_notes(phone)
    expect stored_text(phone).contains("in debt")
    phone.close()

    delete_on_screen(ann.open_tab("/forms/{widows}"))
    expect not has_notes(ann.open_tab("/", browser: "phone"))
  })
}

// What becomes of a tab in which notes have been typed.
type Leaving =
  | by_link
  | reloaded
  | closed
  | left_open
  | hidden
  | not_sent
  | closed_while_sending
  | closed_before_the_answer

fn leave(tab: BrowserTab, leaving: Leaving) {
  match leaving {
    :by_link => tab.click(css(".back-link"))
    :reloaded => tab.reload()
    :closed => tab.close()
    :left_open => {}
    :hidden => tab.hide()
    :not_sent => {
      tab.set_network(:offline)
      tab.click("Save form")
      wait(5m)
      tab.set_network(:ok)
    }
    :closed_while_sending | :closed_before_the_answer => {
      every_time = test_server.every_time
      tab.set_network(
        if leaving is :closed_while_sending {
          :lost_request(every_time)
        } else {
          :lost_reply(every_time)
        }
      )
      tab.click("Save form")
      tab.set_network(:ok)
      tab.close()
    }
  }
}

fn Leaving.is_open(self) -> Bool {
  self is not (:closed | :closed_while_sending | :closed_before_the_answer)
}

test "however a correction was left, no tab or storage has its notes once the form is deleted" {
  set_time_limit(5m)
  play(() => {
    ann = joined("ann")
    widows = add_sample(ann).widows
    (leaving, browser) = (each(Leaving.all), each("laptop", "phone"))
    editing = ann.open_tab("/forms/{widows}/edit", browser: browser)
    add_to_notes(editing)
    leave(editing, leaving)

    deleting = ann.open_tab("/forms/{widows}", browser: "laptop")
    delete_on_screen(deleting)
    expect ann.send(Server.forms.one(widows)) fails e and e.kind is :not_found
    expect not has_notes(deleting)

    wait(15s)
    expect not has_notes(ann.open_tab(each("/", "/forms/{widows}/edit"), browser: browser))
    if leaving.is_open() {
      editing.show()
      wait(15s)
      expect not has_notes(editing)
      editing.reload()
      expect not has_notes(editing)
    }
  })
}

test "a new form that was saved without its tab hearing leaves no notes once it's deleted" {
  play(() => {
    ann = joined("ann")
    recording = ann.open_tab("/villages/{add_village(ann, "Tudu")}/record")
    for (field, text) in [("Group", "Widows"), ("People present", "9"), ("March", "20")] {
      recording.type(field, text)
    }

    add_to_notes(recording)
    leave(recording, :closed_before_the_answer)
    deleting = ann.open_tab("/forms/{ann.send(Server.forms.list(true))[0].form.id}")
    delete_on_screen(deleting)
    expect not has_notes(deleting)
  })
}

test "other half-filled forms stay, even if their village is removed or the signal goes" {
  play(() => {
    ann = joined("ann")
    (sample, kura) = (add_sample(ann), add_village(ann, "Kura"))
    tab = ann.open_tab("/villages/{kura}/record")
    tab.type(notes, "The road is out")
    wait(2s)
    tab.visit("/forms/{sample.herders}/edit")
    tab.type(notes, "The herd is thin")
    wait(2s)
    tab.visit("/forms/{sample.widows}")
    remove_village(officer(), kura)
    delete_on_screen(tab)

    tab.set_network(:offline)
    wait(5m)
    tab.set_network(:ok)
    tab.visit("/villages/{kura}/record")
    expect tab.screen().contains("The road is out")
    tab.visit("/forms/{sample.herders}/edit")
    expect tab.value(notes) == "The herd is thin"
  })
}
