// Every group in every village, or just those that this person has recorded.
import browser
import fields
import icons { Icon }
import locale
import time
import extra/data_table { DataTable }
import ../../src/forms { ListedForm }
import ./calendar { ReachBadge }
import ./districts { DistrictCell, Districts }
import ./layout { Shell }
import ./spreadsheet
import ./standing
import ../../share/words { hardest_text }

view GroupsScreen() at "/groups" in Shell {
  live all = await Server.forms.list(false)

  <title>"Groups"</title>
  <hgroup><h1>"Groups"</h1><p>"From every village, with the worst covered first."</p></hgroup>
  <GroupTable forms={@all} order="covered"/>
}

view MyFormsScreen() at "/my-forms" in Shell {
  live mine = await Server.forms.list(true)

  <title>"My forms"</title>
  <hgroup><h1>"My forms"</h1><p>"Only you can correct or delete these."</p></hgroup>
  <GroupTable forms={@mine} order="-held_on"/>
}

data Row {
  id: Text,
  group: Text,
  village: Text,
  district: DistrictCell,
  hardest: Text,
  covered: Int?,
  status: Text,
  held_on: time.Date,
  author: Text,
}

Row is fields.Fields

fn Row.new(listed: ListedForm, districts: Districts) -> Row {
  answers = listed.form.answers
  Row {
    id: listed.form.id,
    group: answers.group,
    village: listed.place.name,
    district: districts.cell(listed.district_key),
    hardest: hardest_text(answers.beans),
    covered: standing.covered_percent(listed),
    status: standing.status(listed),
    held_on: answers.held_on,
    author: listed.form.author,
  }
}

view GroupTable(forms: [ListedForm], order: Str) {
  live districts = Districts(forms.map(listed => (listed.district_key, listed.place.district)))
  live columns = [
    data_table.column("group", "Group"),
    data_table.column("village", "Village", filter: true),
  ]
    + @districts.columns()
    + [
      data_table.column("hardest", "Hardest", sortable: false, cell_class: "wrap"),
      data_table.column("covered", "Covered"),
      data_table.column("status", "Status", filter: true),
      data_table.column("held_on", "Met on"),
      data_table.column("author", "Recorded by", filter: true),
    ]
  live rows =
    forms.map(listed => Row(listed, @districts)).sorted_by(row => (row.village, row.group))
  live by_id = Map.of(forms, listed => (listed.form.id, listed))
  live table = data_table.table(@rows, row => row.id, @columns, default_sort: order)

  fn download() {
    matching = @table.matching_rows().filter_map(row => @by_id.get(row.id))
    Files.download(File([spreadsheet.of(matching, @districts)], "twenty-beans.csv"))
  }

  <DataTable
    table={@table}
    label="Groups"
    empty="There are no forms yet. Open a village to record a group."
  >
    view buttons() {
      <button disabled={@table.total == 0} on.click={download()}>
        <Icon name={icons.download}/>"Download CSV"
      </button>
    }
    view cell(row, field) {
      match field {
        "group" => <a class="row-link" href="/forms/{row.id}"><strong>{row.group}</strong></a>
        "covered" => if row.covered is some(share) { <strong>"{share}%"</strong> }
        "status" => if @by_id.get(row.id) is some(listed) { <Status listed={listed}/> }
        "held_on" => "{locale.date(row.held_on)}"
        else => "{@table.cell_text(row, field)}"
      }
    }
  </DataTable>
}

view Status(listed: ListedForm) {
  if standing.reach(listed) is some(reach) {
    <ReachBadge reach={reach}/>
  } else {
    <span class="badge">{standing.status(listed)}</span>
  }
}
