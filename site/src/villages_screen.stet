// The first screen, which lists the villages with the worst-served first.
import fields
import icons { Icon }
import extra/data_table { DataTable }
import ../../share/months { Month }
import ../../share/plan { Plan }
import ../../src/villages { VillageSummary }
import ./calendar { PlanBand }
import ./districts { DistrictCell, Districts }
import ./layout { Shell }
import ./village_dialogs { NewVillageDialog }
import ../../share/words

view VillagesScreen() at "/" in Shell {
  live all = await Server.villages.list()
  var is_adding = false

  <title>"Villages"</title>
  <header>
    <hgroup><h1>"Villages"</h1><p>"Whose hardest season does the aid schedule miss?"</p></hgroup>
    <button class="primary" on.click={@is_adding = true}>
      <Icon name={icons.plus}/>
      "Add a village"
    </button>
  </header>
  if @all.is_empty() {
    <FirstSteps/>
  } else {
    <Totals villages={@all}/>
    <VillageTable villages={@all}/>
  }
  if @is_adding { <NewVillageDialog on.close={@is_adding = false}/> }
}

view FirstSteps() {
  <ol class="first-steps">
    <li class="card"><h2>"Add a village"</h2><p>"Anyone on the team can."</p></li>
    <li class="card">
      <h2>"Record its groups"</h2>
      <p>"A field worker asks each group to spread twenty beans over the year."</p>
    </li>
    <li class="card">
      <h2>"Plan the help"</h2>
      <p>"A monitoring officer enters the months, and sees who they would miss."</p>
    </li>
  </ol>
}

view Totals(villages: [VillageSummary]) {
  live planned = villages.filter(village => village.plan is not none)
  live missed = villages.sum(village => Int(village.findings?.missed.size else 0))

  <dl class="stats">
    <div>
      <dt>"Groups heard"</dt>
      <dd>"{villages.sum(village => village.group_count)}"</dd>
      <dd>
        "In {villages.count(village => village.group_count > 0).with_noun("village", "villages")}"
      </dd>
    </div>
    <div>
      <dt>"Groups missed"</dt>
      <dd>"{@missed}"</dd>
      <dd>"Of {@planned.sum(village => village.group_count)} whose village has a plan"</dd>
    </div>
    <div>
      <dt>"Plans worth moving"</dt>
      <dd>"{villages.count(has_better_start)}"</dd>
      <dd>"Of {@planned.size.with_noun("plan", "plans")}"</dd>
    </div>
    <div>
      <dt>"Without a plan"</dt>
      <dd>"{villages.size - @planned.size}"</dd>
      <dd>"Of {villages.size.with_noun("village", "villages")}"</dd>
    </div>
  </dl>
}

fn has_better_start(village: VillageSummary) -> Bool {
  village.findings is some(found) and found.suggested_start != village.plan?.start
}

data Row {
  id: Text,
  name: Text,
  district: DistrictCell,
  groups: Int,
  missed: Text,
  worst: Int?,
  best: Int?,
  suggested: Month?,
}

Row is fields.Fields

fn Row.new(village: VillageSummary, districts: Districts) -> Row {
  Row {
    id: village.id,
    name: village.place.name,
    district: districts.cell(village.district_key),
    groups: village.group_count,
    missed: words.list(village.findings?.missed else []),
    worst: village.findings?.worst_percent,
    best: village.best_percent,
    suggested: village.findings?.suggested_start,
  }
}

view VillageTable(villages: [VillageSummary]) {
  live districts = Districts(villages.map(it => (it.district_key, it.place.district)))
  live columns = [data_table.column("name", "Village")] + @districts.columns() + [
    data_table.column("groups", "Groups"),
    data_table.column("plan", "Planned help", has_data: false),
    data_table.column("worst", "Worst covered"),
    data_table.column("best", "Best possible"),
    data_table.column("missed", "Missed", cell_class: "wrap"),
    data_table.column("suggested", "Suggested start"),
  ]
  live rows = villages.map(village => Row(village, @districts)).sorted_by(row => row.name)
  live plans = Map.of(villages, village => (village.id, village.plan))
  live table = data_table.table(@rows, row => row.id, @columns, default_sort: "worst")

  <DataTable table={@table} label="Villages" class="villages">
    view cell(row, field) {
      <Cell row={row} field={field} plan={@plans.get(row.id) else none}>
        "{@table.cell_text(row, field)}"
      </Cell>
    }
  </DataTable>
}

// `children` is the cell as plain text.
view Cell(row: Row, field: Str, plan: Plan?, children: view()) {
  match field {
    "name" => <a class="row-link" href="/villages/{row.id}"><strong>{row.name}</strong></a>
    "groups" => "{row.groups}"
    "plan" => if plan is some(shown) {
      <div class="plan">{shown.text()} <PlanBand plan={shown}/></div>
    } else {
      <span class="muted">"No plan yet"</span>
    }
    "worst" => if row.worst is some(worst) { <strong>"{worst}%"</strong> }
    "best" => if row.best is some(best) { "{best}%" }
    "missed" => if not row.missed.is_empty() {
      <span class="danger">{row.missed}</span>
    } else if row.worst is not none {
      <span class="muted">"Nobody"</span>
    }
    "suggested" => if row.suggested is some(start) {
      if start == plan?.start { <span class="muted">"As planned"</span> } else { {start.title} }
    }
    else => children()
  }
}
