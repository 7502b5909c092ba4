// The lists' districts. The filter goes by each one's key, which the server sends, so a tick
// doesn't depend on how any village spells it.
import fields
import locale
import extra/data_table { Column, FilterOption }

// How one list writes each of its districts, by key.
pub type Districts { spellings: Map<Text, Text> }

// Takes each row's key and saved spelling. A district's first spelling stands for the others.
pub fn Districts.new(saved: [(Text, Text)]) -> Districts {
  var spellings = Map<Text, Text>()
  for (key, spelling) in saved {
    if not spellings.has(key) {
      spellings[key] = if key == "" { "" } else { spelling }
    }
  }

  Districts { spellings }
}

pub fn Districts.spelling(self, key: Str) -> Text { @spellings[key] }

// A filter can't match empty text. This has a capital, so it's no other district's key.
const no_district = "No district"

// What a list's row holds in its field `district`, for the two columns below.
pub data DistrictCell { spelling: Text, choice: Text }

pub DistrictCell is fields.Fields

pub fn Districts.cell(self, key: Str) -> DistrictCell {
  DistrictCell { spelling: @spelling(key), choice: if key == "" { no_district } else { key } }
}

pub fn Districts.columns(self) -> List<Column> {
  [data_table.column("district.spelling", "District"), @filter()]
}

// A column that's only a filter. It passes for one of buttons, so that "Columns" doesn't offer it.
fn Districts.filter(self) -> Column {
  var keys = @spellings.keys().filter(key => key != "")
  locale.sort_by(edit keys, key => key)
  var options = keys.map(key => FilterOption { value: key, label: @spellings[key] })
  if @spellings.has("") {
    options.push(FilterOption { value: no_district, label: no_district })
  }

  Column {
    field: "district.choice",
    label: "District",
    filter: true,
    options,
    hidden: true,
    searchable: false,
    sortable: false,
    is_actions: true,
  }
}
