// The forms as a CSV file, with a row for each group. Field notes are never in it.
import csv
import ../../share/months { Month }
import ../../src/forms { ListedForm }
import ./districts { Districts }
import ./standing
import ../../share/words { hardest_text }

pub fn of(forms: [ListedForm], districts: Districts) -> Text {
  var sheet = csv.Writer.for_people(',', [:words, :words, :words, :words])
  var titles: List<Text> = ["District", "Village", "Group", "Recorded by", "Met on", "People"]
  titles += Month.all.map(month => Text(month.short))
  titles += ["Hardest", "Planned help", "Covered (%)", "Status"]
  sheet.write_row(titles)
  for listed in forms { sheet.write_row(cells(listed, districts)) }

  // Without this mark, Excel garbles accented letters.
  "\u{feff}{sheet.take_text()}"
}

fn cells(listed: ListedForm, districts: Districts) -> List<Text> {
  (district, answers) = (districts.spelling(listed.district_key), listed.form.answers)
  var row: List<Text> = [district, listed.place.name, answers.group, listed.form.author]
  row += ["{answers.held_on}", "{answers.attendance}"]
  row += answers.beans.map(count => "{count}")
  row.push(hardest_text(answers.beans))
  row.push(listed.plan?.text() else "")
  row.push(standing.covered_percent(listed).map(share => "{share}") else "")
  row.push(standing.status(listed))
  row
}
