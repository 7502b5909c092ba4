// Where one group stands, for a list of many villages. A form has no figures if its village has no
// plan, or if it's set aside.
import ../../share/beans { percent }
import ../../share/coverage { Reach }
import ../../share/plan { Plan }
import ../../src/forms { ListedForm }

pub fn covered_percent(listed: ListedForm) -> Int? {
  percent(coverage.covered(listed.form.answers.beans, try plan_that_applies(listed)))
}

pub fn reach(listed: ListedForm) -> Reach? {
  coverage.reach(listed.form.answers.beans, try plan_that_applies(listed))
}

pub fn status(listed: ListedForm) -> Text {
  if listed.form.set_aside is not none {
    "Set aside"
  } else {
    reach(listed)?.title else "No plan yet"
  }
}

fn plan_that_applies(listed: ListedForm) -> Plan? {
  if listed.form.set_aside is none { listed.plan } else { none }
}
