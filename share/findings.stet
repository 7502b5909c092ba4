// What a village's forms say about its plan, for the screens to put into words.
import ./beans { Beans, percent }
import ./coverage { covered }
import ./months { Month }
import ./plan { Plan }
import ./suggestion

// All that the findings know of a group. How many people attended is left out on purpose.
pub data Group { name: Text, beans: Beans }

// The lists have groups' names. `worst_covered` has all that tie.
pub data Findings {
  missed: List<Text>,
  partly_reached: List<Text>,
  worst_covered: List<Text>,
  worst_percent: Int,
  average_percent: Int,
  suggested_start: Month,
}

// Returns none if no group has been heard.
pub fn Findings.of(groups: [Group], plan: Plan) -> Findings? {
  all_beans = groups.map(group => group.beans)
  worst = try coverage.worst(all_beans, plan)
  Findings {
    missed: names(groups, beans => coverage.reach(beans, plan) is :missed),
    partly_reached: names(groups, beans => coverage.reach(beans, plan) is :partly),
    worst_covered: names(groups, beans => covered(beans, plan) == worst),
    worst_percent: percent(worst),
    average_percent: try coverage.average_percent(all_beans, plan),
    suggested_start: try suggestion.suggested_start(all_beans, plan),
  }
}

fn names(groups: [Group], is_wanted: fn(Beans) -> Bool) -> List<Text> {
  groups.filter(group => is_wanted(group.beans)).map(group => group.name)
}
