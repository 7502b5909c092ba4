// A village's groups, one under another against the same twelve months and the plan.
import icons { Icon }
import ../../share/beans { Beans, percent }
import ../../share/coverage { Reach }
import ../../share/months { Month }
import ../../share/plan { Plan }
import ../../src/forms { ShownForm }
import ./bean_year { BeanYear, MonthNames }
import ../../share/words { hardest_text, month_list }

pub view Calendar(forms: [ShownForm], plan: Plan?, closed: [Month]) {
  <div class="calendar">
    <div class="line heading">
      <MonthNames/>
      if plan is not none { <span class="share">"Beans covered"</span> }
    </div>
    if plan is some(shown) { <PlanLine plan={shown}/> }
    if not closed.is_empty() { <ClosedLine closed={closed}/> }
    for form in forms { <GroupLine form={form} plan={plan}/> }
    if forms.is_empty() {
      <p class="nobody muted">"No group is counted here yet."</p>
    }
  </div>
  if plan is not none and not forms.is_empty() {
    <p class="legend">
      "A red bar marks a group's hardest three months, and there's one for each tie. A group is missed if one of those stretches gets no help, and reached if all their beans lie in planned months."
    </p>
  }
}

view PlanLine(plan: Plan) {
  <div class="line plan">
    <p class="who">"Planned help"</p>
    <PlanBand plan={plan}/>
  </div>
}

view ClosedLine(closed: [Month]) {
  <div class="line closed">
    <div class="who"><strong>"Closed to deliveries"</strong> " " <p>{month_list(closed)}</p></div>
    <div class="year marks" aria-hidden="true">
      for month in Month.all key month {
        <span>
          if closed.has(month) { <Icon name={icons.ban}/> }
        </span>
      }
    </div>
  </div>
}

pub view PlanBand(plan: Plan) {
  <div class="year band" role="img" aria-label="Help in {plan.text()}">
    for month in Month.all key month { <span class.planned={plan.covers(month)}></span> }
  </div>
}

view GroupLine(form: ShownForm, plan: Plan?) {
  live beans = form.answers.beans

  <article class="line">
    <div class="who">
      <h3><a href="/forms/{form.id}">{form.answers.group}</a></h3>
      <p>"Hardest: {hardest_text(@beans)}"</p>
    </div>
    <BeanYear beans={@beans} planned={plan?.months() else []}/>
    if plan is some(shown) { <Share beans={@beans} plan={shown}/> }
  </article>
}

view Share(beans: Beans, plan: Plan) {
  live covered = coverage.covered(beans, plan)

  <div class="share">
    <p><strong>"{percent(@covered)}%"</strong> " " <small>"{@covered} of 20"</small></p>
    <ReachBadge reach={coverage.reach(beans, plan)}/>
  </div>
}

pub view ReachBadge(reach: Reach) { <span class="badge {tone(reach)}">{reach.title}</span> }

table tone(reach: Reach) -> Literal {
  :missed  => "danger"
  :partly  => "warning"
  :reached => "success"
}
