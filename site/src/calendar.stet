// A village's groups, one under another against the same twelve months.
import ../../src/forms { ShownForm }
import ./bean_year { BeanYear, MonthNames, hardest_text }

pub view Calendar(forms: [ShownForm]) {
  <div class="calendar">
    <div class="line heading"><MonthNames/></div>
    for form in forms { <GroupLine form={form}/> }
  </div>
}

view GroupLine(form: ShownForm) {
  live beans = form.answers.beans

  <article class="line">
    <div class="who">
      <h3><a href="/forms/{form.id}">{form.answers.group}</a></h3>
      <p>"Hardest: {hardest_text(@beans)}"</p>
    </div>
    <BeanYear beans={@beans}/>
  </article>
}
