// One group's year, as a pile of beans on each month, with its hardest stretches marked beneath.
import ../../share/beans { Beans, Stretch, hardest_stretches }
import ../../share/months { Month }

pub view MonthNames() {
  <div class="year month-names" aria-hidden="true">
    for month in Month.all key month { <span>{month.short}</span> }
  </div>
}

// The months in `planned` are shaded.
pub view BeanYear(beans: Beans, planned: [Month] = []) {
  <div class="year bean-year" role="img" aria-label={spoken(beans)}>
    for month in Month.all key month {
      <div
        class="shade"
        class.planned={planned.has(month)}
        style.grid-column={Int(month) + 1}
      ></div>
      <div class="month" style.grid-column={Int(month) + 1}>
        <Pile count={beans[Int(month)]}/>
        <span class="count" class.none={beans[Int(month)] == 0}>"{beans[Int(month)]}"</span>
      </div>
    }
    for stretch in hardest_stretches(beans) { <StretchBar stretch={stretch}/> }
  </div>
}

view Pile(count: Int) {
  <span class="pile">
    for bean in 0..count key bean { <i class="bean"></i> }
  </span>
}

// Stretches that begin three months apart can't overlap, so three lanes have room for any ties. One
// that wraps is drawn in two parts, and the longer has the label.
view StretchBar(stretch: Stretch) {
  live first = Int(stretch.first)
  live this_year = min(3, 12 - @first)
  live lane = 2 + @first % 3

  <div
    class="stretch"
    class.goes-on={@this_year < 3}
    style.grid-area="{@lane} / {@first + 1} / auto / span {@this_year}"
  >
    if @this_year >= 2 { {stretch.text()} }
  </div>
  if @this_year < 3 {
    <div class="stretch goes-back" style.grid-area="{@lane} / 1 / auto / span {3 - @this_year}">
      if @this_year < 2 { {stretch.text()} }
    </div>
  }
}

fn spoken(beans: Beans) -> Text {
  "Beans: {Month.all.map(month => "{month.title} {beans[Int(month)]}").join(", ")}"
}
