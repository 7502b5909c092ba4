// Twelve bowls and a handful of beans, for entering what a group laid out. Tap a bowl to drop a
// bean in it, or type the counts.
import editing { Draft }
import icons { Icon }
import ../../share/beans { Beans, Count, bean_count }
import ../../share/months { Month }
import ../../share/words { hardest_text }

pub view BeanBoard(edit beans: Draft<Beans>) {
  live left = bean_count - @beans.sum(count => as_typed(count) else 0)
  live unclear = @beans.find_where(count => as_typed(count) is none).map(at => Month.all[at])

  <div class="stack">
    // A refusal of the total is put after the hand, and so stays in view with it.
    <div class="in-view">
      <div
        class="hand"
        class.done={@left == 0 and @unclear is none}
        class.over={@left < 0}
        tabindex="-1"
        form-part={edit @beans}
      >
        <p role="status">
          <strong>{progress(@left, @unclear)}</strong>
          if @beans.value() is some(placed) { <span>"Hardest: {hardest_text(placed)}"</span> }
        </p>
        <span class="handful">
          for bean in 0..max(@left, 0) key bean { <i class="bean"></i> }
        </span>
      </div>
    </div>
    <div class="bowls">
      for at, month in Month.all key month {
        if at < @beans.size {
          // allow(old-index): The months never move.
          <Bowl month={month} count={edit @beans[at]} left={@left}/>
        }
      }
    </div>
  </div>
}

// Call this before a form is sent, since a blank field may still have the focus, or have been
// restored without it.
pub fn fill_blanks(edit beans: Draft<Beans>) {
  for edit count in beans { fill_blank(edit count) }
}

fn fill_blank(edit count: Draft<Count>) {
  if count.text().is_blank() { count.set(0) }
}

// Returns the count that the form would save, or none if what's typed makes no sense. One that's
// too high for a month still shows as too many beans.
fn as_typed(count: Draft<Count>) -> Int? {
  if count.value() is some(placed) { return placed }
  if count.text().is_blank() { return 0 }
  number = try u16.of(try count.text().trim().to_int())
  if number > bean_count { Int(number) } else { none }
}

fn progress(left: Int, unclear: Month?) -> Text {
  if unclear is some(month) { return "Check the count for {month.title}" }
  if left > 0 { return "{left.with_noun("bean", "beans")} left to place" }
  if left < 0 { "{(-left).with_noun("bean", "beans")} too many" } else { "All twenty beans placed" }
}

// The buttons are left out of the Tab order, so that a typist goes straight from month to month.
view Bowl(month: Month, edit count: Draft<Count>, left: Int) {
  live placed = @count.value() else 0

  fn change_by(step: Int) {
    if Count.of(Int(@count.value() else 0) + step) is some(next) { @count.set(next) }
  }

  <div class="month">
    <label for="beans-{month.name}">{month.title}</label>
    <button
      type="button"
      class="plain bowl"
      tabindex="-1"
      aria-label="Add a bean to {month.title}"
      disabled={left <= 0}
      on.click={change_by(1)}
    >
      for bean in 0..@placed key bean { <i class="bean"></i> }
      if @placed == 0 and left > 0 { <Icon name={icons.plus}/> }
    </button>
    <div class="counter">
      <button
        type="button"
        class="icon"
        tabindex="-1"
        aria-label="Take a bean from {month.title}"
        disabled={@placed == 0}
        on.click={change_by(-1)}
      >
        <Icon name={icons.minus}/>
      </button>
      <input
        id="beans-{month.name}"
        inputmode="numeric"
        autocomplete="off"
        value={edit @count}
        on.blur={fill_blank(edit @count)}
      />
    </div>
  </div>
}
