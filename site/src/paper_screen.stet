// A sheet to print, for a meeting where there's no signal or no screen. Real beans go in its
// circles.
import icons { Icon }
import ../../share/months { Month }
import ./layout { Shell }
import ../../share/words

view PaperScreen() at "/paper" in Shell {
  <title>"Paper sheet"</title>
  <header class="screen-only">
    <hgroup>
      <h1>"Paper sheet"</h1>
      <p>"Print it, and take twenty beans. Enter the counts when you're back in signal."</p>
    </hgroup>
    <button class="primary" on.click={Window.print()}><Icon name={icons.printer}/>"Print"</button>
  </header>
  <div class="sheet light">
    <h2>"Twenty Beans, Twelve Months"</h2>
    <div class="blanks">
      for label in ["Village", "Group", "Date", "People present"] key label { <p>{label}</p> }
    </div>
    <p class="question">"“{words.question}”"</p>
    <ol class="circles">
      for month in Month.all key month { <li>{month.title}</li> }
    </ol>
    <p>
      "Write each count in its circle, and check that they add up to twenty before the group leaves."
    </p>
    <div class="blanks"><p class="long">"Why are those months hard?"</p></div>
  </div>
}
