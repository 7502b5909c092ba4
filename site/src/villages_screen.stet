// The first screen, which lists the villages.
import icons { Icon }
import widgets/dialog
import ../../src/villages
import ./layout { Field, Shell }

view VillagesScreen() at "/" in Shell {
  live all = await Server.villages.list()
  var is_adding = false

  <title>"Villages"</title>
  <header>
    <h1>"Villages"</h1>
    <button class="primary" on.click={@is_adding = true}>
      <Icon name={icons.plus}/>
      "Add a village"
    </button>
  </header>
  <ul class="list">
    for village in @all {
      <li><a href="/villages/{village.id}">{village.place.name}</a></li>
    }
  </ul>
  if @is_adding { <NewVillageDialog on.close={@is_adding = false}/> }
}

view NewVillageDialog(on.close) {
  <dialog.Dialog aria-label="New village" on.close={on.close()}>
    <h2>"New village"</h2>
    <form
      on.submit={
        _ = await Server.villages.add(form)
        await on.close()
      }
    >
      <Field label="Village name" name="name" required autofocus autocomplete="off"/>
      <Field label="District (optional)" name="district"/>
      <footer>
        <button type="button" on.click={on.close()}>"Cancel"</button>
        <button class="primary">"Add village"</button>
      </footer>
    </form>
  </dialog.Dialog>
}
