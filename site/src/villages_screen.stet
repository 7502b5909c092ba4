// The first screen, which lists the villages.
import icons { Icon }
import ../../src/villages
import ./layout { Shell }
import ./village_dialogs { NewVillageDialog }

view VillagesScreen() at "/" in Shell {
  live all = await Server.villages.list()
  var is_adding = false

  <title>"Villages"</title>
  <header>
    <h1>"Villages"</h1>
    <button class="primary" on.click={@is_adding = true}>
      <Icon name={icons.plus}/>
      "Add a village"
    </button>
  </header>
  <ul class="list">
    for village in @all {
      <li><a href="/villages/{village.id}">{village.place.name}</a></li>
    }
  </ul>
  if @is_adding { <NewVillageDialog on.close={@is_adding = false}/> }
}
