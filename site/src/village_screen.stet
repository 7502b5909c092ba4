// One village, and what its groups have said.
import icons { Icon }
import ../../src/account
import ../../src/villages
import ./calendar { Calendar }
import ./layout { BackLink, Shell }

view VillageScreen(id: Text) at "/villages/{id}" in Shell {
  live village = await Server.villages.one(id)
  live me = await Server.account.me()

  <title>{@village.place.name}</title>
  <BackLink href="/">"Villages"</BackLink>
  <header>
    <hgroup><h1>{@village.place.name}</h1><p>{@village.place.district}</p></hgroup>
    if @me.is_officer {
      <a class="button" href="/villages/{id}/plan">
        <Icon name={icons.calendar_range}/>"Plan help"
      </a>
    }
    <a class="button primary" href="/villages/{id}/record">
      <Icon name={icons.plus}/>"Record a group"
    </a>
  </header>
  if @village.forms.is_empty() {
    <p class="empty">"No group has been recorded here yet."</p>
  } else {
    <Calendar forms={@village.forms} plan={@village.schedule?.plan}/>
  }
}
