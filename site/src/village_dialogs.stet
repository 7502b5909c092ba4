// Adding a village, and editing or removing one.
import calls
import editing { Draft }
import router
import widgets/dialog
import ../../src/rows { Place }
import ../../src/villages { Listing }
import ./layout { Field }

pub view NewVillageDialog(on.close) {
  var draft = Draft<Place>.blank()

  <dialog.Dialog aria-label="New village" on.close={on.close()}>
    <h2>"New village"</h2>
    <form
      edits={edit @draft}
      key={1}
      on.submit={
        id = await Server.villages.add(form)
        router.push("/villages/{id}")
      }
    >
      <PlaceFields place={edit @draft}/>
      <footer>
        <button type="button" on.click={on.close()}>"Cancel"</button>
        <button class="primary">"Add village"</button>
      </footer>
    </form>
  </dialog.Dialog>
}

pub view EditVillageDialog(listing: Listing, has_forms: Bool, on.close) {
  live id = listing.year.village_id
  var draft = Draft.of(listing.place)
  live decision = calls.deciding_on(listing)

  fn remove() {
    question = "Remove {listing.place.name} and its plan?"
    if not await dialog.confirm(question, accept: "Remove village", is_destructive: true) { return }
    await Server.villages.remove(@decision.seen)
    router.replace("/")
  }

  <dialog.Dialog aria-label="Edit village" on.close={on.close()}>
    <h2>"Edit village"</h2>
    <form
      edits={edit @draft}
      key={@id}
      on.submit={
        await Server.villages.update(@id, form)
        await on.close()
      }
    >
      <PlaceFields place={edit @draft}/>
      <footer>
        if not has_forms {
          <button type="button" class="ghost danger" on.click={await remove()}>"Remove"</button>
        }
        <button type="button" on.click={on.close()}>"Cancel"</button>
        <button class="primary">"Save"</button>
      </footer>
    </form>
  </dialog.Dialog>
}

view PlaceFields(edit place: Draft<Place>) {
  <Field label="Village name" value={edit @place.name} required autofocus autocomplete="off"/>
  <Field label="District (optional)" value={edit @place.district}/>
}
