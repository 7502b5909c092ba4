// The button that gives a village's plan to its district, and the question that it asks.
import calls
import icons { Icon }
import locale
import widgets/dialog
import widgets/toasts
import ../../share/same_names { as_read }
import ../../share/stale { is_stale }
import ../../share/words
import ../../src/giving { Offer }
import ../../src/villages { VillageDetails }

pub view GivePlan(village: VillageDetails) {
  // This doesn't follow anyone's changes, so the officer agrees to just what they were asked.
  var asked: Offer? = none

  fn ask() {
    var offer = await Server.giving.offer(village.id)
    if offer.receiver_names.is_empty() and offer.left_out.is_empty() {
      toasts.show("No other village in {offer.district} is without a plan.")
      return
    }

    locale.sort_by(edit offer.receiver_names, name => as_read(name))
    locale.sort_by(edit offer.left_out, other => as_read(other.name))
    @asked = offer
  }

  if village.schedule is not none and village.has_district {
    <button on.click={await ask()}>
      <Icon name={icons.share_2}/>"Give this plan to the district"
    </button>
  }
  if @asked is some(offer) { <Question offer={offer} on.close={@asked = none}/> }
}

view Question(offer: Offer, on.close) {
  live decision = calls.deciding_on(offer.gift)
  live count = offer.receiver_names.size

  fn give() {
    given = await Server.giving.give(@decision.seen) catch refusal {
      if not is_stale(refusal) { fail refusal }

      // The question is out of date, so agreeing to it again wouldn't work.
      toasts.show(refusal.message, kind: :error, duration: 10s)
      await on.close()
      return
    }

    villages = given.with_noun("more village", "more villages")
    toasts.show("Help is planned in {villages}.", kind: :success)
    await on.close()
  }

  <dialog.AlertDialog aria-label="Give this plan to the district" on.close={on.close()}>
    if @count == 0 {
      <h2>"No village can be given this plan"</h2>
    } else {
      <h2>"Give this plan to {@count.with_noun("village", "villages")}?"</h2>
    }
    <p>"Months of help: " <strong>{offer.gift.plan.text()}</strong></p>
    if @count > 0 and not offer.left_out.is_empty() {
      // Their names may be a long way down.
      <p>
        "Closed months leave out {offer.left_out.size.with_noun("other", "others")}, named at the end."
      </p>
    }
    <form on.submit={await give()}>
      <Names offer={offer}/>
      <footer>
        <button type="button" on.click={on.close()}>
          if @count == 0 { "Close" } else { "Cancel" }
        </button>
        if @count > 0 { <button class="primary">"Give the plan"</button> }
      </footer>
    </form>
  </dialog.AlertDialog>
}

view Names(offer: Offer) {
  <div class="names" role="region" aria-label="Villages" tabindex="0">
    if not offer.receiver_names.is_empty() {
      <ul class="receivers">
        for at, name in offer.receiver_names key at { <li>{name}</li> }
      </ul>
    }
    if not offer.left_out.is_empty() {
      <h3>"Left without a plan"</h3>
      <ul>
        for other in offer.left_out {
          <li>"{other.name} is closed to deliveries in {words.month_list(other.closed)}."</li>
        }
      </ul>
    }
  </div>
}
