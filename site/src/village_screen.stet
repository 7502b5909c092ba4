// One village: what its groups have said, and how well its plan serves them.
import icons { Icon }
import ../../share/coverage
import ../../share/findings { Findings }
import ../../src/account
import ../../src/plans { Evidence, VillageYear }
import ../../src/villages { Listing, ShownSchedule, VillageDetails }
import ./best_section { BestMonths }
import ./calendar { Calendar }
import ./closed_months { ClosedMonthsDialog }
import ./give_plan { GivePlan }
import ./layout { BackLink, Shell }
import ./review { SetAsideList }
import ./start_month { StartMonth }
import ./verdict { Verdict }
import ./village_dialogs { EditVillageDialog }

view VillageScreen(id: Text) at "/villages/{id}" in Shell {
  live village = await Server.villages.one(id)
  live me = await Server.account.me()
  var is_editing = false
  var is_closing = false

  <title>{@village.place.name}</title>
  <BackLink href="/">"Villages"</BackLink>
  <header>
    <hgroup><h1>{@village.place.name}</h1><p>{@village.place.district}</p></hgroup>
    if @me.is_officer {
      <button
        class="ghost icon"
        aria-label="Edit village"
        title="Edit village"
        on.click={@is_editing = true}
      >
        <Icon name={icons.pencil}/>
      </button>
      <button on.click={@is_closing = true}><Icon name={icons.ban}/>"Closed months"</button>
      <a class="button" href="/villages/{id}/plan">
        <Icon name={icons.calendar_range}/>"Plan help"
      </a>
      <GivePlan village={@village}/>
    }
    <a class="button primary" href="/villages/{id}/record">
      <Icon name={icons.plus}/>
      "Record a group"
    </a>
  </header>
  if @village.schedule is some(schedule) {
    <Planned village={@village} schedule={schedule} may_move={@me.is_officer}/>
  } else {
    <p class="alert">
      "No help is planned yet. Coverage is shown once an officer enters the months."
    </p>
    <Calendar forms={@village.forms} plan={none} closed={@village.closed}/>
  }
  if not @village.groups.is_empty() {
    <BestMonths evidence={evidence_in(@village)} may_use={@me.is_officer}/>
  }
  <SetAsideList forms={@village.set_aside}/>
  if @is_closing {
    <ClosedMonthsDialog year={year_in(@village)} on.close={@is_closing = false}/>
  }
  if @is_editing {
    <EditVillageDialog
      listing={Listing { year: year_in(@village), place: @village.place }}
      has_forms={not @village.forms.is_empty() or not @village.set_aside.is_empty()}
      on.close={@is_editing = false}
    />
  }
}

view Planned(village: VillageDetails, schedule: ShownSchedule, may_move: Bool) {
  live plan = schedule.plan
  live worst_first = village.forms.sorted_by(form => coverage.covered(form.answers.beans, @plan))

  if Findings.of(village.groups, @plan, village.closed) is some(found) {
    <Verdict findings={found} schedule={schedule}/>
  }
  <Calendar forms={@worst_first} plan={@plan} closed={village.closed}/>
  if not village.groups.is_empty() {
    <StartMonth plan={@plan} evidence={evidence_in(village)} may_move={may_move}/>
  }
}

fn year_in(village: VillageDetails) -> VillageYear {
  VillageYear { village_id: village.id, plan: village.schedule?.plan, closed: village.closed }
}

fn evidence_in(village: VillageDetails) -> Evidence {
  Evidence { year: year_in(village), groups: village.groups }
}
