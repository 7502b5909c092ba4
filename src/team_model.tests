// People are invited, renamed, promoted, demoted and disabled in any order, and the server has to
// agree with a plain model of the rules in NOTES.md.
import calls { Edit, Seen }
import server/scenarios { Reply, checkpoint, kill, start }
import ./account
import ./helpers { accepts, invite, mailed_code, set_disabled, set_role, signed_in }
import ./main { play }
import ./people { Person }
import ./roles { Role }
import ./rows { UserName }

with scenarios

// There are few addresses, so that steps often meet. The settings add the first.
type Address = admin | ada | bea | cy | dan

// There are few names too, and some are spellings of one.
table Name | text: Str     | same_as: Str {
  admin    | "Admin"       | "admin"
  ada      | "Ada"         | "ada"
  shouted  | " ADA"        | "ada"
  bea      | "Bea"         | "bea"
  pasted   | "\u{200e}Bea" | "bea"
  cy       | "Cy"          | "cy"
  dan      | "N'Dan"       | "n'dan"
  curly    | "n’dan"       | "n'dan"
  spare    | "Ada B."      | "ada b."
}

type Deed =
  | invite(Address, Name, Role)
  | rename(Name)
  | accept(Address)
  | withdraw(Address)
  | set_role(Address, Role)
  | set_disabled(Address, Bool)
  | restart

data Step { by: Address, deed: Deed }

// `sender` is none once they've accepted, and `link` is the code that should still work.
data Account {
  id: Text,
  name: Name,
  role: Role,
  is_disabled: Bool = false,
  sender: Address? = none,
  link: Text? = none,
}

data Team { accounts: Map<Address, Account>, mailed: List<Text> = [] }

fn Account.is_active(self) -> Bool { @sender is none and not @is_disabled }

fn Team.an_admin(self) -> Address {
  Address.all.first_where(it => @accounts.get(it) is some(a) and a.is_active() and a.role is :admin)
    else panic("an admin is always left")
}

// Everyone acts on a list that's up to date. decisions.tests has those that are behind.
fn Team.listed(self, address: Address) -> Person? {
  id = (try @accounts.get(address)).id
  signed_in(@an_admin().name).send(Server.people.list()).first_where(person => person.id == id)
}

fn Team.seen(self, address: Address) -> Seen<Person> {
  admin = @listed(@an_admin()) else panic("an admin is listed")
  Seen.of(@listed(address) else Person { ..admin, id: "nobody" })
}

fn Team.may_change(self, by: Address, other: Address) -> Bool {
  theirs = @accounts.get(other)?.role else return false
  mine = @accounts[by].role
  by != other and (mine is :admin or (mine is :officer and theirs is :field_worker))
}

fn Team.is_free_for(self, who: Address, name: Name) -> Bool {
  @accounts.all((address, it) => address == who or it.name.same_as != name.same_as)
}

fn Team.allows(self, step: Step) -> Bool {
  mine = @accounts[step.by].role
  match step.deed {
    :invite(to, name, role) => (mine is :admin or (mine is :officer and role is :field_worker))
      and @is_free_for(to, name)
      and (not @accounts.has(to)
        or (@accounts[to].sender is not none
          and not @accounts[to].is_disabled
          and @may_change(step.by, to)))
    :rename(name) => @is_free_for(step.by, name)
    :accept(who) => @accounts.get(who)?.link is not none
    :withdraw(who) => @may_change(step.by, who) and @accounts[who].sender is not none
    :set_role(who, _) => mine is :admin and @may_change(step.by, who)
    :set_disabled(who, _) => @may_change(step.by, who)
    :restart => true
  }
}

// Takes a step that's allowed. The server chooses a new account's id and link.
fn Team.apply(edit self, step: Step) {
  match step.deed {
    :invite(to, name, role) => @accounts[to] = Account { id: "", name, role, sender: step.by }
    :rename(name) => @accounts[step.by].name = name
    :accept(who) => @accounts[who] = Account { ..@accounts[who], sender: none, link: none }
    :withdraw(who) => @accounts.retain((address, _) => address != who)
    :set_role(who, role) => {
      if Int(role) < Int(@accounts[who].role) { @accounts.retain((_, it) => it.sender != who) }
      @accounts[who].role = role
    }
    :set_disabled(who, is_disabled) => {
      if is_disabled {
        @accounts.retain((_, it) => it.sender != who)
        @accounts[who].link = none
      }

      @accounts[who].is_disabled = is_disabled
    }
    :restart => {}
  }
}

fn email(address: Address) -> Text { "{address.name}@example.com" }

fn is_accepted(reply: Reply) -> Bool {
  expect reply.status() < 500
  reply.status() < 300
}

// Returns whether the server accepted the step.
fn Team.send(self, step: Step) -> Bool {
  client = signed_in(step.by.name)
  match step.deed {
    :rename(name) => {
      change = Edit.of(UserName(@accounts[step.by].name.text), UserName(name.text))
      is_accepted(client.post_call(Server.account.rename(change)))
    }
    :invite(to, name, role) => is_accepted(
      client.post_call(Server.people.invite(name.text, email(to), role, seen: @listed(to)))
    )
    :accept(who) => @accounts.get(who)?.link is some(code) and accepts(code)
    :withdraw(who) => is_accepted(client.post_call(Server.people.withdraw(@seen(who))))
    :set_role(who, role) => is_accepted(client.post_call(Server.people.set_role(@seen(who), role)))
    :set_disabled(who, is_disabled) =>
      is_accepted(client.post_call(Server.people.set_disabled(@seen(who), is_disabled)))
    :restart => {
      kill()
      start([])
      true
    }
  }
}

// Takes a step on the server and in the model, and compares them. An admin stands in for someone
// who can't sign in.
fn Team.take_step(edit self, wanted: Step) {
  by = if @accounts.get(wanted.by)?.is_active() == true { wanted.by } else { @an_admin() }
  (step, since) = (Step { ..wanted, by }, checkpoint())
  is_allowed = @allows(step)
  expect @send(step) == is_allowed
  if is_allowed { @apply(step) }

  listed = signed_in(@an_admin().name).send(Server.people.list())
  expect listed.size == @accounts.size
  for address, it in @accounts {
    shown = listed.first_where(person => person.email == email(address))
    expect (shown?.name, shown?.role, shown?.is_invited, shown?.is_disabled)
      == (it.name.text, it.role, it.sender is not none, it.is_disabled)
  }

  if is_allowed and step.deed is :invite(to, _, _) {
    code = mailed_code(to.name, since)
    @accounts[to].id = listed.first_where(it => it.email == email(to))?.id else panic("it's listed")
    @accounts[to].link = code
    @mailed.push(code)
  }
}

// Ada is an admin and Bea an officer, and each has an invitation open.
const opening: List<Step> = [
  Step { by: :admin, deed: :invite(:ada, :ada, :admin) },
  Step { by: :admin, deed: :accept(:ada) },
  Step { by: :admin, deed: :invite(:bea, :bea, :officer) },
  Step { by: :admin, deed: :accept(:bea) },
  Step { by: :ada, deed: :invite(:cy, :cy, :admin) },
  Step { by: :bea, deed: :invite(:dan, :dan, :field_worker) },
]

fn play_steps(steps: [Step]) {
  play(() => {
    first = Account {
      id: signed_in("admin").send(Server.people.list())[0].id,
      name: :admin,
      role: :admin,
    }

    var team = Team { accounts: Map.of([first], it => (Address.admin, copy it)) }
    for step in opening + steps { team.take_step(step) }

    // Of all the links that were ever mailed, just those of the open invitations work.
    for code in team.mailed {
      expect accepts(code) == team.accounts.any((_, it) => it.link == code)
    }
  })
}

type Steps = List<Step> where it.size <= 16

test "whatever the staff do, People and the mailed links agree with the model" (steps: Steps) {
  set_time_limit(5m)

  // Whose an invitation is only shows when someone leaves.
  leaver = each(Address.ada, Address.bea)
  play_steps(steps + [Step { by: :admin, deed: :set_disabled(leaver, true) }])
}

// Generated steps seldom follow one invitation this far.
test "whatever has become of an invitation, it ends just when its last sender is disabled or demoted" {
  set_time_limit(5m)
  (sender, guest) = each((Address.ada, Address.cy), (Address.bea, Address.dan))
  meanwhile = each(
    Deed.restart,
    :accept(guest),
    :invite(guest, :spare, :field_worker),
    :set_role(guest, :officer),
    :set_disabled(guest, true),
    :set_role(sender, :admin),
  )

  change = each(
    Deed.set_disabled(sender, true),
    :set_disabled(sender, false),
    :set_role(sender, :officer),
    :set_role(sender, :field_worker),
  )

  restoring: List<Deed> = [:set_disabled(sender, false), :set_role(sender, :admin)]
  play_steps(([meanwhile, change] + restoring).map(deed => Step { by: :admin, deed }))
}

test "a name is refused just while someone else has it, whether they're active, invited or disabled" {
  set_time_limit(5m)
  name = each(Name.all)
  first = each(Deed.restart, :set_disabled(:bea, true), :set_disabled(:dan, true), :withdraw(:dan))
  naming = each(Deed.rename(name), :invite(:cy, name, :officer))
  play_steps([Step { by: :admin, deed: first }, Step { by: :ada, deed: naming }])
}
