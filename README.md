# Twenty Beans, Twelve Months

This web app shows an aid agency whose hardest season its schedule misses. Field workers ask village groups, such as herders or women traders, to spread twenty beans over the year, with the most on the hardest months. The app finds each group's hardest three months and the share of its beans that the planned help covers. It then suggests the start month that best serves the worst-covered group.

- **Field workers** record each group, by tapping beans into twelve bowls or typing the counts. There's a paper sheet to print for places with no signal.
- **Monitoring officers** enter each village's months of help, and close those when deliveries can't get through. They can follow the suggested start, use the best months if those may be chosen freely, or give one village's plan to all those in its district that have none. They can set a doubtful form aside, but never change it.
- **Admins** can do all that, and give roles. Any admin can demote or disable another.

Everyone on the team can browse the findings and download them as a spreadsheet. NOTES.md has the rules, and AGENTS.md says how to work on the code.

## From an empty server to a finding

Run this in the project's folder. It needs Stet, and Node 22.15 or later.

    ADMIN_EMAIL=you@example.com ADMIN_PASSWORD=a-long-password stet run --watch

1. Open http://127.0.0.1:8081, and sign in with that address and password. You're an admin, so you can take every step yourself.
2. Press "Add a village", type Sabon Gari as its name, and press "Add village".
3. For each row below, press "Record a group", type in the row, and press "Save form". The date can stay as it is.

   | Group | People present | Jan | Feb | Mar | Apr | May | Jun | Jul | Aug | Sep | Oct | Nov | Dec |
   |-|-|-|-|-|-|-|-|-|-|-|-|-|-|
   | Farmers | 30 | 0 | 0 | 0 | 1 | 2 | 4 | 6 | 5 | 2 | 0 | 0 | 0 |
   | Herders | 4 | 0 | 1 | 4 | 6 | 5 | 2 | 0 | 0 | 0 | 0 | 1 | 1 |
   | Women traders | 9 | 5 | 2 | 0 | 0 | 1 | 1 | 2 | 1 | 0 | 0 | 3 | 5 |

4. Press "Plan help", tick Jun, Jul and Aug, and press "Save plan".

The village's screen now says **"The plan misses a hardest stretch for Herders and Women traders."** Its calendar shows why.

| Group | Hardest | Beans covered | Hardest stretch |
|-|-|-|-|
| Herders | Mar–May | 10% | Missed |
| Women traders | Nov–Jan | 20% | Missed |
| Farmers | Jun–Aug | 75% | Reached |

Under "When should help start?", it says **"Start in May. The worst coverage would rise from 10% to 20%."** Press "Move the start to May" to plan help in May–Jul. The Women traders are then the only group that's missed.

To bring in the team, invite them from People. `stet run` prints each invitation in place of mailing it. The server starts with no settings too, but nobody can sign in until it has an admin.

## What's proved, and what's only tested

`stet prove` proves the claims, and `stet test` runs the tests. With `--scripts`, the tests also need Python 3.9 or later. The proofs cover the arithmetic and the server. They trust Stet's store, sign-in and pages, and say nothing about a call that panics.

**These are proved of the findings,** for any beans and any plan:

- Each of a village's forms counts as one group, however many people came, unless it's set aside. The village's screen and the list of villages go by the same groups, plan and closed months.
- Each group's hardest stretches are right, with every tie. So are its coverage, the average, and which groups are missed, partly reached or worst covered.
- A plan has help in just the chosen months, and moving it keeps its length and its gaps.
- The suggested start avoids closed months, and no other such start gives the worst-covered group more. If starts tie, the next-worst group decides, and so on, and then the smallest move wins, earlier before later. A group may still lose by it, and the app finds just those that it would newly miss or take to 0%.
- No other choice of as many open months gives the worst-covered group more than the best months do.

**These are proved of every change,** including any that's added later:

- Only its author adds, changes or deletes a form or its notes, and its notes are deleted with it. No form changes village, or is deleted while it's set aside.
- No meeting is given a date before 2000 or after today in the world's earliest time zone, or more than 10,000 people. A form that was saved before there were such limits may be outside them.
- Only an officer or an admin changes a plan or its closed months, edits or removes a village, or decides whether a form counts.
- No plan has help in a closed month, and no form is without its village.

**These are proved of today's calls,** and a new call needs a proof of its own:

- A change to one form, plan or village is refused if what it rests on isn't as the person saw it. One that's accepted saves the answers, months or place that were sent, and touches no other. Correcting a form never makes it count again.
- The best months are saved as ticking them would be. Closing months takes just those out of the plan, and leaves a plan that has none of them as it was, with its start and its author.
- Giving a plan saves it, as if that officer had ticked it, in just those of the district's villages that have no plan and have closed none of its months.
- A decision about a person is refused unless their role, their status and the number of decisions about them are as they were seen. Disabling or demoting someone removes the records of their open invitations, and nobody else's.
- A field worker learns nothing of someone else's notes from the calls that src/privacy.stet lists. That doesn't cover how long a reply takes, or a change that copies notes elsewhere.

**These are checked on every call, and not proved:**

- A form totals exactly twenty beans, and no new name or reason is blank.
- A village has one counted form under each group's name, and no two villages share a name and a district.
- Nobody is given a name that someone else has, apart from an admin whom the settings add. A field worker changes only their own name.

**The rest is only tested,** and that includes these:

- The screens and the spreadsheet are right, and the page tells the server truly what the person saw.
- A valid change is accepted, notes are saved and compared as they were typed, and each refusal has the right words.
- The right spellings count as the same name, or as blank. Look-alikes that NOTES.md doesn't list stay different, such as a Cyrillic о and a Latin o.
- Ties between the best months are broken as NOTES.md says.
- Signing in works, a visitor sees nothing, and only the right people invite others or give roles. Every decision about a person is counted, inviting someone again undoes none, and a withdrawn invitation's link stops working.
- A deleted form's notes leave the server's disk and its author's devices.

The tests compare the server with plain models, in one of which up to three people act at once, and search for requests that break a rule. They also cover lost replies, a restart, data from before meetings had limits, 1,000 villages on the built server, and the example above. That older villages, invitations and shared names carry over was only tried by hand, and so was the refusal to start on names that clash.

## Limits

The app needs a connection to open or save a form. A half-filled one is kept on the device, with its notes, until it's saved or canceled. It stays there through a sign-out, though the app shows it only to the same account.

**A half-filled form can't be saved once its village has been removed.** The worker is shown what she typed, but once she leaves that screen, nothing in the app leads back to it.

Deleting a form erases its unsaved correction from that device, with any copy of its notes. **On the author's other devices, it stays until she next opens the app there,** online and signed in. That's also so on the device that deleted it, if the tab is closed before the server answers. Another tab that's showing the form loses it once it's in view and online. The browser's history may still have the group's name, as a page's title.

**"Keep mine" is offered without showing what it would replace.** If a plan or a form's beans are changed while someone is editing them, the save is refused with "Keep mine" and "Use theirs", but the other months or beans aren't shown. Look at them in another tab before you choose.

**Searching for a month misleads,** since the search only matches text. In Groups, "Jul" leaves out a group whose hardest stretch is Jun–Aug, and "Jan" finds every group that met in January. The spreadsheet has the same rows as the search. In Villages, "Jun" and "No plan" find nothing, though both are shown under Planned help.

Groups loads every form at once, which is about 1 MB before compression for 3,000 of them. Nothing limits how many a member can add. The best months are found by trying every choice, on the server for the list and in the browser for a village. On a desktop, the list of 1,000 five-group villages and a village of 50 groups each open in under half a second, and a village of 500 groups in about three. The server gives a plan to 300 villages in about 0.02 s, and to 30,000 in about one.

The lists use Stet's data table, and the page uses its dialogs, menus, toasts and icons. The bean calendar is drawn by hand, since its stretches span several months' columns and a data table's cells can't. So are the bar charts, for which Stet has no part. The question before a plan is given is a plain list in Stet's dialog, since it has only names. The twelve bowls are ordinary fields and not the table's grid, so that they can be tapped on a phone. There's no combobox, since a village is picked from the searchable table, and no tabs or tooltips, since each screen has its own address and every figure is written out.

## Putting it online
Stet's pages are experimental.

For a hosting service, run `stet release --verify --target x86_64-linux-gnu` and then `stet deploy docker`, which adds a Dockerfile and out/backup. Ship everything in out/, and give it these settings. `stet doc DEPLOY BACKUPS` has the rest.
- HOST=0.0.0.0 serves other machines, and PORT is 8080 by default. HOSTS lists the names that people call it by, separated by commas, such as notes.example.com or a router's nas.lan or nas.fritz.box. The server refuses any other, apart from an address or a local name such as localhost.
- STET_BEHIND_PROXY=https says that a proxy in front of it handles TLS. With no proxy, as on a local network, set it to `none`. Passwords and cookies then travel unencrypted.
- DATA is the folder that it saves in, which has to be on a disk that lasts. After the first start, set DATA_THERE=1, so that it won't start empty if that disk is missing. Back it up with `out/backup --from FOLDER --to NEW_FOLDER`, and never with cp.
- ADMIN_EMAIL and ADMIN_PASSWORD add an admin. Use an address that's yours, since its mail can reset the password. If no admin can sign in, a new address adds another.
- Invitations and forgotten passwords go by mail, so nobody but the first admin can get in without these. SMTP is the mail relay's HOST:PORT, and SMTP_LOGIN is user:password@HOST if it needs a login. MAIL_FROM is the sender's address, and SITE_URL is where a mail's links lead.

### Upgrading

**Take a backup before each upgrade.** The data records closed months, who sent each invitation, and how many decisions have been made on each form and person. A build from before any of those was added may refuse data that has it, so going back may need the backup (`stet doc STORE-MIGRATIONS.back`). A tab that's open during an upgrade may be asked to reload before it can save.

Invitations from before senders were recorded have none. If your data is that old, look through People, and withdraw any that you don't trust.

Some older builds told apart names that NOTES.md calls the same, such as those that differ in a no-break space, a curly apostrophe, low quotes, the Braille blank or an invisible mark. If two villages, or two counted groups in one village, differ only in that way, the server won't start, and logs their ids without changing anything. Rename one or set it aside in the build that you're upgrading from, and deploy again.
