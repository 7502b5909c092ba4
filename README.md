# Twenty Beans, Twelve Months

Village groups spread twenty beans over the year, with the most on the hardest months. This app records what they said, and shows whose hardest season the aid schedule misses.

- **Field workers** record each group, by tapping beans into twelve bowls or typing the counts. There's a paper sheet to print for places with no signal.
- **Monitoring officers** enter each village's months of help, and close those when deliveries can't get through. They can give one village's plan to all those in its district that have none. They see every group's hardest stretch and coverage, the start month that best serves the worst-covered group, the best months if they were chosen freely, and who would gain or lose by either. They can set a doubtful form aside, but never change it.
- **Admins** can do all that, and give roles. Any admin can demote or disable another, which withdraws that person's open invitations.

Everyone on the team can browse the findings and download them as a spreadsheet. NOTES.md has the rules in full.

## Starting it

    ADMIN_EMAIL=you@example.com ADMIN_PASSWORD=a-long-password stet run --watch

Sign in at http://127.0.0.1:8081, and invite the team from People. `stet run` prints each invitation in place of mailing it. The server starts with no settings too, but nobody can sign in until it has an admin. `stet run --watch` and the tests need Node 22.15 or later, and `stet test --scripts` needs Python 3.9 or later.

    stet test       # checks the code and runs its tests
    stet prove      # proves its claims
    stet accept     # records the saved types, after they change

share/ has the arithmetic, which the server and the page both use: read beans, plan, coverage, suggestion and best_months.stet in that order. src/ is the server, with its rules in state.stet and access.stet, and the proof about field notes in privacy.stet. site/ is the page.

## What's proved, and what's only tested

Proved of the arithmetic, for any beans and any plan:

- A group's hardest stretches are exactly those that no other outweighs, with every tie and across the new year. There's always at least one.
- A plan has help in just the months that were chosen. It starts after its longest break, and moving it keeps its length and its gaps.
- A group's coverage is the beans in planned months, and it's called missed or reached exactly when NOTES.md says.
- The suggested start puts no help in a closed month, and no other such start gives the worst-covered group more. So following it puts nobody below today's worst coverage, though a better-covered group may fall that far, and any group's hardest stretch may then be missed.
- The groups that are found to lose by a move are just those that it would newly miss, or take from above 0% to 0%. That the advice names them, for the start that it suggests, is only tested.
- If open starts tie, the next-worst group decides, and so on. Then the smallest move wins, earlier before later.
- The best months are as many as were asked for, and none is closed. No other choice of as many open months gives the worst-covered group more, and they're found whenever there's a group and such a choice. The figure that's worked out for the chart and the list is their worst coverage. How their ties are broken is only tested, against a plain model.
- A village's findings name just the groups that are missed, partly reached or worst covered. The average counts each group once, and is rounded as NOTES.md says.

Proved of the groups that go into a village's findings:

- Each of that village's forms gives one group, however many people came, unless it's set aside.
- The list of villages has the findings and the best possible coverage of those groups, under that village's plan and closed months. A village's own screen is sent the same groups, plan and closed months, and every form that's set aside. What the page does with them is only tested, and so is leaving set-aside forms without figures in Groups, in the spreadsheet and on their own screens.

Proved of every change that the server can make, including any that's added later:

- Only its author adds, changes or deletes a form or its notes, and no notes are left in their table once the form is deleted.
- No form is given a date in the future, or moved to another village.
- Only an officer or an admin sets or moves a plan, closes or reopens a month, edits or removes a village, or sets a form aside or counts it again.
- No plan is left with help in a month that's closed in its village.
- A form isn't deleted while it's set aside. Its author can still correct it, and anyone can record that group afresh.
- A village that has forms isn't removed, and no form is added to a village that doesn't exist.

Proved of each of today's calls that edits, deletes or decides on a form, a plan or a village: it's refused if what it would replace isn't what the person saw, and otherwise it saves the answers, place, months or decision that they sent, and changes no other form or village. (Giving a plan changes several, and is described next.) A plan or a reason for setting aside is signed by the officer who gave it. Deleting a form, setting it aside or counting it again needs the same answers, notes and earlier decision. Moving a plan or using the best months needs the same plan, closed months, groups and beans, and the best months are saved as ticking them would be. Closing or reopening months needs the same plan and closed months. It takes just the closed months out of the plan, and leaves a plan that loses none as it was. Correcting a form never makes it count again. A new call needs its own claim. That a valid call is accepted is only tested, and so are the words of a refusal, the question before planned months are closed, and that notes are saved and compared as they were typed.

Proved of giving a plan to a district: only an officer or an admin can, and never from a blank district. It never changes a village that has a plan or lies in another district, or any form. Every other village in the district gets the months as if that officer had ticked them, unless it has closed one, and is then left as it was. It's refused unless the plan, the district and those villages are the ones that were asked about, and the page is sent those villages' names. Which spellings are the same district, or a blank one, is only tested. So are the order of the names, the naming of villages that are left out, the number in the message, and that a valid giving is accepted.

Proved of invitations: each that's sent is recorded as its sender's. Disabling or demoting someone removes just the records that are theirs, and the function that does so withdraws each of those invitations and no other. That a withdrawn link is refused is only tested, and so is that the record stays until the invitation is accepted or withdrawn.

Proved of the function that names people: it refuses a name just when someone else has it and the person doesn't already.

Proved of field notes: what someone else's say makes no difference to any reply or refusal that a field worker gets from the queries, or from correcting, deleting or deciding on a form. src/privacy.stet lists those calls, and a new one has to be added there. Even then, only one function can open saved notes, and only for their author or a caller that it's told is an officer or an admin. The proof says nothing of timing, or of a future write that copies notes elsewhere.

The proofs trust Stet's store and its sign-in, and say nothing about a call that panics.

Checked on every call: a form totals exactly twenty beans, a village has one counted form under each group's name, no two villages share a name and a district, no new name or reason is wholly invisible, nobody is given a name that someone else has (apart from an admin whom the settings add), and a field worker changes only their own name. Which spellings are the same name is only tested, and two different names for the same group can't be caught.

Only tested: signing in, that a visitor sees nothing, who may invite or give roles, that deleted notes leave the disk, and all that the screens and the spreadsheet show. src/model.tests compares the server with a plain model while up to three people act at once, and tries pairs of clashing steps. src/team_model.tests does the same for the team, one step at a time. That villages, invitations and shared names from earlier releases carry over was tried by hand, with both built programs. test/many_villages.py lists 1,000 villages on the built server, and gives a plan to 300 more. The tests also cover lost replies and a restart. A search for requests that break a rule gets every call to save, apart from joining, which is always refused, and choosing a password, which needs a mailed code.

## Limits

The app needs a connection to open or save a form. A half-filled one is kept on the device, with its notes, until it's saved or canceled. It stays there through a sign-out, though the app shows it only to the same account. Groups loads every form at once, which is about 1 MB before compression for 3,000 of them. Nothing limits how many a member can add. The best months are found by trying every choice, on the server for the list and in the browser for a village. On a desktop, the list of 1,000 five-group villages and a village of 50 groups each open in under half a second, and a village of 500 groups in about three. The server gives a plan to 300 villages in about 0.02 s, and to 30,000 in about one.

The lists use Stet's data table, and the page uses its dialogs, menus, toasts and icons. The bean calendar is drawn by hand, since its stretches span several months' columns and a data table's cells can't. So are the bar charts, for which Stet has no part. The question before a plan is given is a plain list in Stet's dialog, since it has only names. The twelve bowls are ordinary fields and not the table's grid, so that they can be tapped on a phone. There's no combobox, since a village is picked from the searchable table, and no tabs or tooltips, since each screen has its own address and every figure is written out.

## Putting it online
Stet's pages are experimental.

For a hosting service, run `stet release --verify --target x86_64-linux-gnu` and then `stet deploy docker`, which adds a Dockerfile and out/backup. Ship everything in out/, and give it these settings. `stet doc DEPLOY BACKUPS` has the rest.
- HOST=0.0.0.0 serves other machines, and PORT is 8080 by default. HOSTS lists the names that people call it by, separated by commas, such as notes.example.com or a router's nas.lan or nas.fritz.box. The server refuses any other, apart from an address or a local name such as localhost.
- STET_BEHIND_PROXY=https says that a proxy in front of it handles TLS. With no proxy, as on a local network, set it to `none`. Passwords and cookies then travel unencrypted.
- DATA is the folder that it saves in, which has to be on a disk that lasts. After the first start, set DATA_THERE=1, so that it won't start empty if that disk is missing. Back it up with `out/backup --from FOLDER --to NEW_FOLDER`, and never with cp.
- ADMIN_EMAIL and ADMIN_PASSWORD add an admin. Use an address that's yours, since its mail can reset the password. If no admin can sign in, a new address adds another.
- Invitations and forgotten passwords go by mail, so nobody but the first admin can get in without these. SMTP is the mail relay's HOST:PORT, and SMTP_LOGIN is user:password@HOST if it needs a login. MAIL_FROM is the sender's address, and SITE_URL is where a mail's links lead.

Earlier releases told apart some names that NOTES.md calls the same, such as those that differ in a no-break space, a curly apostrophe or an invisible mark. If two villages, or two counted groups in one village, differ only in that way, this release won't start, and logs their ids without changing anything. Rename one or set it aside in the earlier release, and deploy again.

This release records closed months, and who sent each invitation. Once it has, an earlier release may refuse the data, so take a backup first (`stet doc STORE-MIGRATIONS.back`). Invitations from before senders were recorded have none, so look through People, and withdraw any that you don't trust.
