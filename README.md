# Twenty Beans, Twelve Months

Village groups spread twenty beans over the year, with the most on the hardest months. This app records what they said, and shows whose hardest season the aid schedule misses.

- **Field workers** record each group, by tapping beans into twelve bowls or typing the counts. There's a paper sheet to print for places with no signal.
- **Monitoring officers** enter each village's months of help, and close those when deliveries can't get through. They can give one village's plan to all those in its district that have none. They see every group's hardest stretch and coverage, the start month that best serves the worst-covered group, the best months if they were chosen freely, and who would gain or lose by either. They can set a doubtful form aside, but never change it.
- **Admins** can do all that, and give roles. Any admin can demote or disable another, which withdraws that person's open invitations.

Everyone on the team can browse the findings and download them as a spreadsheet. NOTES.md has the rules in full.

## Starting it

    ADMIN_EMAIL=you@example.com ADMIN_PASSWORD=a-long-password stet run --watch

Sign in at http://127.0.0.1:8081, and invite the team from People. `stet run` prints each invitation in place of mailing it. The server starts with no settings too, but nobody can sign in until it has an admin. `stet run --watch` and the tests need Node 22.15 or later, and `stet test --scripts` needs Python 3.9 or later.

    stet test       # checks the code and runs its tests
    stet prove      # proves its claims
    stet accept     # records the saved types, after they change

share/ has the arithmetic, which the server and the page both use: read beans, plan, coverage, suggestion and best_months.stet in that order. src/ is the server, with its rules in rules.stet and access.stet, and the proof about field notes in privacy.stet. site/ is the page.

## What's proved, and what's only tested

These gaps apply to all that follows:

- **The screens and the spreadsheet are only tested.** The proofs cover the arithmetic and the server. They don't cover what a page draws, filters or asks, or that it tells the server truly what the person saw.
- **Which spellings count as the same name or district, or as blank, is only tested.** Look-alikes that NOTES.md doesn't list stay different, such as a Cyrillic о and a Latin o, and so do two different names for one group.
- **That a valid change is accepted is only tested,** and so are the words of a refusal.
- The proofs trust Stet's store, its sign-in and its pages, and say nothing about a call that panics.

Proved of the arithmetic, for any beans and any plan:

- A group's hardest stretches are exactly those that no other outweighs, with every tie and across the new year. There's always at least one.
- A plan has help in just the months that were chosen. It starts after its longest break, and moving it keeps its length and its gaps.
- A group's coverage is the beans in planned months, and it's called missed or reached exactly when NOTES.md says.
- The suggested start puts no help in a closed month, and no other such start gives the worst-covered group more. So following it puts nobody below today's worst coverage. A better-covered group may still fall that far, and any group's hardest stretch may be missed.
- If open starts tie, the next-worst group decides, and so on. Then the smallest move wins, earlier before later.
- The groups that are found to lose by a change are just those that it would newly miss, or take from above 0% to 0%. That the advice names them is only tested.
- The best months are as many as were asked for, and none is closed. No other such choice gives the worst-covered group more. They're found whenever there's a group and enough open months, and the figure for the chart and the list is their worst coverage. How their ties are broken is only tested.
- A village's findings name just the groups that are missed, partly reached or worst covered. The average counts each group once, and is rounded as NOTES.md says.

Proved of which groups count:

- Each of a village's forms counts as one group, however many people came, unless it's set aside.
- The list of villages is sent the findings and the best possible coverage of those groups, under that village's plan and closed months.
- A village's own screen is sent the same groups, plan and closed months, and every form that's set aside.

Proved of every change that the server can make, including any that's added later:

- Only its author adds, changes or deletes a form or its notes.
- Deleting a form deletes its notes. That they also leave the disk, and its author's devices, is only tested.
- No form is dated later than today in the world's earliest time zone, which may be your tomorrow.
- No form is given answers with a date before 2000, or with more than 10,000 people. Those that an earlier release saved may have either.
- No form is moved to another village, or added to one that doesn't exist.
- Only an officer or an admin sets or moves a plan, closes or reopens a month, edits or removes a village, or sets a form aside or counts it again.
- No plan has help in a month that's closed in its village.
- A form isn't deleted while it's set aside, though its author may still change its name, beans and notes.
- A village that has forms isn't removed.

Proved of today's ways to change one form, plan or village (a new way needs a proof of its own):

- A change is refused if what it would replace isn't what the person saw.
- A change that's accepted saves what they sent, and touches no other form or village. That notes are saved and compared as they were typed is only tested.
- A plan, or a reason for setting a form aside, is signed by the officer who gave it.
- Deleting a form, setting it aside or counting it again is refused if its answers or its notes have changed, or if it has been set aside or counted again since, even if that was then taken back.
- Correcting a form never makes it count again.
- Moving a plan or using the best months is refused if the plan, the closed months, the groups or their beans have changed. The best months are saved as ticking them would be.
- Closing or reopening months is refused if the plan or the closed months have changed. Closing takes just those months out of the plan, and leaves a plan that has none of them as it was.

Proved of giving a plan to a district:

- Only an officer or an admin can, and never from a blank district.
- It never changes a form, a village that has a plan, or a village in another district.
- Each village in the district that has no plan gets the months, as if that officer had ticked them. One that has closed any of those months is left as it was.
- The question is sent the names of just the villages that would get the months. Their order, the naming of those left out, and the number in the message afterwards are only tested.
- It's refused if the plan, the district or those villages have changed since the question.

Proved of the team:

- Each invitation is recorded as its sender's. Disabling or demoting someone removes the records of their open invitations, and nobody else's. That those links then stop working is only tested, and so is that a record lasts until then.
- Giving someone a role, disabling or enabling them, or withdrawing their invitation is refused unless their role, their status and the number of decisions about them are as they were seen. That every decision adds to that number is only tested, and so is that inviting someone again undoes none.
- A name is refused as taken just when someone else has it, and the person doesn't have it already.

Proved of field notes:

- A field worker learns nothing of what someone else's notes say, from anything that they can look up, or by trying to correct, delete, set aside or count a form. src/privacy.stet lists those calls, and a new one has to be added there.
- Only one function can open saved notes, and only for their author or for someone who it's told is an officer or an admin.
- Neither proof covers how long a reply takes, or a change that copies notes elsewhere.

Checked on every call, and not proved:

- A form totals exactly twenty beans.
- A village has one counted form under each group's name, and no two villages share a name and a district.
- No new name or reason is blank.
- Nobody is given a name that someone else has, apart from an admin whom the settings add. A field worker changes only their own name.

Also only tested: signing in, that a visitor sees nothing, and who may invite people or give roles.

src/model.tests compares the server with a plain model while up to three people act at once, and tries pairs of clashing steps. src/team_model.tests does the same for the team, one step at a time. The tests also cover lost replies and a restart, and test/many_villages.py lists 1,000 villages on the built server and gives a plan to 300 more. A search for requests that break a rule gets every call to save, apart from joining, which is always refused, and choosing a password, which needs a mailed code. src/earlier_forms.tests starts on data that the last release saved, with impossible meetings in it. That villages, invitations and shared names from earlier releases carry over was tried by hand, with both built programs, and so was the refusal to start on names that now clash.

## Limits

The app needs a connection to open or save a form. A half-filled one is kept on the device, with its notes, until it's saved or canceled. It stays there through a sign-out, though the app shows it only to the same account.

Deleting a form erases its unsaved correction from that device, with any copy of its notes. **On the author's other devices, it stays until she next opens the app there,** online and signed in. That's also so on the device that deleted it, if the tab is closed before the server answers. Another tab that's showing the form loses it once it's in view and online. The browser's history may still have the group's name, as a page's title.

Groups loads every form at once, which is about 1 MB before compression for 3,000 of them. Nothing limits how many a member can add. The best months are found by trying every choice, on the server for the list and in the browser for a village. On a desktop, the list of 1,000 five-group villages and a village of 50 groups each open in under half a second, and a village of 500 groups in about three. The server gives a plan to 300 villages in about 0.02 s, and to 30,000 in about one.

The lists use Stet's data table, and the page uses its dialogs, menus, toasts and icons. The bean calendar is drawn by hand, since its stretches span several months' columns and a data table's cells can't. So are the bar charts, for which Stet has no part. The question before a plan is given is a plain list in Stet's dialog, since it has only names. The twelve bowls are ordinary fields and not the table's grid, so that they can be tapped on a phone. There's no combobox, since a village is picked from the searchable table, and no tabs or tooltips, since each screen has its own address and every figure is written out.

## Putting it online
Stet's pages are experimental.

For a hosting service, run `stet release --verify --target x86_64-linux-gnu` and then `stet deploy docker`, which adds a Dockerfile and out/backup. Ship everything in out/, and give it these settings. `stet doc DEPLOY BACKUPS` has the rest.
- HOST=0.0.0.0 serves other machines, and PORT is 8080 by default. HOSTS lists the names that people call it by, separated by commas, such as notes.example.com or a router's nas.lan or nas.fritz.box. The server refuses any other, apart from an address or a local name such as localhost.
- STET_BEHIND_PROXY=https says that a proxy in front of it handles TLS. With no proxy, as on a local network, set it to `none`. Passwords and cookies then travel unencrypted.
- DATA is the folder that it saves in, which has to be on a disk that lasts. After the first start, set DATA_THERE=1, so that it won't start empty if that disk is missing. Back it up with `out/backup --from FOLDER --to NEW_FOLDER`, and never with cp.
- ADMIN_EMAIL and ADMIN_PASSWORD add an admin. Use an address that's yours, since its mail can reset the password. If no admin can sign in, a new address adds another.
- Invitations and forgotten passwords go by mail, so nobody but the first admin can get in without these. SMTP is the mail relay's HOST:PORT, and SMTP_LOGIN is user:password@HOST if it needs a login. MAIL_FROM is the sender's address, and SITE_URL is where a mail's links lead.

Earlier releases told apart some names that NOTES.md calls the same, such as those that differ in a no-break space, a curly apostrophe, low quotes, the Braille blank or an invisible mark. If two villages, or two counted groups in one village, differ only in that way, this release won't start, and logs their ids without changing anything. Rename one or set it aside in the earlier release, and deploy again.

This release records closed months, who sent each invitation, and how many decisions have been made on each form and person. Once it has, an earlier release may refuse the data, so take a backup first (`stet doc STORE-MIGRATIONS.back`). Invitations from before senders were recorded have none, so look through People, and withdraw any that you don't trust.
