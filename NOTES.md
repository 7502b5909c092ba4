# Notes

## Open questions about the spec

None.

## Rules that must always hold

Who may do what:

- Nobody joins without an invitation, and a visitor sees nothing.
- Everyone on the team sees every village, plan, closed month and bean count, and may add a village
  or record a form.
- Only a form's author ever changes or deletes it. Not even an officer or an admin can.
- A form's field notes are read only by its author, the monitoring officers and the admins.
- Only a monitoring officer or an admin can set, move or give a plan, close or reopen a month, edit
  or remove a village, or set a form aside and count it again.
- Officers invite and disable field workers, and may enable any field worker, whoever disabled them.
  Only admins give roles.
- No invitation can be accepted once the person who last sent it has been disabled or demoted. One
  from before senders were recorded belongs to nobody until it's sent again, and lasts its week.
- Nobody undoes a colleague's decision on a form or a person without having been shown it.
- No renaming or invitation gives someone a name that another person has, even one who's disabled or
  only invited. Names are compared as groups' are.

Forms:

- Every form totals exactly twenty beans, over twelve months.
- No group is counted twice: a village has at most one counted form under each group's name.
- A form that's set aside stays on view, with a reason, until an officer or an admin counts it
  again. Until then nobody can delete it, whatever its author's role.
- Nothing of a deleted form stays on the device that deleted it.
- No form is lost with its village: a village that has forms can't be removed.
- Nobody overwrites, deletes or decides on a form, a plan or a village that has changed since they
  saw it. A form's notes are part of it, and so is whether it's set aside, except to a correction,
  which leaves that as it is. A village's closed months are part of it when it's removed.

Plans:

- No plan ever has help in a month that's closed in its village, and nothing suggests one that would.
- Using the best months or moving a start is refused if the plan, the closed months, or the counted
  groups or their beans have changed since the officer looked. Closing or reopening is refused if
  the plan or the closed months have.
- Giving a plan never changes a village that already has one, or that lies in another district.
- A village that has closed any of a given plan's months is left out and named.
- Giving a plan is refused, and saves nothing, if the giving village's plan or district, or which
  villages would get the months, has changed since the officer was asked.

Findings:

- A group's hardest stretch is the three months in a row that hold the most beans. It may wrap from
  December into January, and all tied stretches are shown.
- A group's coverage is the share of all its twenty beans that lie in planned months, and not of its
  hardest stretch's. Whether help reaches that stretch is shown beside it.
- Each village has its own plan, and a suggestion weighs only that village's groups.
- Beans in closed months still count, in hardest stretches and in each group's twenty.
- Of the starts that put no help in a closed month, none gives the worst-covered group more than the
  suggested one does. So a suggestion never lowers the village's worst coverage.
- No other choice of as many open months gives the worst-covered group more than the best months do.
- The advice names every group that its suggestion would newly miss or take to 0%, and no other.
- Groups count equally, however many people attended.
- Filtering by a district never leaves out a row of that district, or brings one from another.

## Other rules that a user would notice

- A plan starts in the month after its longest break in help, and if breaks tie, in the first such
  month in the calendar. A suggestion moves the whole plan, and keeps its length and its gaps.
- If several starts serve the worst-covered group equally, the next-worst group decides, and so on.
  If they still tie, the smallest move is suggested, earlier before later, and the others are named.
- The choice of start weighs only shares, so it can cost a group dearly. The advice then adds "It
  would newly miss a hardest stretch for NAMES.", "It would leave NAMES with 0%." or both. Those are
  about the suggested start alone, and come before any start that's named as being as good.
- If a move is suggested but the worst coverage wouldn't rise, the advice says "No start lifts the
  worst coverage above N%, so the next-worst shares decide."
- Anyone who tries another start that gives the same months is told "These months are already
  planned.", and isn't offered the move.
- A start that would put help in a closed month is never suggested or called as good. Its bar says
  "Closed", and can't be tried. So "Every start is as good." is only said if no month is closed, and
  otherwise the starts that tie are named.
- Everyone sees the closed months on the village's calendar, by name and by a mark. A new village
  has none.
- A closed month can't be ticked in a plan. Saving or moving a plan onto one is refused, naming each
  such month. One that's closed while an officer has it ticked stays ticked until they untick it.
- Closing planned months first asks, naming them, and then takes them out of the plan in the same
  save, as if that officer had unticked them. A plan with no months left is removed. Closing an
  unplanned month leaves the plan, its start and its author alone, and reopening restores nothing.
- "Give this plan to the district" is on the screen of a village that has a plan and a district.
  Districts are compared as names are, and one with only spaces and invisible marks is blank. It
  asks first, with the months and the villages in the order of their names, as the reader's language
  sorts them. All are then saved together, as if that officer had ticked the months in each, with
  groups or without. Each plan is then that village's own, and a later village starts with none.
- A village where any of those months is closed gets none of them, and the question names it apart,
  with the months that are in the way. If only such villages are without a plan, the officer is told
  which, and nothing is saved. "No other village in DISTRICT is without a plan." is only said if true.
- Renaming a village or respelling its district doesn't stop a giving that has been asked about, and
  nor does closing a month that isn't in the plan. Each press of the button asks afresh.
- The best months needn't be in a row. Of all choices of that many open months, they have the highest
  worst coverage, then the fewest groups missed, then the highest next-worst share and so on up, then
  the most months that are planned today, and then the earliest months, compared from January.
- A village with a counted group has "Which months would be best?", which charts the worst coverage
  under the best months for each number up to all that are open. It opens at the plan's number, or
  with no plan at three (fewer, if fewer are open). With none open, it says "Every month is closed."
- That section shows each group's share and reach under the best months. Where there's a plan, it
  adds today's share and the advice's two warnings. "Use these months" saves them just as ticking
  them would, and if they're the plan's, everyone sees "These months are already planned." instead.
- If a start or a number that someone has picked stops being possible, their screen goes back to the
  suggested start, or to the number that it would open at.
- "Best possible", in the list of villages, is the worst coverage under the best months at the plan's
  own number. It's blank without a plan or a counted group.
- A hardest stretch is "missed" if none of its beans lie in planned months, "reached" if all of them
  do, and otherwise "partly reached". With tied stretches, a group is missed if any one is, and
  reached only if all are.
- A form that's set aside is left out of every finding, and no screen shows its coverage. Its author
  is told there why it can't be deleted, and can still correct it and clear its notes. That doesn't
  make it count again. Anyone can record the group afresh.
- If a form is corrected, set aside or counted again while an officer has it open, their next "Set
  aside" or "Count it again" saves nothing, and says what has changed. The press after that works.
- If someone is given a role, disabled, enabled or invited again, or accepts, after their menu in
  People was opened or on a list that's behind, a press in it saves nothing, and says so. Opening it
  afresh then works. A change of their own name stops nothing.
- A decision that has since been taken back stops those presses too.
- An invitation is stopped once if it would replace a role that was given since the sender opened
  it, or bring back one that has been withdrawn since.
- There are no survey rounds. To ask a group again, the form's author corrects it, or an officer
  sets it aside and someone records a new one.
- Names that differ only in capitals or spacing are the same name, in any alphabet and with any kind
  of space, which includes U+2800 and U+1D159. So are names that differ in invisible marks, in curly,
  low, reversed or straight quotes, in the kind of dash, or in joined, wide or raised forms of a
  letter. Accents and breaks between words still count, so "Sabongari" isn't "Sabon Gari". The
  Turkish "IŞIK" isn't "Işık", the Cyrillic о isn't the Latin o, and the Persian ک and ی aren't the
  Arabic ك and ي. Two villages may share a name if their districts differ, and the lists show the
  district by default.
- In Villages, Groups and My forms, each district is one choice, compared as names are, and blank
  ones are "No district". A list and its spreadsheet spell a district as the oldest of its villages
  in that list does, and leave a blank one empty. A village's own screen has its own spelling.
- On a phone, the name of a village, a district or a group wraps even if it has no spaces.
- A name or a reason that has only spaces and invisible marks is refused.
- A meeting can't be dated in the future. The server goes by the earliest time zone on Earth, so
  today is accepted everywhere.
- Recording or correcting refuses a date before 1 January 2000, or more than 10,000 people. Each
  limit is given beside its field, and the typing is kept. A form that's already saved opens and
  counts whatever it holds, and can be set aside, counted again or deleted as it stands. Correcting
  it, even just its notes, needs both fields within the limits.
- There's no limit on how much a member may add.
- A form stays in the village where it was recorded.
- Deleting a form deletes its notes. They can linger in the server's files for up to three days, and
  stay in earlier backups. Its unsaved correction is erased from that device, and from each other one
  when its author next has the app open there. Other half-filled forms stay, even one whose village
  was removed.
- Withdrawing an invitation ends its link, and frees the address and the name. It's refused once the
  person has accepted, and an officer can withdraw only a field worker's.
- An open invitation belongs to whoever last sent it. Disabling them or giving them any lower role
  withdraws all of theirs at once, and restoring them doesn't bring those back. People who have
  accepted stay. Changing an invited person's role doesn't change whose invitation it is.
- A month that's left blank on a form has no beans, and a count can be typed in any script's digits.
  The number of people present is required.
- Anyone can change their own name, which is then shown on all their forms and plans. People may
  respell their own, and an invitation may be sent again under its own. People who already share a
  name keep it, and may respell it. An admin who's added by the server's settings is never refused.
- The spreadsheet has the rows that match the table's search and filters, and never any field notes.
- Saving a plan with no months removes it.
- The average coverage is rounded to the nearest whole percent, with halves rounded up.
