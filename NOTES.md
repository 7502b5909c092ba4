# Notes

## Open questions about the spec

None.

## Rules that must always hold

Who may do what:

- Nobody joins without an invitation, and a visitor sees nothing.
- Everyone on the team sees every village, plan, closed month and bean count, and may add a village
  or record a form.
- Only a form's author ever changes or deletes it. Not even an officer or an admin can.
- A form's field notes are read only by its author, the monitoring officers and the admins. They're
  never in the spreadsheet.
- Only a monitoring officer or an admin can set, move or give a plan, close or reopen a month, edit
  or remove a village, or set a form aside and count it again.
- Officers invite, disable and enable field workers, whoever disabled them, and withdraw their
  invitations. Only admins give roles.
- An open invitation belongs to whoever last sent it, even if someone else changes its role.
  Disabling or demoting that sender withdraws it for good, though people who have accepted stay. One
  from before senders were recorded belongs to nobody until it's sent again, and lasts its week.
- No renaming or invitation gives someone a name that another person has, even one who's disabled or
  only invited. Anyone may keep or respell their own, even if it's already shared.

Forms:

- Every form totals exactly twenty beans, over twelve months.
- No group is counted twice: a village has at most one counted form under each group's name.
- A form that's set aside is left out of every finding, but stays on view, with a reason, until an
  officer or an admin counts it again. Until then nobody can delete it, whatever its author's role.
- Nothing of a deleted form stays on the device that deleted it.
- A form stays in the village where it was recorded, and a village that has forms can't be removed.

Plans:

- No plan ever has help in a month that's closed in its village, and nothing suggests one that would.
- Giving a plan never changes a village that already has one, or that lies in another district. A
  village that has closed any of its months gets none of them, and the question names it apart, with
  the months that are in the way.

Findings:

- A group's hardest stretch is the three months in a row that hold the most beans. It may wrap from
  December into January, and all tied stretches are shown.
- A group's coverage is the share of all its twenty beans that lie in planned months, and not of its
  hardest stretch's. Beans in closed months count in both.
- Each village has its own plan, which is weighed only against that village's groups. They count
  equally, however many people attended.
- No open start gives the worst-covered group more than the suggested one does, so a suggestion
  never lowers the village's worst coverage. Nor does any choice of as many open months give it more
  than the best months do.
- The advice names every group that its suggestion would newly miss or take to 0%, and no other.
- Filtering by a district never leaves out a row of that district, or brings one from another.

Stale presses:

- Nobody overwrites, deletes or decides on something that has changed since they saw it, and so
  nobody undoes a colleague's decision unseen. Such a press saves nothing and says so, and works once
  they've been shown the change. A decision on a form or a person counts even if it has since been
  taken back, and the refusal of the next one says what has changed.

  | This press | is stale after a change to |
  |-|-|
  | Correcting a form | Its answers or its notes |
  | Deleting a form, setting it aside or counting it again | Those, or whether it's set aside, since its screen was opened |
  | Editing a village | Its name or its district |
  | Removing a village | Those, its plan or its closed months |
  | Ticking a plan's months | The planned months |
  | Closing or reopening months | The plan or the closed months |
  | Moving a start, or using the best months | Those, the counted groups or their beans |
  | Giving a plan | The plan, the district or which villages would get the months, since the question, which each press asks afresh. A village's new name, a respelled district or a closed month outside the plan isn't such a change |
  | Anything in a person's menu in People | Their role, whether they're disabled, or their invitation, by its being accepted or sent again. That's since the menu was opened, or since a list that's behind was loaded. A new name isn't such a change |
  | Inviting someone | Their invitation, if this one would replace a role that was given since the sender opened it, or bring back one that has been withdrawn |

## Other rules that a user would notice

Names:

- Names and districts are the same if they differ only in capitals or spacing, in any alphabet and
  with any kind of space, which includes U+2800 and U+1D159. So are those that differ in invisible
  marks, in curly, low, reversed or straight quotes, in the kind of dash, or in joined, wide or
  raised forms of a letter. Accents and breaks between words count, so "Sabongari" isn't "Sabon
  Gari". The Turkish "IŞIK" isn't "Işık", and the Persian ک and ی aren't the Arabic ك and ي.
- Text that has only spaces and invisible marks is blank. A district may be, but not a name or a reason.
- The name of a village, a district or a group may have 80 characters, a person's name 100, a reason
  300 and field notes 4,000. On a phone, the first three wrap even if they have no spaces.
- Anyone can change their own name, which is then shown on all their forms and plans.

Forms:

- A month that's left blank has no beans, and a count can be typed in any script's digits. The
  number of people present is required.
- The limits of 1 January 2000 and 10,000 people are given beside their fields, and a refusal keeps
  the typing. A saved form that's outside them opens and counts, and can be set aside, counted again
  or deleted as it stands. Correcting it, even just its notes, needs both fields within the limits.
- No screen shows the coverage of a form that's set aside. Its author is told why it can't be
  deleted, and can still correct it and clear its notes. Anyone can record the group afresh, which,
  apart from a correction, is the only way to ask a group again.
- A deleted form's notes can linger in the server's files for up to three days, and stay in earlier
  backups.

Plans and closed months:

- A plan starts in the month after its longest break in help, and if breaks tie, in the first such
  month in the calendar. A plan with no months is removed.
- A new village has no plan and no closed months. Everyone sees those that are closed on its
  calendar, by name and by a mark.
- A closed month can't be ticked in a plan. Saving or moving a plan onto one is refused, naming each
  such month. One that's closed while an officer has it ticked stays ticked until they untick it.
- Closing planned months first asks, naming them, and then takes them out of the plan in the same
  save, as if that officer had unticked them. Reopening restores nothing.
- "Give this plan to the district" is on the screen of a village that has a plan and a district. It
  asks first, with the months and the villages in the order of their names, as the reader's language
  sorts them. All are then saved together, with groups or without, and each plan is that village's
  own. If all that lack a plan would be left out, the officer is told which, and nothing is saved.
  "No other village in DISTRICT is without a plan." is only said if true.

Findings and advice:

- A hardest stretch is "missed" if none of its beans lie in planned months, "reached" if all of them
  do, and otherwise "partly reached". With tied stretches, a group is missed if any one is, and
  reached only if all are. That's shown beside its coverage.
- The average coverage is rounded to the nearest whole percent, with halves rounded up.
- The advice's warnings are "It would newly miss a hardest stretch for NAMES." and "It would leave
  NAMES with 0%." They're about the suggested start alone, and come before the starts that tie with
  it, which are named. If a move is suggested but the worst coverage wouldn't rise, the advice says
  "No start lifts the worst coverage above N%, so the next-worst shares decide."
- A start that would put help in a closed month is never called as good. Its bar says "Closed", and
  can't be tried. So "Every start is as good." is only said if no month is closed.
- The best months needn't be in a row. Of the choices that tie for the worst coverage, they miss the
  fewest groups, then have the highest next-worst share and so on up, then the most months that are
  planned today, and then the earliest months, compared from January.
- A village with a counted group has "Which months would be best?", which charts the worst coverage
  under the best months for each number up to all that are open. It opens at the plan's number, or
  with no plan at three (fewer, if fewer are open). With none open, it says "Every month is closed."
  It shows each group's share and reach, and where there's a plan, today's share and the two warnings.
- If another start or the best months would give the plan's own months, everyone is told "These
  months are already planned.", and there's no button to save them.
- If a start or a number that someone has picked stops being possible, their screen goes back to the
  suggested start, or to the number that it would open at.

The lists:

- "Best possible", in Villages, is the worst coverage under the best months at the plan's own
  number. It's blank without a plan or a counted group.
- Villages, Groups and My forms show the district by default, since villages in different districts
  may share a name. Each district is one choice in the filter, and blank ones are "No district". A
  list and its spreadsheet spell a district as the oldest of its villages in that list does, and
  leave a blank one empty. A village's own screen has its own spelling.
- The spreadsheet has the rows that match the table's search and filters. A name that would be run
  as a formula gets an apostrophe in front.

The team:

- Withdrawing an invitation ends its link, and frees the address and the name. It's refused once the
  person has accepted.
