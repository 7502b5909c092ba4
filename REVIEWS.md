# Reviews

## 2027-01-09, after "Give this plan to the district" (0545fe8)

Tried on the built server, with the page in Chromium:

- 150 made-up villages, with ties and closed months, against a model written from NOTES.md. The
  stretches, shares, advice, both charts and "Use these months" all agreed.
- Giving a plan as a visitor, a field worker and a just-demoted officer; with a forged list of
  villages; twice; across a restart; offline; by two officers at once; and to 298 names on a phone.
- Half-filled forms through a reload, two tabs, a sign-out, a restart and a removed village.
  Corrections, plans and decisions from screens that were behind.
- Odd names, dates and attendance, admins from the settings, and 5,000 villages with 25,000 forms.

No saved data was lost, nobody got past their role, and no figure was wrong.

### Bugs, worst first

1. **Filtering by a district leaves out some of its villages, in the spreadsheet too.**
   - Input: Sabon Gari and Tudu are in "Dakoro", Kura in "DAKORO", and Zango in "Dakoro " with a
     space at the end, as a phone's keyboard leaves. Tudu has Farmers (0 0 0 1 2 4 6 5 2 0 0 0).
     Kura and Zango each have a group with 0 1 4 6 5 2 0 0 0 0 1 1. Give Sabon Gari's Jun–Aug to the
     district, which reaches all three. In Groups, tick "Dakoro" under District, and download the CSV.
   - Right: one choice for Dakoro, and three rows, two of them missed. The ticket and NOTES.md say
     that districts are compared as names are, so capitals and spacing don't matter.
   - Seen: the filter offers "Dakoro", "DAKORO" and "Dakoro" again. With the first ticked, the table
     and the file have only Farmers, at 75% and reached. So the district's report shows nobody
     missed, and nothing in it says that rows are left out. The list of villages splits it likewise.

2. **A blank character lets someone sign as a colleague, or count a group twice.**
   - Input: the field worker Ann renames herself "omar", an officer's name, followed by U+2800. That
     is the Braille blank, which draws nothing, and which people paste to get an invisible name. In
     one village she records "Herders", then "Herders" followed by U+2800, and then U+2800 alone.
   - Right: all but the first "Herders" are refused. NOTES.md says that names which differ in
     invisible marks or any kind of space are the same, and that a name of only those is refused.
   - Seen: all are saved. Groups shows "Herders" twice and a group with no name, all counted, and
     all recorded by "omar".

3. **A group counts twice if its name has low curly quotes.**
   - Input: in one village, record `"Tashi" traders` and then `„Tashi“ traders`, as German or
     Romanian text has them.
   - Right: the second is refused, as `“Tashi” traders` is. NOTES.md says that names which differ in
     curly or straight quotes are the same.
   - Seen: both are saved and counted.

### For the owner to decide

Each of these was seen, and may be what you want.

- **Who gave a plan can't be seen in a village that has no counted group.** After the ticket's case
  1, Kura's screen has the plan's band, but not "Jun–Aug" or "Set by". No other screen has the name.
  A giving can reach hundreds of such villages, and has to be undone in each.
- **A village with one of the months closed gets none of them.** It's named in the question, but the
  message afterwards counts only the others. This is the open question in NOTES.md.
- **"Keep mine" is offered without showing the other plan.** An officer is ticking March for Tudu
  while another gives it Jun–Aug. Saving is refused with "This changed while you were editing. Keep
  mine / Use theirs", but Jun–Aug appears nowhere. It's the same for beans corrected on two devices.
- **The author of a set-aside form can rewrite what was doubted.** Ann's form was set aside as "Made
  up". She renamed it "Test", changed its beans, and recorded the old name and beans afresh. Those
  count, and the village lists only "Test" as made up.
- **Letters that look alike make different names.** Ann may be "оmar" with a Cyrillic о, beside the
  officer "omar". "Jama´a" and "Jama'a" count as two groups.
- **A village can be removed while its first form is being typed.** The worker is shown what she
  typed, but can't save it. Once she leaves that screen, nothing in the app leads back to it.

## 2027-01-09, a second look at the same code (4955129)

The three bugs above are still open. This looked elsewhere, on the built server and in Chromium:

- Invitations that were sent again, promoted or disabled, odd addresses, a server with no mail, and
  ADMIN_EMAIL naming a disabled admin or an invited person.
- Someone else's change arriving just before a press, double clicks, and Back after a save.
- Drafts that were two days old, behind another correction, in two tabs on plain HTTP, or open when
  another person signed in. Notes on screen during a demotion, and after signing out offline.
- Searching the lists, formulas and quotes in the CSV, printing, a 320 px phone, five other locales
  and time zones, and the extremes of dates and attendance.
- Groups and its CSV with 15,000 forms (each under a second), and killing the server during eight
  streams of saves (none of the 562 that were confirmed was lost).

No figure was wrong, and nobody got past their role. Backups weren't tried, since
`stet deploy docker` wouldn't run here.

### Bugs, worst first

1. **An officer who goes to set a form aside can undo a colleague's decision to do the same.**
   - Input: Omar and an admin both have Ann's Herders open, and both mean to set it aside. The admin
     does, with the reason "Made up". Omar presses where "Set aside" was, 0.3 s after his screen
     changes. It's the same after 1 s, and on a phone.
   - Right: he's stopped once and told that the form has changed, as he is if "Move the start to
     April" turns into "Move the start to August" under his pointer. NOTES.md says that nobody
     decides on a form that has changed since they saw it, and that includes whether it's set aside.
   - Seen: the button has become "Count it again", and the press is accepted, with no question or
     message. The form that both doubted counts in the findings again, and the reason is lost.

2. **A deleted form's notes can stay on the device, and be read again.**
   - Input: Ann's Widows has the notes "Hadiza is ill". She presses Edit, adds ", and in debt", and
     leaves by the "Widows" link at the top. She deletes the form, and presses the browser's Back.
   - Right: the notes are gone. NOTES.md says that deleting a form deletes its notes, apart from the
     server's files and backups, and she was told "Its beans and notes can't be brought back."
     README.md keeps a half-filled form until it's saved or canceled, but this one was deleted.
   - Seen: under "That form doesn't exist, or has been deleted." is "Hadiza is ill, and in debt".
     After she signs out and closes the tab, the saved notes and the edited ones are both still in
     the browser's local storage, as plain text. The app doesn't show them to another account. Only
     the deleted form's edit screen offers to discard them, and nothing links to it.

### For the owner to decide

Each of these was seen, and may be what you want.

- **Two people who disable a leaver at once can leave her enabled.** Omar has Ann's menu open in
  People when an admin disables her. "Disable" turns into "Enable" in the same place, his press is
  accepted, and she can sign in. It's like bug 1, but NOTES.md has no such rule for the team.
- **An officer can enable a field worker whom an admin disabled,** even a former officer who was
  also demoted. NOTES.md says only that officers invite and disable field workers.
- **An invitation that a removed admin raised to admin still works.** Omar invites a field worker.
  The admin Bo makes that invited person an admin, and is then disabled. The link still gives an
  admin's account, since the invitation counts as Omar's.
- **Searching for a month misleads.** In Groups, "Jul" leaves out a group whose hardest stretch is
  Jun–Aug, and "Jan" finds every group that met in January. The CSV has the same rows as the search.
  In Villages, "Jun" and "No plan" find nothing, though both are shown under Planned help.
- **Three small flaws of layout.** On US Letter, the paper sheet prints a blank second page, though
  A4 is fine. At 320 px, "Women traders" is broken over six lines beside a suggestion. For five
  seconds after a save, "The form is saved." can cover the next form's Save button and take its click.
