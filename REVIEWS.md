# Reviews

## 2027-01-08, of 16c7f74

Everything here was seen on the built server, through Chromium or by direct calls. The examples share one handbook. Revision 1 has pages 1 "Alarm", 2 "Fire" ("Use water."), 3 "Flood" and 4 "Gas" ("Cut the power."). Revision 2 adds 1A "Muster", changes page 2 to "Use foam." and removes page 3. Jan keeps a binder that's at revision 1.

### Bugs, worst first

**1. A half-written page comes back without its place, and is added at the end of the handbook.**
- Input: a commander presses New page, chooses "After page 2, Fire", and types a title and a text. They close the tab and open /draft/new again, or look at another page and press New page. Then they press "Add to the draft".
- Right: it's page 2A, as it is after a reload or Back. If the place can't be kept, the form should say so. The spec has inserted pages go where they're put, and a published number is for good.
- Seen: the title and text are back, with "You typed this earlier, and it hasn't been saved." But Place has changed to the last page with no notice, and the page gets the next number at the end. A place from "Insert a page after" is lost too, on a return by New page.

**2. Changing the language changes which revision's page is shown, and a new page's place.**
- Input: to reprint a lost sheet, Jan opens his binder's Contents, presses "Fire", and then presses PL.
- Right: the same sheet with Polish labels, which is revision 1's "Use water.", code 8AA04B. README.md lets everyone reprint any revision, and that's the sheet that his binder is recorded to hold.
- Seen: the address goes from /handbook/2?revision=1 to /handbook/2?lang=pl, and the sheet beside the Print button is now "Use foam.", code C75EA7. Nothing says that it has changed. If he files that, the paper differs from the record.
- Also: on page 1A, press "Insert a page after", type a title and a text, and press PL. The typing stays, but the place goes from after 1A to after 4, and the page is added as 5, and not as 1B.

**3. Some invisible characters still reissue an unchanged page.**
- Input: in the editor, save page 4 as "Cut the power." followed by U+FE0F, and publish. That character is the unseen half of an emoji such as ⚠️, so pasted text can have it. It's the same with U+FE0F at the start, after a trailing space or alone on a last line, and with U+200D after "Cut".
- Right: no change, as with a soft hyphen. SPEC.md never reissues a page that ends up unchanged, and NOTES.md says that what can't be seen on paper isn't a change.
- Seen: the review has it as a change, its code goes from E541DF to 90AEE7 in the first case, and the binder's list replaces page 4. Pictures of the two texts are identical.

**4. A refusal advises a step that isn't offered.**
- Input: remove page 2 from the draft, don't publish, and add a page with the number 2.
- Right: advice that can be followed. The way back is "Undo changes", on the draft's removed page.
- Seen: it says to "restore that page from a revision that has it", but the latest revision's page 2 has no Restore button. Only revision 1's has one, and that brings back the withdrawn "Use water."

### For the owner to decide
The first three end the same way. The paper has "Use foam.", while the record still says revision 1. Revision 3 then puts "Use water." back, so the next list leaves out page 2. Once that's confirmed, the binder is "Up to date" with a withdrawn procedure in it.
1. **Should a printed preview say that it's one?** On paper, a commander's preview is word for word the keeper's open list, with the new sheets. A station that's sent one can swap its pages while no list is open, and later open one to a newer revision.
2. **Should a tick stop an inspection that began before it?** A commander begins one while a list is open, and finds nothing. Jan then swaps page 2 and ticks it. The commander's save is accepted, with the usual warning but no word of the tick. The list closes, and Jan isn't mailed. The server doesn't refuse a correction for a new tick either.
3. **A list that was followed from a printout can be put away,** since it has no ticks. You've accepted that this rests on the keeper's word. A new keeper may not know what the last one did.
4. **Two wordings can share a check code.** With "Call extension 885632." and then "Call extension 537576." on page 4, the list says to take out 8744EF and put in 8744EF, and publishing gives no warning. That's about one pair in 17 million.
5. **A late save can land on another page,** as README.md says. Page 40 is removed, and another is added as 40 with the same title and text. A save that was meant for the first is accepted on the second. Typed numbers make that easier to meet, with placeholder pages.
6. **Should a search for CH4 or CO2 find CH₄ or CO₂?** It doesn't.

### Also tried
- Nothing wrong: a visitor and another keeper calling the exports; another account on the same device; eight adds of one number at once; odd typed numbers and revisions; a review, a correction and a binder's details changing while they're open; and how the review marks small edits.
- Nothing wrong: inspections across reloads, two tabs, two binders, a list that's put away, a rival inspection and retirement; inviting a taken address; and disabling a commander whose invitation is 200 days old.
- Printed to PDF, full pages stay on one sheet with long titles, long numbers and odd characters, and a list prints dark on white from dark mode.
- A relay that refused one keeper and delayed another held up nobody else. The delayed mail arrived five minutes after a kill and a restart.
- With 1,000 full pages, 101 revisions and 100 binders, the overview took 0.2 s, and the longest list opened in 1.5 s.
- One panic, which the screen can't cause: a direct `inspections/save` with two entries, one of them numbered "-1" or "1 2", gets a 500 in place of the usual refusal.

## 2027-01-08, a second look, of 422512e

The code is the same as above, and so is the handbook in the examples. Everything here was seen on the built server, through Chromium or by direct calls. Bugs 1 and 2 are new cases of bugs 2 and 3 above, and a cure for just those examples would miss them.

### Bugs, worst first

**1. Changing the language on an invitation makes a good link look expired.**
- Input: Ola opens her invitation, presses PL, types a password and presses "Zapisz hasło". It's the same with EN in a Polish browser.
- Right: her password is set. The link is new and unused, and this is the first screen that she sees, so it's where she'd choose her language.
- Seen: the address goes from /reset#CODE to /reset?lang=pl, and she's told that the link has been used or has expired. "Get a new link" sent no mail, since it was within ten minutes of the invitation. The first link still works if she opens it again, but nothing tells her so.

**2. A pasted page break reissues a page that looks exactly the same.**
- Input: in the editor, save page 4 as "Cut the power." with a form feed (U+000C) in front, and publish. Text that's taken from a PDF can have one at the start of a page.
- Right: no change. NOTES.md says that what can't be seen on paper isn't one.
- Seen: its code goes from E541DF to 4C141A, and the binder's list replaces page 4. Pictures of the two printed texts are identical. It's the same with a form feed inside a line, with U+2028 in place of a space, and with a tab in place of an indent of two spaces. The review does mark such characters.

**3. Two small faults that lose nothing.**
- Input: Jan marks page 2 as missing in an inspection, and a commander then takes the binder from him. Right: his unsaved marks are listed once. Seen: they're listed twice, each with its own Discard. So is the typing of a commander who's demoted.
- Input: a tick fails while Jan is offline, and he later prints the list with that notice still up. Right: three sheets, as without the notice. Seen: a fourth, which is blank.

### For the owner to decide
The first two can leave a withdrawn sheet in a binder that's called up to date.
1. **Should a list also take out any sheet that has a "missing" page's number?** An inspection finds page 2 missing. Jan's Contents marks it so, under "Open a page to print it again". That gives him revision 1's "Use water.", with a warning on the screen that it has changed since. If he files it, or the lost sheet turns up, the finding stays. His list to revision 2 then puts in "Use foam." and takes out nothing at 2, so the binder has both. NOTES.md has this rule, but the Contents invites the reprint.
2. **What should be done after a backup is restored?** Revision 3 changes page 4, and Jan files it and confirms. The data then goes back to a copy from before that, and the commander publishes a change to page 1, which is called revision 3 too. Jan's list leaves out page 4, and his binder ends "Up to date" with a wording that the server has never heard of. README.md could say to inspect every binder after a restore.
3. **Should the review warn of typing that hasn't been saved?** A commander rewrites page 4, and presses "Review and publish" beside the editor without saving. If another page has changed, the revision is published without page 4. The typing is kept in its editor, but neither the review nor the list of pages mentions it.
4. **Should "Restore in the draft" drop unsaved typing, as Undo and Remove do?** After "Replace them", the editor opens on the old typing, marked as unsaved, and not on the restored wording. Saving it is stopped with a question.
5. **Should a keeper be mailed when they're given a binder that's behind, or when a correction closes their list?** Neither sends a mail. A keeper who's working from a printout learns of the correction only when they come to confirm.

### Also tried
- The data folder, after a kill: each file cut short, emptied, altered or removed. The server either had the revisions and binders as before, or refused to start, except with its journal cut in half. It then started without the later changes, and said so in its log. A second server on the folder is refused, and a link to the folder works.
- Nothing wrong: ADMIN_EMAIL set to a keeper, an invitee or a disabled commander; two commanders demoting each other at once, 40 times; and inviting someone again.
- Nothing wrong: ticks while offline; an open list across a kill and a restart; a session that ends during an inspection; Back after saving one; and double clicks on Confirm.
- Nothing wrong: a page that changes under Remove or Restore; a new page whose place is removed; and the dialog that adds a binder, across a refusal and a publication.
- Nothing wrong: the Polish wording; the table's order and search with Polish names; searching the handbook with pasted spaces and quotes; odd addresses; and ten screens in Polish at 360 pixels.
- With 1,000 full pages, an inspection opened in 1 s. With every line of them changed, the review took 11 s, the revision's screen 26 s, and each tick 2 s.
- Not tried: out/backup, since `stet deploy docker` needs a tool that this toolchain lacks, and any browser but Chromium.
