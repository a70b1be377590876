# Notes

## Rules that must always hold
Who may see and do what:
- A visitor sees nothing. People join only when a commander invites them, and never by an invitation whose recorded sender has since stopped being a commander or been disabled.
- A keeper reads every published revision, and sees the binders that they keep and no others.
- Only a commander sees the draft, edits it or publishes it.
- A commander sees every binder. Only a commander adds one, gives it a keeper, retires it or corrects its record.
- Only a commander changes a name, and no such change alters a log entry or a revision that was saved with its author's name.
- Only a binder's keeper opens its list, ticks it, puts it away or confirms it. A commander may be a keeper too.
- Only a binder's keeper or a commander inspects it, or learns of its findings. Only a commander saves an inspection while a list is open.

The handbook:
- A page keeps its number for good. A new page gets exactly the number that's typed, or else one between its neighbors', and no other page changes.
- The draft never has two pages with one number, even if two commanders add them at once. A number that has been published never goes to another page, since other sheets may still say "see page 13".
- A revision is exactly the draft that the commander reviewed, and never changes once it's published.

Lists:
- The recorded binder is its revision, with its findings laid over it. Following a list turns that into exactly the list's revision, however many it has missed, and even if a sheet that was found missing has been filed again.
- A list touches no sheet that's recorded as right. So a page that ends up unchanged is never reissued, even if it was changed in between, unless an inspection found its sheet missing or wrong. Nor is one that differs only by characters that can't be seen, within the limit that README.md gives.
- A list leads forward, to a published revision, or to the binder's own if it has findings. It doesn't change while its keeper is following it, except that one from an older release gains the lines for its missing pages, and keeps its ticks.
- A list stays open, on every device and for a new keeper, until it's confirmed, corrected or put away. A commander's inspection closes it too, and counts as a correction. It can only be put away if it has never had a tick, even one that was taken off.
- A tick, confirmation or putting away is refused if it's meant for a list from before the latest inspection, or for findings that have since been cleared.
- A confirmation records the revision that the keeper was shown, even if another has been published since. It changes no other binder.

A binder's record:
- A binder is never recorded at a revision that hasn't been published.
- A binder with findings is never called up to date. Only a logged inspection replaces them, and only a logged confirmation or correction clears them.
- An inspection never changes the recorded revision, and no later publication alters what it found.
- An inspection is refused if, after it began, the binder was confirmed, corrected or inspected, or got a list that's still open.
- Each change to a binder's recorded revision, and each inspection with its findings, is logged with who made it, and the log is never rewritten.

The screens:
- Changing the language changes nothing else.
- Unsaved typing never goes into the editor of another page that takes its number, on any device. If someone else removes its page, it can still be read and copied at that page's address.

## Other rules that a user would notice
Page numbers and places:
- Pages are filed as 12, 12.1, 12A, 12A1, 12B, 13. So a page between 12A and 12B is 12A1, one between 12 and 12A is 12.1, and one before page 1 is 0A.
- With no number typed, a page is numbered by its place, and may fill a gap. That skips the letters I and O, which read as 1 and 0, unless it builds on an older number that has one, as 12I1 does.
- A typed number is 1 to 9999 with no leading zero, and then at most one letter from A to Z, other than I or O. Spaces of any kind around it are dropped, and a small letter becomes a capital. It switches "Place" off, even if that names a page that has gone. If the draft has the number, the refusal gives that page's title. A number whose page was removed before it was ever published is free again.
- A half-written page comes back with the place that its form last showed, unless "Insert a page after" gives a new one. One that's begun at the end, with no place chosen, stays at the end for as long as its form is open.
- A place is a page number, so it's gone while the draft has no page with that number. Typing that an older release kept has no place. In either case the form says so, and adds nothing until it's given a place or a number.

Wordings and revisions:
- A page is one side of A4, and shows no revision. It has a title and up to 40 lines of plain text. A long line counts once for each 80 characters, where a capital from A to Z is one and a half, and any other, such as Ż, is one.
- A page that wouldn't fit on its sheet at 10.5 points, such as a form full of dotted lines, is printed in smaller type, in steps of 5%, and the editor gives the size while it's typed. A wording that would need type below 8 points is refused, even if only its title is new, unless the page has that wording in the draft or has been published with it.
- Restoring a wording that reads the same as the latest revision's is no change. If an older release left such a wording in the draft, publishing is refused until that page's changes are undone or it's saved again.
- A revision needs a note, and at least one page that differs from the last revision.

Binders and lists:
- A binder is added as empty, or as holding a published revision. No two at a station have the same name, counting retired ones.
- A binder is retired and never deleted. Its keeper no longer sees it, and it isn't counted as behind.
- A binder whose missed revisions cancel out counts as behind, until its keeper confirms the empty list.
- A keeper opens a list before they see it. While none is open, a commander sees a preview. The top of its printout says so, and that no page may be moved until the keeper has opened a list.
- A keeper may confirm without ticking every page, since they may have worked from a printout.
- Where a page was found missing or unusable, a list first takes out every sheet with that number, even if its revision has no such page, and counts that as one page out. For "another sheet" it takes out only the code that was found, since clearing that number could reissue a sheet that's right. A step is marked as coming from a finding if its number has one.
- A correction needs a reason. It may name the same revision only if there's an open list or a finding, and is stopped if the binder has been inspected since the commander saw it. If a list is open, it offers "No pages", so that the keeper gets the whole handbook.
- A list from before first ticks were recorded counts as having had one if it was ticked then.

Inspections:
- A page number has at most one finding: missing, unusable or another sheet. What agrees with the recorded revision is no finding.
- A check code is six characters, from 0 to 9 and A to F, in either case. Anything else is refused, as a slip in typing.
- A code means the one published wording of its number that has it. If none or several do, the sheet is unusable, even if the recorded wording is one of them. A wording that was published twice counts once.
- Codes are judged by the revisions that the inspector's screen had when they pressed Save. A code that's filled in from the last inspection is judged afresh.
- A stray sheet's number has to have been published, in any revision. One that's only in the draft is refused.
- An inspection begins when its screen opens, and a reload carries on with one that has unsaved entries. If it has been overtaken by then, they're listed above a new one. Starting again drops them, and fills in the present findings.
- A retired binder, or one with "No pages", can't be inspected and is never due. For any other, the 180 days are of 24 hours each, and count from when it was added if it has never been inspected.

People and mail:
- A commander changes their own name under their account, and anyone's under People. A keeper is told to ask a commander. A log entry or a revision from before names were saved with them shows its author's present name.
- Disabling a commander, or making them a keeper, withdraws every unaccepted invitation that they were the last to send, and nothing brings those back. People shows them first, and does nothing if they've changed meanwhile. A direct call that doesn't say which were shown withdraws whichever there are. An invitation from before senders were recorded is nobody's, so it stays.
- Disabling someone, or withdrawing their invitation, leaves their binders with no keeper.
- Publishing mails each keeper a list of their binders that are behind.
- A keeper is also mailed if someone else saves an inspection with findings. If that mail is delayed, it goes to whoever keeps the binder by then, and is dropped if the binder has no findings left or is retired.
