# Notes

## Open questions
- Should a list also take out any sheet at a number where an inspection found another sheet? The Contents invites a reprint there too. A keeper who swaps that sheet by hand is later told to take out a code that's no longer in the binder, so the reprint can stay in. For now only missing and unusable numbers are cleared.

## Rules that must always hold
Who may see and do what:
- A visitor sees nothing. People join only when a commander invites them.
- A keeper reads every published revision, and sees the binders that they keep and no others.
- Only a commander sees the draft, edits it or publishes it.
- A commander sees every binder. Only a commander adds one, gives it a keeper, retires it or corrects its record.
- Only a commander changes a name, and no such change alters a log entry or a revision that was saved with its author's name.
- Nobody joins by an invitation whose recorded sender has since stopped being a commander or been disabled.
- Only a binder's keeper opens its list, ticks it, puts it away or confirms it. A commander may be a keeper too.
- Only a binder's keeper or a commander inspects it, or learns of its findings. Only a commander saves an inspection while a list is open.

The screens:
- Changing the language changes nothing else.

The handbook:
- A page keeps its number for good. An inserted page gets a number between its neighbors', such as 12A, and a number that has been published never goes to another page.
- A page that's added with a typed number gets exactly that number, and no other page changes.
- The draft never has two pages with one number, even if two commanders add them at once.
- Unsaved typing never goes into the editor of another page that takes its number, on any device. If someone else removes its page, it can still be read and copied at that page's address.
- A revision is exactly the draft that the commander reviewed.
- A published revision never changes.

The binders:
- The recorded binder is its revision, with its findings laid over it. Following a list turns that into exactly the list's revision, however many it has missed, and even if a sheet that was found missing has been filed again. It touches no sheet that's recorded as right.
- A page that ends up unchanged is never reissued, even if it was changed in between, unless an inspection found its sheet missing or wrong.
- A page that differs only by dropped characters is never reissued. README.md says which those are, and gives the limit.
- A list leads forward, to a published revision, or to the binder's own if it has findings. It doesn't change while its keeper is following it, except that one from an older release gains the lines for its missing pages, and keeps its ticks.
- A list that has ever had a tick is closed only by a confirmation or a commander's correction. A commander's inspection that closes a list counts as a correction.
- A tick, confirmation or putting away is refused if it's meant for a list from before the latest inspection, or for findings that have since been cleared.
- A confirmation records the revision that the keeper was shown, even if another has been published since. It changes no other binder.
- A binder is never recorded at a revision that hasn't been published.
- A binder with findings is never called up to date. Only a logged inspection replaces them, and only a logged confirmation or correction clears them.
- An inspection never changes the recorded revision, and no later publication alters what it found.
- An inspection is refused if, after it began, the binder was confirmed, corrected or inspected, or got a list that's still open.
- Each change to a binder's recorded revision, and each inspection with its findings, is logged with who made it, and the log is never rewritten.

## Other rules that a user would notice
- Pages are filed as 12, 12.1, 12A, 12A1, 12B, 13. So a page between 12A and 12B is 12A1, one between 12 and 12A is 12.1, and one before page 1 is 0A.
- A commander may type a new page's number: 1 to 9999 with no leading zero, and then at most one letter from A to Z, other than I or O. Spaces of any kind around it are dropped, and a small letter becomes a capital. With none typed, the page is numbered by its place, and may fill a gap.
- A half-written page comes back with the place that its form last showed, unless "Insert a page after" gives a new one. One that's begun at the end, with no place chosen, stays at the end for as long as its form is open.
- A place is a page number, so it's gone while the draft has no page with that number. Typing that an older release kept has no place. In either case the form says so, and adds nothing until it's given a place or a number.
- A typed number decides where its page is filed, so "Place" is switched off, and is ignored even if it names a page that has gone.
- A typed number that the draft has is refused, with the title of the page that's there. One that has been published is refused too, even once its page is removed, since other sheets may still say "see page 13". One whose page was removed before it was ever published is free again.
- An automatic number skips the letters I and O, which read as 1 and 0. An older number that has one stays, and a new one may build on it, as in 12I1. A number may be long.
- A page is one side of A4, and shows a check code and no revision. All the commanders share one draft.
- A page has a title and up to 40 lines of plain text. A long line counts once for each 80 characters, where a capital from A to Z is one and a half, and any other, such as Ż, is one.
- A page that wouldn't fit on its sheet at 10.5 points, such as a form full of dotted lines, is printed in smaller type, and the editor gives the size while it's typed. Each step down is 5%, so the smallest that's accepted is 8.1 points.
- A new wording that would need type below 8 points, by the program's estimate, is refused, even if only its title is new. One that's already in the draft, or that its page has been published with, prints as before, and can be published, put back, restored or typed again.
- What can't be seen on paper isn't a change: spaces of any kind at the end of a line, blank lines at the end, invisible characters such as a soft hyphen, or how a letter such as "ż" is encoded. A no-break space inside a line is a change, since it can move a word to the next.
- Restoring a wording that reads the same as the latest revision's is no change. If an older release left such a wording in the draft, publishing is refused until that page's changes are undone or it's saved again.
- A revision needs a note, and at least one page that differs from the last revision.
- A binder is added as empty, or as holding a published revision. No two at a station have the same name, counting retired ones.
- A binder is retired and never deleted. Its keeper no longer sees it, and it isn't counted as behind.
- A commander changes their own name under their account, and anyone's under People. A keeper is told to ask a commander.
- A log entry or a revision shows the name that its author had at the time. One from before names were saved with them shows the present name.
- Disabling a commander, or making them a keeper, withdraws every unaccepted invitation that they were the last to send, and nothing brings those back. People shows them first, and does nothing if they've changed meanwhile. A direct call that doesn't say which were shown withdraws whichever there are. An invitation from before senders were recorded stays.
- Disabling someone, or withdrawing their invitation, leaves their binders with no keeper.
- A keeper opens a list before they see it. It stays open on every device, and for a new keeper, until it's confirmed or put away. It can be put away only if it has never had a tick. Ticks can still be taken off. A list from before this was recorded counts as started if it had a tick then.
- While no list is open, a commander sees a preview. Its printout says so at the top, and that no page may be moved until the keeper has opened a list. Its new sheets print as any others do.
- A keeper may confirm without ticking every page, since they may have worked from a printout.
- A binder whose missed revisions cancel out still counts as behind, until its keeper confirms the empty list.
- A commander's correction needs a reason, and closes any open list. If there is one, it offers "No pages", so that the keeper gets the whole handbook. It may name the same revision only if there's an open list or a finding, and is stopped if the binder has been inspected since the commander saw it.
- Publishing mails each keeper a list of their binders that are behind.
- A page number has at most one finding: missing, unusable or another sheet. What agrees with the recorded revision is no finding.
- A check code is six characters, from 0 to 9 and A to F, in either case. Anything else is refused, as a slip in typing.
- A code means the one published wording of its number that has it. If none or several do, the sheet is unusable, even if the recorded wording is one of them. A wording that was published twice counts once.
- Codes are judged by the revisions that the inspector's screen had when they pressed Save. A code that's filled in from the last inspection is judged afresh.
- A stray sheet's number has to have been published, in any revision. One that's only in the draft is refused like any other.
- An inspection begins when its screen opens, and a reload carries on with one that has unsaved entries. If it has been overtaken by then, they're listed above a new one. Starting again drops them, and fills in the present findings.
- A retired binder, or one with "No pages", can't be inspected and is never due. Any other is due 180 times 24 hours after its last inspection, or after it was added if it has had none.
- For each number that was found missing, a list first takes out any sheet that has it, even if the list's revision has no such page. A missing or unusable number counts as one page out, however many sheets have it. A step is marked as coming from a finding if its number has one.
- The keeper is mailed if someone else saves an inspection with findings. A mail that's delayed goes to whoever keeps the binder by then, and is dropped if it has no findings left or is retired.
