# Notes

## Open questions
None.

## Rules that must always hold
Who may see and do what:
- A visitor sees nothing. People join only when a commander invites them.
- A keeper reads every published revision, and sees the binders that they keep and no others.
- Only a commander sees the draft, edits it or publishes it.
- A commander sees every binder. Only a commander adds one, gives it a keeper, retires it or corrects its record.
- Only a commander changes a name, and no such change alters a log entry or a revision that was saved with its author's name.
- Nobody joins by an invitation whose recorded sender has since stopped being a commander or been disabled.
- Only a binder's keeper opens its list, ticks it, puts it away or confirms it. A commander may be a keeper too.

The handbook:
- A page keeps its number for good. An inserted page gets a number between its neighbors', such as 12A, and a number that has been published never goes to another page.
- Unsaved typing never goes into the editor of another page that takes its number, on any device. If someone else removes its page, it can still be read and copied at that page's address.
- A revision is exactly the draft that the commander reviewed.
- A published revision never changes.

The binders:
- Following a list turns the recorded binder into exactly that list's revision, however many it has missed.
- A page that ends up unchanged is never reissued, even if it was changed in between.
- A list leads forward, to a published revision, and doesn't change while its keeper is following it.
- A list that has ever had a tick is closed only by a confirmation or a commander's correction.
- A confirmation records the revision that the keeper was shown, even if another has been published since. It changes no other binder.
- A binder is never recorded at a revision that hasn't been published.
- Each change to a binder's recorded revision is logged with who made it, and the log is never rewritten.

## Other rules that a user would notice
- Pages are filed as 12, 12.1, 12A, 12A1, 12B, 13. So a page between 12A and 12B is 12A1, one between 12 and 12A is 12.1, and one before page 1 is 0A.
- A new number skips the letters I and O, which read as 1 and 0. An older number that has one stays, and a new one may build on it, as in 12I1. A number may be long.
- A page is one side of A4, and shows a check code and no revision. All the commanders share one draft.
- A page has a title and up to 40 lines of plain text. A long line counts once for each 80 characters, where a capital is one and a half.
- A page that wouldn't fit on its sheet at 10.5 points, such as a form full of dotted lines, is printed in smaller type, and the editor gives the size while it's typed. Each step down is 5%, so the smallest that's accepted is 8.1 points.
- A new wording that would need type below 8 points, by the program's estimate, is refused, even if only its title is new. One that's already in the draft, or that its page has been published with, prints as before, and can be published, put back, restored or typed again.
- What can't be seen on paper isn't a change: spaces of any kind at the end of a line, blank lines at the end, invisible characters such as a soft hyphen, or how a letter such as "ż" is encoded. A no-break space inside a line is a change, since it can move a word to the next.
- A revision needs a note, and at least one page that differs from the last revision.
- A binder is added as empty, or as holding a published revision. No two at a station have the same name, counting retired ones.
- A binder is retired and never deleted. Its keeper no longer sees it, and it isn't counted as behind.
- A commander changes their own name under their account, and anyone's under People. A keeper is told to ask a commander.
- A log entry or a revision shows the name that its author had at the time. One from before names were saved with them shows the present name.
- Disabling a commander, or making them a keeper, withdraws every unaccepted invitation that they were the last to send, and nothing brings those back. People shows them first, and does nothing if they've changed meanwhile. A direct call that doesn't say which were shown withdraws whichever there are. An invitation from before senders were recorded stays.
- Disabling someone, or withdrawing their invitation, leaves their binders with no keeper.
- A keeper opens a list before they see it. It stays open on every device, and for a new keeper, until it's confirmed or put away. It can be put away only if it has never had a tick. Ticks can still be taken off. A list from before this was recorded counts as started if it had a tick then.
- A keeper may confirm without ticking every page, since they may have worked from a printout.
- A binder whose missed revisions cancel out still counts as behind, until its keeper confirms the empty list.
- A commander's correction needs a reason, and closes any open list. If there is one, it offers "No pages", so that the keeper gets the whole handbook.
- Publishing mails each keeper a list of their binders that are behind.
