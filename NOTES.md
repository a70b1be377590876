# Notes

## Open questions
- **May a list be closed on someone's word that the binder is untouched?** A keeper can untick every page, or work from a printout, and then put the list away. A commander can correct a half-swapped binder to any revision. Both are warned, but if they're wrong, the next list can leave a withdrawn sheet in a binder that's called up to date. The alternative is to send the whole handbook after any list that was ever ticked.
- **May a keeper change their own name?** They can, even to "Commander" or another keeper's, and the log then shows the new name on their old confirmations. The alternative is that only a commander changes names, or that the log keeps the name of the day.
- **Should a commander's invitations end when they're disabled?** They don't, so one who is about to leave can invite a second address of their own as a commander. It's listed under People, where another commander can withdraw it.
- **Are long or look-alike page numbers acceptable?** Each page that's inserted straight after the same one gets a longer number: 7A, 7.1, 7.0A, and by the tenth 7.0.0.0.0.1. And 12I and 12O can be misread as 121 and 120. A published number can't change, so any other scheme should come soon.
- **Is smaller type better than refusing a page?** We shrink a page that wouldn't fit, and the editor doesn't say so. A full form of dotted lines comes out at about 8.5 points, and a page of nothing but the widest symbols at about 5.
- **Are pages printed on one side?** We assume so, and each page is one sheet of A4. If they were printed on both sides, a changed page would bring its unchanged back with it.
- **Should a printed page show its revision?** It doesn't. A page that's changed and then changed back stays in a binder that missed both changes, so two correct binders would disagree. It shows a check code instead, which depends only on its number and its words.
- **Is there just one commander?** A commander may make others, such as a deputy. They share one draft.
- **Are the Polish terms the brigade's own?** We use *wydanie* for a revision, *projekt* for the draft, *opiekun* for a keeper and *dowódca* for the commander. No Polish speaker has checked the translation.

## Rules that must always hold
Who may see and do what:
- A visitor sees nothing. People join only when a commander invites them.
- A keeper reads every published revision, and sees the binders that they keep and no others.
- Only a commander sees the draft, edits it or publishes it.
- A commander sees every binder. Only a commander adds one, gives it a keeper, retires it or corrects its record.
- Only a binder's keeper opens its list, ticks it, puts it away or confirms it. A commander may be a keeper too.

The handbook:
- A page keeps its number for good. An inserted page gets a number between its neighbors', such as 12A, and a number that has been published never goes to another page.
- Unsaved typing never goes into the editor of another page that takes its number, on any device. If someone else removes its page, it can still be read and copied at that page's address.
- A revision is exactly the draft that the commander reviewed.
- A published revision never changes.

The binders:
- Following a list turns the recorded binder into exactly that list's revision, however many it has missed.
- A page that ends up unchanged is never reissued, even if it was changed in between.
- A list leads forward, to a published revision, and doesn't change while its keeper is following it.
- A list that has a tick on it is only closed by a confirmation or a correction.
- A confirmation records the revision that the keeper was shown, even if another has been published since. It changes no other binder.
- A binder is never recorded at a revision that hasn't been published.
- Each change to a binder's recorded revision is logged with who made it, and the log is never rewritten.

## Other rules that a user would notice
- Pages are filed as 12, 12.1, 12A, 12A1, 12B, 13. So a page between 12A and 12B is 12A1, one between 12 and 12A is 12.1, and one before page 1 is 0A.
- A page has a title and up to 40 lines of plain text. A long line counts once for each 80 characters, where a capital is one and a half.
- A page that wouldn't fit on its sheet at 10.5 points, such as a form full of dotted lines, is printed in smaller type.
- What can't be seen on paper isn't a change: spaces of any kind at the end of a line, blank lines at the end, invisible characters such as a soft hyphen, or how a letter such as "ż" is encoded. A no-break space inside a line is a change, since it can move a word to the next.
- A revision needs a note, and at least one page that differs from the last revision.
- A binder is added as empty, or as holding a published revision. No two at a station have the same name, counting retired ones.
- A binder is retired and never deleted. Its keeper no longer sees it, and it isn't counted as behind.
- Disabling someone, or withdrawing their invitation, leaves their binders with no keeper.
- A keeper opens a list before they see it. It stays open on every device, and for a new keeper, until it's confirmed or put away. It can be put away only while nothing on it is ticked.
- A keeper may confirm without ticking every page, since they may have worked from a printout.
- A binder whose missed revisions cancel out still counts as behind, until its keeper confirms the empty list.
- A commander's correction needs a reason, and closes any open list. If there is one, it offers "No pages", so that the keeper gets the whole handbook.
- Publishing mails each keeper a list of their binders that are behind.
