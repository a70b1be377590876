# Rescue Binder

A handbook tracker for a mine rescue brigade, in Polish and English. It tells each station exactly which pages to take out of its paper binder and which to put in, however many revisions it has missed.

- **The commander** edits a private draft, where an inserted page gets a number such as 12A or the one that they type, and then reviews and publishes it. They see how far behind every binder is, and can correct a record that's wrong.
- **A keeper** is mailed, opens one combined list, prints it with the new sheets, ticks it off and confirms. An open list stays the same on every device, whatever is published meanwhile.
- **A keeper or a commander** inspects a binder, and marks the sheets that are missing, unusable or wrong. It then needs repair, and its next list mends just those. A binder is marked due 180 days after its last inspection.
- **Everyone** can read, search and reprint any revision. Each sheet has a check code, so a binder can be checked against its list of contents.

## Characters that can't be seen
A page that differs only by these is never reissued. When a title or a text is saved:
- A vertical tab, U+2028 and U+2029 count as spaces. Other control characters are dropped, except tabs and line ends.
- Joiners and variation selectors are dropped, unless they're part of an emoji such as ⚠️ or 🧑‍🚒. Other invisible characters, such as a soft hyphen, are dropped too, and so are spaces at the end of a line.

Blank lines at the end are dropped as well, and it makes no difference how a letter such as "ż" is encoded.

The limit is that this goes by characters, and not by how a page looks. A tab in a text differs from spaces, and so does a no-break space. A selector or a joiner in an emoji counts even where it doesn't change the picture. Published pages keep their text and their codes, so two wordings that an older release saved and that have both been published are still different sheets.

## When to inspect a binder
- After a backup is restored, inspect every binder, since a revision's number may be used again.
- Whoever moves a sheet without a list should inspect the binder again.

## Starting it

    ADMIN_EMAIL=you@example.com ADMIN_PASSWORD=a-long-password stet run --watch

Open http://127.0.0.1:8081 and sign in as that first commander. Write some pages under Draft and publish them, invite the keepers under People, and add their binders. `stet run` prints the mail that it would send. It needs Node 22.15 or later.

Start reading at src/swap_list.stet, which works out a list, and src/swaps.stet, where a keeper follows one. src/inspections.stet saves findings, and src/recorded_pages.stet lays them over a revision. src/state.stet has the data and its rules, src/access.stet says who may do what, and the page is in site/. NOTES.md has the rules in plain words.

## What's proved
By `stet prove --thorough`. Three limits apply to all of it:
- **The proofs are about the server, and not the screens.** That a screen shows the server's answer, and sends back the list, review, place or inspection that the person had in front of them, is at most tested.
- **They're about a binder's record, and not its paper.** Findings rest on the inspector's word. A confirmation, a correction, the revision that a binder is added with, and putting away a list that was never ticked rest on a person's word too. If any of those is wrong, a withdrawn sheet can stay in a binder that's called up to date.
- They trust the store's own code, and that sign-in finds the right person and role. They don't rule out a call that panics, except for a confirmation.

**Lists** (src/swaps.stet)
- A binder's record is its revision, plus whatever an inspection found to differ. Following a list turns that into exactly the list's revision. That holds whatever paper is at a number that was found missing or unusable, since every sheet with that number is taken out.
- No sheet that's recorded as right is on a list, and no page is on it twice. "Right" means that its saved text is the same. Dropping characters that can't be seen, before a page is saved, is only tested.
- A list is in filing order, has just the ticks that were saved, and marks just the pages that have findings. Each "after page 12" names the page just before the new sheet. Its count of pages is only tested.
- A list leads forward to a published revision, or to the binder's own if it has findings. While it's open, it doesn't change, and its keeper always gets it.
- Only its keeper opens a list, ticks it or puts it away. They can always open one if the binder needs it and none is open, tick or untick its pages, and put it away if it has never had a tick.
- Once a list has had a tick, only a confirmation, or a commander's correction or inspection, closes it.

**Confirmations** (src/swaps.stet)
- A keeper's confirmation of their open list is always accepted, and no other is.
- It records that list's revision, whatever has been published since, clears the findings, and leaves every other binder alone.

**Inspections** (src/inspections.stet, src/state.stet and share/findings.stet)
- Only its keeper or a commander inspects a binder, and only a commander while a list is open. Nobody inspects one that's retired or has "No pages". An inspection leaves the recorded revision and every other binder alone.
- An inspection is refused if, after it began, the binder was confirmed, corrected or inspected, or got a list that's still open. Ticks made meanwhile don't stop it. That it's accepted otherwise is only tested.
- Every change to the findings is logged, with who made it. An inspection's entry has its findings, and a confirmation or a correction leaves none.
- A tick, confirmation or putting away is refused if it's for a list from before the latest inspection, or for findings that have been cleared.
- A finding is only saved for a number that the inspector marked. Only a page of the recorded revision can be missing, and "another sheet" is always a different published wording of that number. That every mark is saved, and as what the inspector chose or typed, is only tested.
- A check code means the one wording that has it, and the sheet is unusable if none or several do. Gathering a number's wordings, saving that answer, and refusing a number that was never published are only tested.

**Revisions** (src/publishing.stet and src/history.stet)
- A review has every change that the draft makes and no other, each against the published wording. Publishing is refused if the draft has been edited since the review, or has nothing new.
- A new revision never replaces a page of the one before with a wording that reads the same once unseen characters are dropped. Which characters those are is only tested.
- A revision is exactly the draft that was reviewed, and never changes.
- Anyone who is signed in can read any page of any revision, and is told truly whether that wording is still current. The list of contents and the search are only tested.

**Page numbers** (src/draft.stet and src/numbering.stet)
- A new page's number isn't in the draft, and has never been published. So two pages never have one number, and neither is overwritten.
- A page with a typed number gets exactly that number, without the spaces around it and with its letter as a capital.
- A typed number is refused if the draft has it, if it has been published, or if it isn't 1 to 9999 with no leading zero and at most one letter other than I or O. Every other number passes that check. That the page is then added, what a refusal says, and that it changes nothing, are only tested.
- An automatic number is filed straight after the page that's sent as its place. It has no I or O, unless it builds on a number that has one, as 12I1 does. That one is always found is only tested, and it may be long.
- Adding, editing, removing or restoring a page leaves every other as it was. That the page itself is saved as it was typed is only tested.
- A page is only restored from a revision that has been published, and a published number only returns to the draft with a wording that it has had. A commander can still rewrite that page completely.

**Small type** (src/draft.stet)
- Adding or editing a page never saves a wording that the program judges too small to read, unless that page has it already or has been published with it. The judgment itself (below 8 points, in share/sheet_fit.stet) is only tested, and so is accepting every other wording.

**Names and invitations** (src/state.stet and src/people.stet)
- Only a commander changes a name. A log entry or a revision keeps the name that its author had at the time, unless it's from before names were saved with them.
- Withdrawing a commander's invitations picks all of theirs, and nobody else's. That this happens when they're disabled or made a keeper is checked at run time, and that the links then stop working is only tested.

**Binders** (src/overview.stet and src/binders.stet)
- The overview says truly how many revisions each binder is behind, since when, and how many pages go out and in, allowing for its findings. It also says truly what those are, when it was last inspected and whether it's due. Its order, its totals, the keepers' names and an open list's progress are only tested.
- A binder that's behind or has a finding is never called up to date.
- A binder is empty or at a published revision. Each change of that is logged with who made it, and the log is never rewritten. That a reader gets every entry of the log is only tested.
- A new name or keeper leaves a binder's revision and its list alone.
- A correction is refused if the binder's revision, its findings or the revision of its open list isn't what the commander saw. The server doesn't compare the ticks.

**Who may see and do what** (src/state.stet and src/privacy.stet)
- Only a commander edits the draft, publishes or manages binders. A commander sees every binder, and a keeper sees just their own that aren't retired.
- No query that's open to keepers tells them anything about the draft or about another's binder, even by a refusal. That goes for its log too, except that of their own log it's only proved that each entry is their binder's. test/private_queries.py fails if the proofs leave such a query out.
- That a keeper can't call a commander's queries is only tested. The proofs don't cover timing, mail, or what's said when a change is refused.

The compiler checks that only one function can read a page of the draft, and that no change skips the rules' proofs.

## What's checked at run time
- Each named rule in `State.rules` is checked at every change. Two of them aren't proved too: that each unaccepted invitation's recorded sender is a commander who isn't disabled, and that the record only changes when the invitation is sent again, accepted or withdrawn.
- Each publication is compared with the draft once more before it's saved. That a fair one gets through that check is only tested.
- A server doesn't start on rows from another release unless they agree with each other, as src/validity.stet says. The proofs rest on that.

## What's only tested
Everything else, by `stet test --thorough --scripts`. That includes accounts, that a visitor sees nothing, that a keeper can't call a commander's queries, that a commander's fair edits are accepted, which differences in a text don't count as changes, races and crashes, the mail, the printouts and all that the screens show.
- src/paper_model.tests follows the real server's lists with a pile of paper of its own, through generated histories, with typed numbers and automatic ones. It also loses, soaks and leaves in sheets, inspects the pile, and files missing sheets again.
- src/register_model.tests compares the server with a plain register, while three people work on two binders.
- src/unsaved_typing.tests gives a page's number to another while someone has typing in it, and checks that the typing stays out of the new page's editor. A save that's already on its way is refused too, unless the new page reads exactly as the old one did.
- src/places.tests leaves a half-written page's form in generated ways, and checks that its place comes back.
- src/language.tests presses PL and EN on every screen, and checks that nothing else changes.
- src/access.tests plays a scene with and without a secret, and compares what an outsider is sent, by mutations too.
- test/older_data.py starts the built server on data from before inspections, and confirms a list that was open in it.

The size of type that keeps a page on one sheet is an estimate, from the widths of Arial's letters. src/printing.tests measures full pages of every letter and common symbol, in Chromium only. That an inspection's choices can be read whole is tested there too, against widths that were measured by hand.

## Stet's parts
The page uses the starter's look, data_table, diff_view, dialog, toasts, tabs, menus, avatar and icons. It leaves out sortable, since a page never moves once it's numbered; tree_view, since the pages are one flat list; panes, since the look's `split` already suits a phone; and combobox, since a plain select is enough for a brigade's keepers. An inspection is a form with a row for each page, so it's a plain list and not a data_table.

After changing any wording, run `stet build`, which lists what site/catalogs/pl.json lacks.

## Putting it online
Stet's pages are experimental.

For a hosting service, run `stet release --verify --target x86_64-linux-gnu` and then `stet deploy docker`, which adds a Dockerfile and out/backup. Ship everything in out/, and give it these settings. `stet doc DEPLOY BACKUPS` has the rest.
- HOST=0.0.0.0 serves other machines, and PORT is 8080 by default. HOSTS lists the names that people call it by, separated by commas, such as notes.example.com or a router's nas.lan or nas.fritz.box. The server refuses any other, apart from an address or a local name such as localhost.
- STET_BEHIND_PROXY=https says that a proxy in front of it handles TLS. With no proxy, as on a local network, set it to `none`. Passwords and cookies then travel unencrypted.
- DATA is the folder that it saves in, which has to be on a disk that lasts. After the first start, set DATA_THERE=1, so that it won't start empty if that disk is missing. Back it up with `out/backup --from FOLDER --to NEW_FOLDER`, and never with cp.
- ADMIN_EMAIL and ADMIN_PASSWORD add a commander. Use an address that's yours, since its mail can reset the password. If no commander can sign in, a new address adds another. Commanders can demote or disable each other, which withdraws their unaccepted invitations.
- SMTP is the mail relay's HOST:PORT, and SMTP_LOGIN is user:password@HOST if it needs a login. MAIL_FROM is the sender's address, and SITE_URL is where a mail's links lead.
