# Rescue Binder

A handbook tracker for a mine rescue brigade, in Polish and English. It tells each station exactly which pages to take out of its paper binder and which to put in, however many revisions it has missed.

- **The commander** edits a private draft, where an inserted page gets a number such as 12A or the one that they type, and then reviews and publishes it. They see how far behind every binder is, and can correct a record that's wrong.
- **A keeper** is mailed, opens one combined list, prints it with the new sheets, ticks it off and confirms. An open list stays the same on every device, whatever is published meanwhile.
- **A keeper or a commander** inspects a binder, and marks the sheets that are missing, unusable or wrong. It then needs repair, and its next list mends just those. A binder is marked due 180 days after its last inspection.
- **Everyone** can read, search and reprint any revision. Each sheet has a check code, so a binder can be checked against its list of contents.

## Starting it

    ADMIN_EMAIL=you@example.com ADMIN_PASSWORD=a-long-password stet run --watch

Open http://127.0.0.1:8081 and sign in as that first commander. Write some pages under Draft and publish them, invite the keepers under People, and add their binders. `stet run` prints the mail that it would send. It needs Node 22.15 or later.

Start reading at src/swap_list.stet, which works out a list, and src/swaps.stet, where a keeper follows one. src/inspections.stet saves findings, and src/recorded_pages.stet lays them over a revision. src/state.stet has the data and its rules, src/access.stet says who may do what, and the page is in site/. NOTES.md has the rules in plain words.

## What's proved
By `stet prove --thorough`. The proofs are about the server's queries and mutations, and stop short of the page. They're about a binder's record, and can't tell whether its paper agrees. They take the store's own code on trust, and that sign-in finds the right person and role. Apart from a confirmation's, they say nothing of a call that panics.

**Lists** (src/swaps.stet)
- A keeper always gets their open list, which goes from the recorded binder to the revision that they opened. The recorded binder is its revision with its findings laid over it, and following the list turns that into exactly the other revision. A missing sheet isn't taken out, and every sheet of an unusable number is.
- No sheet that's already right is on it, and no page is on it twice. It's in filing order, has just the ticks that were saved, and marks just the pages that have findings. Each "after page 12" hint names the page that comes just before the new sheet in that revision. Its count of pages is only tested.
- An open list leads forward to a published revision, or to the binder's own if it has findings. Its revisions and the findings never change while it's open. Only its keeper opens it, ticks it or puts it away. Once it has had a tick, only a confirmation or a commander's correction or inspection closes it, though its keeper can take the ticks off again.
- **Three things still rest on a person's word:** putting away a list that was never ticked, a commander's correction, and an inspection. **Findings rest on the inspector's word,** and nothing checks them against the paper. If a sheet has been swapped all the same, the revision that's chosen is wrong, or a sheet is overlooked, the next list can leave a withdrawn sheet in a binder that's called up to date.

**Confirmations** (src/swaps.stet)
- Only its keeper's confirmation of the open list is accepted. That one never panics, and is never refused. Nor is a fair request to open a list, tick it or put it away ever refused.
- It records the revision of the list that the keeper sent back, whatever has been published since, clears the findings, and leaves every other binder alone. That the screen sends back the list that it showed is only tested.

**Inspections** (src/inspections.stet, src/state.stet and share/findings.stet)
- Only its keeper or a commander inspects a binder, and only a commander while a list is open. Nobody inspects one that's retired or has "No pages". An inspection leaves the recorded revision and every other binder alone.
- A save is refused if anything has been logged for the binder since the beginning that it names, or another list is open. That the screen names the true beginning, even after a reload, and that a fair save is accepted, are only tested.
- Findings only change along with a log entry by whoever changed them. An inspection's entry has the findings that it left, and a confirmation or a correction leaves none.
- A tick, confirmation or putting away is refused if it names a list from before the latest inspection, or for findings that have been cleared.
- Each finding is of a number that the inspector marked. Only a page of the recorded revision is saved as missing. Another sheet is saved as a published wording of its number, which isn't the recorded one. That every marked difference is saved is only tested.
- Given a number's wordings, a code means the one that has it, and is unusable if none or several do. Gathering those wordings, and refusing a number that was never published, are only tested.

**Revisions** (src/publishing.stet and src/history.stet)
- A review shows every change that the draft makes and no other, each against the published wording. Publishing is refused if the draft has been edited since, or has nothing new. That the screen sends back the version that it showed is only tested.
- The new revision reads back as exactly that draft, and no later change alters what it reads back as. Anyone who is signed in gets that wording when they ask for a page, and is told truly whether it's still the current one. The list of contents and the search are only tested.

**Page numbers** (src/draft.stet and src/numbering.stet)
- A new page's number isn't in the draft, and has never been published. So two pages never have one number, and neither is overwritten.
- A page with a typed number gets just that, without the spaces around it and with its letter as a capital. The number is only refused if the draft has it, if it has been published, or if it isn't 1 to 9999 with no leading zero and at most one letter other than I or O. It's always refused then. What a refusal says, that it changes nothing, and that a fair page with such a number is saved, are only tested.
- An automatic number is filed straight after the page that was chosen. No two positions are written as one number. It has no I or O, unless it builds on the number before it, as 12I1 does. That a number is always found is only tested, and it may be a long one.
- Adding, editing, removing or restoring a page leaves every other as it was. A published number only returns to the draft with a wording that it has had. Nothing stops a commander from rewriting a page completely. That a page is saved as it was typed is only tested.

**Small type** (src/draft.stet)
- Adding or editing a page never saves a wording that share/sheet_fit.stet calls illegible, unless that page has it already or has been published with it. That this means below 8 points, and that every other wording is accepted, are only tested.

**Names and invitations** (src/state.stet and src/people.stet)
- Only a commander changes a name. Each new log entry and revision is saved with the name that its author has then, is never rewritten, and is given out with that name. One from an older release has no name saved, and shows the present one.
- Withdrawing a commander's invitations strikes every one of theirs off the record of senders, and nobody else's. That their links then stop working is only tested.

**Binders** (src/overview.stet and src/binders.stet)
- The overview says truly how many revisions each binder is behind, since when, and how many pages go out and in, allowing for its findings. It gives those, the last inspection and whether another is due, and never calls a binder up to date that's behind or has a finding. That the screens and their totals go by that is only tested. Its order, its keepers' names and an open list's progress are only tested too.
- A binder is empty or at a published revision. Each change of that is logged with the account that made it, and the log is never rewritten. A new name or keeper leaves its revision and its list alone, and a correction only replaces the record that the commander saw.

**Who may see and do what** (src/state.stet and src/privacy.stet)
- Only a commander edits the draft, publishes or manages binders. A commander sees every binder, and a keeper sees just their own that aren't retired.
- No reply to a keeper's query, not even a refusal, depends on the draft or on another's binder. Nor does one depend on another binder's log, though of their own log it's only proved that each entry is their binder's.
- That covers the queries that are listed in src/privacy.stet, and test/private_queries.py fails until a new one is added there. The proofs don't cover timing, mail, or what a mutation's refusal says.

The compiler checks that only one function can read a page of the draft, and that no change skips the rules' proofs.

## What's checked at run time
- Each named rule in `State.rules` is checked at every change. Two of them aren't proved too: that each unaccepted invitation's recorded sender is a commander who isn't disabled, and that the record only changes when the invitation is sent again, accepted or withdrawn.
- Each publication is compared with the draft once more before it's saved. That a fair one gets through that check is only tested.
- A server doesn't start on rows from another release unless they agree with each other, as src/validity.stet says. The proofs rest on that.

## What's only tested
Everything else, by `stet test --thorough --scripts`. That includes accounts, that a visitor sees nothing, that a keeper can't call a commander's queries, that a commander's fair edits are accepted, which differences in a text don't count as changes, races and crashes, the mail, the printouts and all that the screens show.
- src/paper_model.tests follows the real server's lists with a pile of paper of its own, through generated histories, with typed numbers and automatic ones. It also loses, soaks and leaves in sheets, and inspects the pile.
- src/register_model.tests compares the server with a plain register, while three people work on two binders.
- src/unsaved_typing.tests gives a page's number to another while someone has typing in it, and checks that the typing stays out of the new page's editor. A save that's already on its way is refused too, unless the new page reads exactly as the old one did.
- src/access.tests plays a scene with and without a secret, and compares what an outsider is sent, by mutations too.
- test/older_data.py starts the built server on data from before inspections, and confirms a list that was open in it.

The size of type that keeps a page on one sheet is an estimate, from the widths of Arial's letters. src/printing.tests measures full pages of every letter and common symbol, in Chromium only. That an inspection's choices can be read whole is tested there too, against widths that were measured by hand.

## Stet's parts
The page uses the starter's look, data_table, diff_view, dialog, toasts, tabs, menus, avatar and icons. It leaves out sortable, since a page never moves once it's numbered; tree_view, since the pages are one flat list; panes, since the look's `split` already suits a phone; and combobox, since a plain select is enough for a brigade's keepers. An inspection is a form with a row for each page, so it's a plain list and not a data_table.

After changing any wording, run `stet build`, which lists what site/catalogs/pl.json lacks.

## Putting it online
Stet's pages are experimental.

For a hosting service, run `stet release --verify --target x86_64-linux-gnu` and then `stet deploy docker`, which adds a Dockerfile and out/backup. Ship everything in out/, and give it these settings. `stet doc DEPLOY BACKUPS` has the rest.
- HOST=0.0.0.0 serves other machines, and PORT is 8080 by default. HOSTS lists the names that people call it by, separated by commas, such as notes.example.com or a router's nas.lan or nas.fritz.box. The server refuses any other, apart from an address or a local name such as localhost.
- STET_BEHIND_PROXY=https says that a proxy in front of it handles TLS. With no proxy, as on a local network, set it to `none`. Passwords and cookies then travel unencrypted.
- DATA is the folder that it saves in, which has to be on a disk that lasts. After the first start, set DATA_THERE=1, so that it won't start empty if that disk is missing. Back it up with `out/backup --from FOLDER --to NEW_FOLDER`, and never with cp.
- ADMIN_EMAIL and ADMIN_PASSWORD add a commander. Use an address that's yours, since its mail can reset the password. If no commander can sign in, a new address adds another. Commanders can demote or disable each other, which withdraws their unaccepted invitations.
- SMTP is the mail relay's HOST:PORT, and SMTP_LOGIN is user:password@HOST if it needs a login. MAIL_FROM is the sender's address, and SITE_URL is where a mail's links lead.
