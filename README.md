# Rescue Binder

A handbook tracker for a mine rescue brigade, in Polish and English. It tells each station exactly which pages to take out of its paper binder and which to put in, however many revisions it has missed.

- **The commander** edits a private draft, where an inserted page gets a number such as 12A, and then reviews and publishes it. They see how far behind every binder is, and can correct a record that's wrong.
- **A keeper** is mailed, opens one combined list, prints it with the new sheets, ticks it off and confirms. An open list stays the same on every device, whatever is published meanwhile.
- **Everyone** can read, search and reprint any revision. Each sheet has a check code, so a binder can be checked against its list of contents.

## Starting it

    ADMIN_EMAIL=you@example.com ADMIN_PASSWORD=a-long-password stet run --watch

Open http://127.0.0.1:8081 and sign in as that first commander. Write some pages under Draft and publish them, invite the keepers under People, and add their binders. `stet run` prints the mail that it would send. It needs Node 22.15 or later.

Start reading at src/swap_list.stet, which works out a list, and src/swaps.stet, where a keeper follows one. src/state.stet has the data and its rules, src/access.stet says who may do what, and the page is in site/. NOTES.md has the rules in plain words.

## What's proved
By `stet prove --thorough`, which takes the store's own code on trust:
- Given two sets of pages, following their list turns the first into exactly the second. No unchanged page is on it, and none is on it twice. Reading a revision's pages from the store is only tested, and so are the list's order and its "after page 12" hints.
- A confirmation that's accepted records the revision of the list that the keeper sent back. That list began from the binder's recorded revision, and was the one that was open. That the screen sends back the list that it showed is only tested.
- A new page's position is between the two that it's given, and isn't one that's taken. Finding those, and writing a position as "12A", are only tested.
- No mutation changes a published revision, changes which revisions an open list goes between, records a binder at an unpublished revision, changes a binder's revision without logging it, or rewrites that log.
- Only a commander edits the draft, publishes, or manages binders, and only a binder's keeper confirms its swap.

That a revision is exactly the draft is checked at every publication. The compiler checks that only one function can read a page of the draft, and it's proved to give a keeper nothing.

## What's only tested
Everything else, by `stet test --thorough --scripts`. That includes that a fair request is accepted, that a draft isn't published from an outdated review, who sees which binders, the mail, the printouts and all that the screens show. src/paper_model.tests follows the real server's lists with a pile of paper of its own, through generated histories. Whether a page fits on one sheet is an estimate, which is tested on a few full pages.

## Stet's parts
The page uses the starter's look, data_table, diff_view, dialog, toasts, tabs, menus, avatar and icons. It leaves out sortable, since a page never moves once it's numbered; tree_view, since the pages are one flat list; panes, since the look's `split` already suits a phone; and combobox, since a plain select is enough for a brigade's keepers.

After changing any wording, run `stet build`, which lists what site/catalogs/pl.json lacks.

## Putting it online
Stet's pages are experimental.

For a hosting service, run `stet release --verify --target x86_64-linux-gnu` and then `stet deploy docker`, which adds a Dockerfile and out/backup. Ship everything in out/, and give it these settings. `stet doc DEPLOY BACKUPS` has the rest.
- HOST=0.0.0.0 serves other machines, and PORT is 8080 by default. HOSTS lists the names that people call it by, separated by commas, such as notes.example.com or a router's nas.lan or nas.fritz.box. The server refuses any other, apart from an address or a local name such as localhost.
- STET_BEHIND_PROXY=https says that a proxy in front of it handles TLS. With no proxy, as on a local network, set it to `none`. Passwords and cookies then travel unencrypted.
- DATA is the folder that it saves in, which has to be on a disk that lasts. After the first start, set DATA_THERE=1, so that it won't start empty if that disk is missing. Back it up with `out/backup --from FOLDER --to NEW_FOLDER`, and never with cp.
- ADMIN_EMAIL and ADMIN_PASSWORD add a commander. Use an address that's yours, since its mail can reset the password. If no commander can sign in, a new address adds another. Commanders can demote or disable each other.
- SMTP is the mail relay's HOST:PORT, and SMTP_LOGIN is user:password@HOST if it needs a login. MAIL_FROM is the sender's address, and SITE_URL is where a mail's links lead.
