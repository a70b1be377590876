# Rescue Binder

A mine rescue brigade keeps its procedures in ring binders at several stations, and a binder may miss several revisions. This web app tells each station exactly which pages to take out and which to put in. It's in Polish and English.

The commanders write the handbook in one private draft, and publish it as revisions. An inserted page gets a number such as 12A, so the others stay put. Each binder's keeper follows one combined list and confirms it, and the commander sees how far behind every binder is.

Everyone in the brigade can read, search and reprint any revision. Each sheet has a check code, so a keeper or a commander can inspect a binder and mark the sheets that are missing, unusable or wrong. Its next list then mends those too. A binder is due for inspection 180 days after its last one.

## From the first page to a confirmed list
You need Stet, and Node 22.15 or later. Start the app from this folder:

    ADMIN_EMAIL=you@example.com ADMIN_PASSWORD=a-long-password stet run

Open http://127.0.0.1:8080, and sign in with that address and password. You're the first commander. If the page is in Polish, press EN.

1. Under **Draft**, press **New page**. Type the title "Alarm" and the text "Sound the siren.", and press **Add to the draft**. Add "Fire", with the text "Use water.", in the same way.
2. Press **Review and publish**, type the note "First edition", and press **Publish revision 1**.
3. Under **People**, type the name "Jan" and the email jan@example.com, and press **Invite**. The terminal prints the mail in place of sending it. Open its link in a private window, set a password, and sign in there as Jan.
4. As the commander, press **Add a binder** under **Binders**. Name the station "Bytom" and the binder "Duty room", choose Jan and "Revision 1", and press **Add**.
5. Under **Draft**, open "Fire", change its text to "Use foam.", and press **Save to the draft**. Open "Alarm", press **Insert a page after**, and add "Muster" with the text "Count the crew." It becomes page 1A. Publish that as revision 2, with any note.
6. As Jan, open the binder, which is now a revision behind, and press **Open the list**. It can be printed with the new sheets, and it says:

       Put in the sheet with code 3EA4B9, after page 1.
       Take out the sheet with code 8AA04B.
       Put in the sheet with code C75EA7, after page 1A.

7. Tick both pages, and press **Confirm revision 2** and then **Yes, record it**. Jan and the commander now see the binder as "Up to date".

Stop the app with Ctrl-C. Its data is in the folder data/, so delete that to begin again.

## Limits
- **The app knows a binder's record, and not its paper.** An inspection, a confirmation, a correction, the revision that a binder is added with, and putting away a list that was never ticked all rest on a person's word. If one is wrong, a withdrawn sheet can stay in a binder that's called up to date.
- **Whoever moves a sheet without a list should inspect the binder again.** The next list starts from the record, so it may leave that sheet in.
- **After a backup is restored, every binder should be inspected,** since a revision's number may be used again.
- **What can't be seen on paper isn't a change, but that goes by characters and not by how a page looks.** A tab in a text differs from spaces, and so does a no-break space inside a line. A selector or a joiner in an emoji counts even where it doesn't change the picture. Published pages keep their text and their codes, so two wordings that an older release saved, and that have both been published, are still different sheets.

These are the characters that can't be seen. Saving a page drops spaces at the end of a line, blank lines at the end, invisible characters such as a soft hyphen, and joiners and variation selectors outside an emoji. A vertical tab, U+2028 and U+2029 become spaces, and other control characters are dropped, except tabs and line ends. It makes no difference how a letter such as "ż" is encoded.

## What's proved
`stet prove --thorough` proves claims about the server, and none about the screens. The main ones are below. The proofs trust Stet's store, and that sign-in finds the right person and role. They don't rule out a call that panics, except for a confirmation.

- **Lists.** Following a list turns the recorded binder, with its findings, into exactly the list's revision. No sheet whose saved text is already right is on it. It's in filing order, and names the page that each new sheet goes after. It doesn't change while it's open, and once it has had a tick, only a confirmation, or a commander's correction or inspection, closes it.
- **Confirmations.** A keeper's confirmation of their open list is always accepted, and no other is. It records that list's revision, whatever has been published since, clears the findings, and leaves every other binder alone.
- **Revisions.** A review shows every change that the draft makes. A revision is exactly the draft that was reviewed, and never changes. It never replaces a page of the one before with a wording that reads the same, though which characters can't be seen is only tested.
- **Pages.** A new page's number isn't in the draft, and has never been published. It's the number that was typed, apart from spaces and case, or else is filed straight after the place that was sent. Adding, editing, removing or restoring a page leaves every other as it was.
- **Inspections.** An inspection leaves the recorded revision alone, and saves findings only for numbers that the inspector marked. It's refused if, after it began, the binder was confirmed, corrected or inspected, or got a list that's still open.
- **Binders.** The overview says truly how far behind each binder is, and never calls one up to date if it's behind or has a finding. Each change to a binder's revision or findings is logged with who made it, and the log is never rewritten.
- **Who may do what.** Only a commander edits the draft, publishes, manages binders or changes a name. Only its keeper opens, ticks or puts away a binder's list, and only they or a commander inspect the binder. No query that's open to keepers tells them anything about the draft or another's binder, though of their own log it's only proved that each entry is their binder's. That doesn't cover timing, mail, or what's said when a change is refused.

Two rules about invitations aren't proved, but are checked on every change: an unaccepted invitation's recorded sender is still a commander, and that record only changes when it's sent again, accepted or withdrawn. The proofs also rest on a check that rows from another release agree with each other, without which the server doesn't start.

## What's only tested
`stet test --thorough --scripts` tests everything else. That includes:
- all that the screens show and send, unsaved typing, the printouts and the mail;
- accounts, that a visitor sees nothing, and that a keeper can't call a commander's queries;
- that a fair edit or inspection is accepted and saved as it was entered, and that a fair publication passes its last check against the draft;
- the contents, the search, races, crashes, and opening data from an older release.

Generated histories also compare the server with a pile of paper and with a plain register. The size of type that keeps a page on one sheet is an estimate from the widths of Arial's letters, and is measured in Chromium only.

## Working on it
AGENTS.md says where things are, and NOTES.md has the program's rules.

The page uses the starter's look, data_table, diff_view, dialog, toasts, tabs, menus, avatar and icons. It leaves out sortable, since a page never moves once it's numbered; tree_view, since the pages are one flat list; panes, since the look's `split` already suits a phone; and combobox, since a plain select is enough for a brigade's keepers. An inspection is a form with a row for each page, so it's a plain list and not a data_table.

## Putting it online
Stet's pages are experimental.

For a hosting service, run `stet release --verify --target x86_64-linux-gnu` and then `stet deploy docker`, which adds a Dockerfile and out/backup. Ship everything in out/, and give it these settings. `stet doc DEPLOY BACKUPS` has the rest.
- HOST=0.0.0.0 serves other machines, and PORT is 8080 by default. HOSTS lists the names that people call it by, separated by commas, such as notes.example.com or a router's nas.lan or nas.fritz.box. The server refuses any other, apart from an address or a local name such as localhost.
- STET_BEHIND_PROXY=https says that a proxy in front of it handles TLS. With no proxy, as on a local network, set it to `none`. Passwords and cookies then travel unencrypted.
- DATA is the folder that it saves in, which has to be on a disk that lasts. After the first start, set DATA_THERE=1, so that it won't start empty if that disk is missing. Back it up with `out/backup --from FOLDER --to NEW_FOLDER`, and never with cp.
- ADMIN_EMAIL and ADMIN_PASSWORD add a commander. Use an address that's yours, since its mail can reset the password. If no commander can sign in, a new address adds another. Commanders can demote or disable each other, which withdraws their unaccepted invitations.
- SMTP is the mail relay's HOST:PORT, and SMTP_LOGIN is user:password@HOST if it needs a login. MAIL_FROM is the sender's address, and SITE_URL is where a mail's links lead.
