# May We Scratch It

A museum's portal for identifying minerals. An owner registers a specimen, and watches the candidates narrow as a curator enters results. For each untried test they see how many minerals could be left at worst, and they allow or refuse the ones that leave a mark. The curator ends with a report. NOTES.md has the rules and the open questions.

## Starting it
It's written in Stet. Its tests and `stet run --watch` need Node 22.15 or later, and the scripts in test/ need Chromium and Python 3.

    ADMIN_EMAIL=you@example.com ADMIN_PASSWORD=… stet run --watch

Open http://127.0.0.1:8081 and sign in as that admin, who is also a curator. Under Minerals, load the sample table or write your own. No mineralogist has checked the sample. Invite other curators under People.

    stet prove --thorough && stet test --thorough --scripts   # checks everything
    stet accept                                               # records the saved types, after they change

## What's proved
For every change that the server can make (src/rules.stet):
- A test that leaves a mark is only recorded as started if its owner's latest answer is a yes, given less than 30 days ago to the test as it's worded now. Starting uses that up, and a first result can't be entered without a start.
- Only the owner allows, refuses, edits or withdraws, and nobody else can lift a refusal. Only curators change the table, the results and the reports.
- No test is started on a specimen that's withdrawn or reported on.
- Each answer, start and result adds to the specimen's history, and no entry is ever changed. What the entry says is only tested.

For any table and any results (src/narrowing.stet):
- The candidates are exactly the minerals that no result contradicts, and a blank contradicts nothing.
- "At worst" is exactly the most that any of a test's listed results would leave.

Collecting a specimen's results for those two, and showing the answers, is only tested.

A specimen's description, photo, history and report can only be opened for its owner or a curator (src/access.stet). That no reply gives away someone else's specimen, results or answers is only tested.

## What's only tested
Everything else, including all of the page and the mail. Scenes play several people at once, with stale screens, races, lost replies and restarts. They check that a permitted test really can be started, and that closing a specimen or retiring a test ends its permissions. Before each change is saved, the server checks that the table and the specimens only have results that their test lists.

The app can't know what happens at the bench. It relies on the curator to press Start before she touches the specimen.

## Where things are
- src/ is the server. Begin with reference.stet, records.stet and consent.stet for the data, and state.stet for its rules. routes.stet lists the files that the page calls.
- site/ is the page, which starts in site/src/app.stet. It uses Stet's look, data_table, sortable, zoomable, uploads, icons, dialog, menus, tabs and toasts.
- We left out data_table's grid and combobox's MultiSelect for editing minerals, since a cell holds several of a few results, and checkboxes show them all at once. We left out tooltips, since what an owner needs for a decision should be in plain sight on a phone.

## Accounts
- Anyone can join, with a code that's mailed to their address, unless share/joining.stet says otherwise. Invitations and forgotten passwords go by mail too, so nobody learns another's password. `stet run` prints the mail.
- Admins give roles, and can demote or disable each other. Curators can invite members and disable them.

## Putting it online
Stet's pages are experimental, and `stet doc KNOWN.pages` lists their known bugs.

For a hosting service, run `stet release --verify --target x86_64-linux-gnu` and then `stet deploy docker`, which adds a Dockerfile and out/backup. Ship everything in out/, and give it these settings. `stet doc DEPLOY BACKUPS` has the rest.
- HOST=0.0.0.0 serves other machines, and PORT is 8080 by default. HOSTS lists the names that people call it by, separated by commas, such as notes.example.com or a router's nas.lan or nas.fritz.box. The server refuses any other, apart from an address or a local name such as localhost.
- STET_BEHIND_PROXY=https says that a proxy in front of it handles TLS. With no proxy, as on a local network, set it to `none`. Passwords and cookies then travel unencrypted.
- DATA is the folder that it saves in, which has to be on a disk that lasts. After the first start, set DATA_THERE=1, so that it won't start empty if that disk is missing. Back it up with `out/backup --from FOLDER --to NEW_FOLDER`, and never with cp.
- ADMIN_EMAIL and ADMIN_PASSWORD add an admin. Use an address that's yours, since its mail can reset the password. If no admin can sign in, a new address adds another.
- SMTP is the mail relay's HOST:PORT, and SMTP_LOGIN is user:password@HOST if it needs a login. MAIL_FROM is the sender's address, and SITE_URL is where a mail's links lead.
