# May We Scratch It

This is a museum's portal for identifying minerals. A member of the public registers a specimen, and watches the candidates narrow as a curator enters the results of simple tests. Some tests leave a mark. For each of those, the owner sees how many minerals could be left at worst, and decides whether to allow it. They can also allow a plan of up to four, whose marks are made in order and only if they're needed. The curator ends with a report.

SPEC.md is the brief, NOTES.md has the rules, and AGENTS.md shows a programmer around the code.

## Trying it
The program is written in Stet, and `stet run --watch` needs Node 22.15 or later. Start it from this folder:

    ADMIN_EMAIL=curator@example.com ADMIN_PASSWORD=a-long-password stet run --watch

1. **Load the sample.** Open http://127.0.0.1:8081 and sign in with that address and password. This admin is also a curator. Under Minerals, press "Load the sample table", which has 24 minerals and 8 tests.
2. **Join as an owner.** Open the same address in a private window, and press "Create an account". Enter ann@example.com, a name and a long password, and press "Join". No mail is sent, so copy the code that's printed in the terminal, and press "Join" again.
3. **Register a specimen.** As the owner, press "Register a specimen", call it Nugget, and press "Register". Its page says "24 of 24 minerals are still possible".
4. **Enter results.** As the curator, open Nugget under Specimens. Press "Enter result" on Luster and choose Metallic, which leaves 7. Then give Heft the result Very heavy, which leaves 2, Galena and Gold. The owner's page follows along.
5. **Allow a test.** Streak leaves a mark, and its card says "At worst, 1 of 2 left". As the owner, press "Allow…" on it, and then "Allow this test".
6. **Carry it out.** As the curator, press "Start the test". Then press "Enter result" beside "Streak is under way.", and choose Yellow. That leaves 1, and both pages say "Only Gold is still possible".
7. **Report.** Press "Write the report", where Gold is already chosen, and then "Send the report". The owner's page shows the museum's report, and her list says "Reported" and "Gold".

The data is kept in data/, so remove that folder to start again. Admins invite curators and give out roles under People, where curators can also invite members and disable them. Anyone can join unless share/joining.stet says otherwise.

## What's proved and what's tested
This checks everything, and needs Chromium and Python 3 as well:

    stet prove --thorough && stet test --thorough --scripts

The proofs take Stet's store and its sign-in on trust. Those about changes cover every change that this server can make, and say nothing of rows that an earlier release saved.

### The brief's three rules
1. **A damaging test can't be started without the owner's current permission.** It's proved that a test which leaves a mark is only recorded as started if its owner's latest answer is a yes, given less than 30 days ago to the test as it's worded now. Starting uses that yes up. The test gets no result without a start, except to correct a clear result from when it was harmless. That a yes only counts for what the owner saw, and that their no is saved, are only tested.
2. **A mineral is ruled out only by a result that contradicts the table, never by a blank.** It's proved that the candidates which the server sends are exactly the minerals that none of the specimen's clear results contradicts, and that the rest are sent as ruled out. Each "at worst" figure is exactly the most that one of that test's results would leave. The reasons for ruling out, the count after each result and the names under an untried test's results are only tested.
3. **Owners see only their own specimens.** It's proved that a member's list has only their own, and that a specimen's description, photo, history and report can only be opened for its owner or a curator. A member who names another's specimen in any of the sixteen calls in src/privacy.stet gets the refusal that they'd get for one that doesn't exist. It's only tested that the list is complete, that uploading or fetching a photo refuses a stranger in that way, and that no other reply depends on another's specimen. How long a reply takes isn't compared.

### Also proved
- **Who changes what.** Only its owner edits or withdraws a specimen, allows or refuses a test on it, or makes its plan. Only curators ask for permission, set someone else's name, or change the table, the results and the reports.
- **What stops a test.** There's no new attempt at a test that's retired, refused or waiting for an answer, or on a specimen that's withdrawn or reported on. No test is started while its owner's account is disabled.
- **What ends a permission.** Rewording, retirement, a result, a withdrawal and a report each end one. In a museum that started empty, an ended yes never comes back without a new one, and a usable yes is always for a test that its owner is still offered.
- **Plans.** A planned test is only started while its plan stands, and when it could tell some of the candidates apart, and in its turn. A plan's figure is exact for the candidates and tests that the search is given, and following it with clear results leaves no more, while the table and earlier results stay the same. Giving the search the right ones, and suggesting the best plan, are only tested.
- **The record.** The history tells of each request, answer, attempt, correction, report, withdrawal and reopening, and is never rewritten. Striking out removes only the latest attempt. A report lists exactly the candidates of its time, and names one of them or none. Until it's reopened, it stays as written and freezes its results. "Submit it again" with an earlier count of withdrawals leaves the specimen withdrawn.
- **Merging.** A merge only happens to the two rows as the page says that they were seen, and changes nothing else. A specimen that could be either mineral can still be the merged one.

src/state.stet lists the rules about changes in full. A few are checked on every change, and not proved. They say that no result is newly called "No clear result", that the table and the specimens only have results that their test lists, and that each test and mineral is saved under its own id.

### Only tested
Everything else is only tested, including all of the page, the mail, the daily limit, and that names are unique. So is the fact that a valid change is accepted, since the rules about changes would also hold of a server that refused everything.
- Drawn runs compare the server with plain models of permission, plans and narrowing.
- Scenes play several people at once, with stale screens, slow uploads, races, lost replies and restarts.
- Generated requests look for a broken rule or a crash. They don't get as far as allowing or starting a single test, loading the sample, withdrawing an invitation or resetting a password, which have scenes.
- The scripts in test/ run the built server with 6,000 minerals, with 30,000 specimens, and with its memory full.

## Limits
### What rests on the curators
- The app can't know what happens at the bench. It relies on a curator to press Start before she touches the specimen.
- One curator alone can call a test harmless, and nobody is told. It then needs no permission, except from owners who have refused it or have a request waiting.
- A correction needs no permission, so a second attempt could be passed off as one.
- Restoring a backup can bring back a yes that was taken back, and so can losing the end of the saved log. Curators should then ask owners again.
- Retire doesn't ask first. It ends any plan in which that test still had its permission, and sends no mail. "Bring back" doesn't restore those.
- A merge can't be undone, and a blank in either row empties that cell.
- Renaming a result renames it everywhere but the history, even on a specimen that has been reported on.
- No mineralogist has checked the sample table.

### Names and photos
- An owner can change a specimen's name and photo after its report, and the history doesn't say so.
- Two names that look the same may differ by an invisible character, and then count as different.
- A result may be called "Under way" or "It wasn't carried out", though the page uses those words too.
- A label is eight random hexadecimal digits, so two specimens can get the same one. With 30,000 specimens, the chance that any two do is one in ten.
- A photo is kept as it came, with anything that's saved in it about where it was taken.

### Size
These figures come from one 8-core machine.
- The search for a plan's figure stops after about 2 seconds, and the page then says that there's none. With 300 candidates and twelve tests of six results, every table that we tried had a suggestion within 1.3 seconds. There's no suggestion if over 40 tests that leave a mark could be tried, and no figure for over 100 tests in all. Other saves wait while a plan is allowed, which can take a few seconds.
- The bench, which is the curators' list, opens in half a second with 30,000 specimens and the sample table. With 300 minerals and a plan on each specimen, it takes 3.4 seconds. With the longest names, it stops loading at 70,000 to 80,000 specimens.
- All rows are in the server's memory, and no specimen is ever deleted. So a stranger with enough accounts can fill the server or stop the bench, and disabling those accounts doesn't undo it. On a full server, an owner who is already signed in can still end a permission.

## Putting it online
Stet's pages are experimental. For a hosting service, run `stet release --verify --target x86_64-linux-gnu` and then `stet deploy docker`, which adds a Dockerfile and out/backup. Ship everything in out/, and give it these settings. `stet doc DEPLOY BACKUPS` has the rest.
- HOST=0.0.0.0 serves other machines, and PORT is 8080 by default. HOSTS lists the names that people call it by, separated by commas. The server refuses any other, apart from an address or a local name such as localhost.
- STET_BEHIND_PROXY=https says that a proxy in front of it handles TLS. With no proxy, set it to `none`. Passwords and cookies then travel unencrypted.
- DATA is the folder that it saves in, which has to be on a disk that lasts. After the first start, set DATA_THERE=1, so that it won't start empty if that disk is missing. Back it up with `out/backup --from FOLDER --to NEW_FOLDER`, and never with cp.
- ADMIN_EMAIL and ADMIN_PASSWORD add an admin. Use an address that's yours, since its mail can reset the password. If no admin can sign in, a new address adds another.
- SMTP is the mail relay's HOST:PORT, and SMTP_LOGIN is user:password@HOST if it needs a login. MAIL_FROM is the sender's address, and SITE_URL is where a mail's links lead.

## The page's parts
The page uses Stet's look, data_table, sortable, zoomable, uploads, icons, combobox, dialog, menus, tabs and toasts. We left out data_table's grid and combobox's MultiSelect for editing minerals, since checkboxes show all of a cell's few results at once. We left out tooltips, since what an owner needs for a decision should be in plain sight on a phone.
