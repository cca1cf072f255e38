# May We Scratch It

A museum's portal for identifying minerals. An owner registers a specimen, and watches the candidates narrow as a curator enters results. For each untried test they see how many minerals could be left at worst, and they allow or refuse the ones that leave a mark. They can also allow a plan of up to four, whose marks are made in their order and only if they're needed. The curator ends with a report. She can also merge two of the table's minerals into one. NOTES.md has the rules.

## Starting it
It's written in Stet. Its tests and `stet run --watch` need Node 22.15 or later, and the scripts in test/ need Chromium and Python 3.

    ADMIN_EMAIL=you@example.com ADMIN_PASSWORD=… stet run --watch

Open http://127.0.0.1:8081 and sign in as that admin, who is also a curator. Under Minerals, load the sample table or write your own. No mineralogist has checked the sample. Invite other curators under People.

    stet prove --thorough && stet test --thorough --scripts   # checks everything
    stet accept                                               # records the saved types, after they change

## What's proved
The proofs take Stet's store and its sign-in on trust.

### For every change that the server can make
The server also checks these before it saves each change. They say nothing about rows that an earlier release saved.

They leave two things to the curator:
- **Whether a test leaves a mark.** One curator can call it harmless. It then needs no permission, unless the owner has refused it or has a request waiting.
- **Whether a change is really a correction.** Correcting a result needs no permission, even after a refusal. If a test was started and gave no clear result, entering another without a new start counts as a correction.

Permission (src/rules.stet):
- A test that leaves a mark is only recorded as started if its owner's latest answer is a yes, given less than 30 days ago to the test as it's worded now. Starting uses that up.
- Such a test gets no result without a start, even if it was unclear while it was harmless. The exception is correcting a clear result from that time.
- No test is started, asked for, allowed or given a first result if it's retired, or if its specimen is withdrawn or reported on. A test that's already under way can still get its result.
- A test that's refused, or waiting for the owner's answer, is neither started nor given a first result, even if it's now called harmless. In this rule and the last, an unclear attempt that was never started counts as no result.
- A request waits until the owner answers, the test's result is corrected, or the specimen is withdrawn or reported on.
- No test is started while its owner's account is disabled.
- Rewording a test, retiring it, entering its result, withdrawing the specimen and reporting on it each end a permission.
- Only the owner allows, refuses, edits or withdraws, and nobody else can lift a refusal. Only curators ask for permission, or change the table, the results and the reports.

Plans (src/plan_rules.stet), whose permissions also follow all of the above. A test is *needed* if one of its results would rule out some candidates and keep others. It's *free* if it's harmless and untried, and isn't retired, refused or waiting for an answer.
- A test that's allowed by a plan is only started if it's needed and no free test is, no test is under way on the specimen, and no earlier test of the plan is needed and still has its permission.
- A plan's permission can't be used once its test has left the plan, or if any test that still has the plan's permission has been reworded or retired.
- Only the owner makes or changes a plan, though other changes can end one.

Withdrawals (src/rules.stet):
- Each withdrawal of an open specimen raises its count of withdrawals, which never goes down.
- "Submit it again" with any other count leaves the specimen withdrawn. That's a claim in src/closing.stet, and not one of the rules. That the page sends the count that it showed, and that the right one opens the specimen, are only tested.

Attempts (src/rules.stet):
- Striking out takes away a test's latest attempt and no other. The one before comes back as it was when the test was tried again, and the owner's answer stays as it is.
- No other change loses an attempt, or alters any but the latest.

Reports (src/report_rules.stet):
- A report lists exactly the candidates of the time, and names one of them or none. It isn't written while a test is under way or the specimen is withdrawn.
- Until it's reopened, it stays as written and its specimen's results don't change. Renaming one of a test's results still renames it on that specimen's page.

The history (src/history_rules.stet):
- Each registration, request, answer, start, result, correction, striking out, report, withdrawal and reopening adds an entry that says what happened, with the test's name, the terms agreed to, the result or the report. Every entry but a message tells of such a change.
- A plan's entry has its order, its terms and the figure that's saved with it, and each of those tests gets a permission with the plan's conditions. Until the plan is replaced or taken away, it only changes by losing tests that the owner answers again.
- An entry has the time of its change, and names the owner or the curator who made it. No entry is ever changed or removed. Turning entries into sentences is only tested.

Three more are proved, but not checked as it runs (src/lasting_permission.stet). They hold for a museum that started empty, or whose data already followed the first of them:
- A yes that could be used is always for a test that its owner is still offered. That their page has a button to take it back, and that the server saves their no, are only tested.
- A yes that has ended in one of the ways above never comes back, unless the owner gives a new one.
- Nor does a yes that has ended with its plan.

### For a plan's figure
These hold for any candidates and tests (src/figures.stet and src/combinations.stet):
- If a figure is given, for a plan or for the suggestion, it's exactly the most candidates that any combination of clear results from the free tests and the plan's would leave.
- Once each of those tests has given a clear result or isn't needed, no more candidates are left than the figure. That holds as long as the table and the specimen's earlier results don't change, and the table only has results that their tests list.

That the server gives the search the right candidates and tests, that the suggestion is the best plan, and that there's a figure at all are only tested.

### For a merge
These hold for any saved table (src/merging.stet):
- A merge is only saved if the two minerals are different ones, and their names, captions, colors and cells are still what the curator's page says that she saw. One that's refused changes nothing.
- One mineral goes. The other keeps its caption and color, and its name unless another is given. Each of its cells has every result of either row once and no other, or is blank if either row's was.
- A specimen that could be either mineral can still be the merged one.
- No other mineral changes, and nor does any specimen, report, history, permission or plan.

That a valid merge is accepted, that the page sends the rows that she saw, that the preview shows the row that's saved, that the name is free and that no mail is sent are only tested.

### For what an owner is sent
These hold of the server's replies, for any saved table and results (src/evidence.stet, and the claims in examination.stet, prospects.stet and summaries.stet):
- The candidates named are exactly the minerals that none of this specimen's clear results contradicts, and the rest are named as ruled out. A blank contradicts nothing, and a retired test's result still counts. The count that's worked out for the first screen is the number of those candidates.
- Each test that could still be tried is listed, and no other. "At worst" is exactly the most that any of its listed results would leave, and each result has the right number of minerals under it.
- An owner always has the right to see their own specimen's candidates and "at worst" figures. A request can still run out of time or memory.

The rest of those replies is only tested: the results so far and the count after each, which minerals are named under an untried test's results, whether a test is shown as allowed, the notes on blanks, the reasons for ruling out, and passing the count on to the first screen.

### For privacy
- A specimen's description, photo, history and report can only be opened for its owner or a curator (src/access.stet), or by the rules above. Its results, answers, plan and withdrawal have no such lock.
- A member's list has only their own specimens. That it has all of them is only tested.
- A member who names someone else's specimen gets just the refusal that they'd get for one that doesn't exist (src/privacy.stet). That covers the sixteen calls that are listed there, and not uploading or fetching a photo.

That no other reply depends on someone else's specimen is only tested.

## What's checked as it runs
Before each change is saved, and on all the rows when a new release starts, the server checks that the table and the specimens only have results that their test lists, and that each test and mineral is saved under its own id. It also checks each change so that only a curator sets someone else's name, and so that no result is added as, or renamed to, "No clear result".

## What's only tested
Everything else, including all of the page, the mail, the daily limit, and that names are unique.
- **That a valid change is accepted.** Drawn runs of 200 moves compare the server with a model of the permission rules, through time, rewording, retirement, withdrawals, reports, corrections and striking out (src/permission_model.tests). They also check that a yes from before a no is never taken, and three shorter runs check the owner's buttons.
- **That a plan's next test can be started,** and what refusing, replacing, taking back and revising do to a plan. Drawn runs of 300 moves compare the server's starts, the plan that it sends and "Test allowed" with a model, and drawn plans are followed to their figures (src/plan_model.tests).
- **That a no doesn't wait for a photo,** for each of the four buttons, and that the photo still arrives (src/photos.tests).
- **That an owner is told when their no came too late,** and only then (src/too_late.tests).
- **That a yes, a plan or a resubmission from before a withdrawal changes nothing** (src/closing.tests).
- **That a test is only allowed as the owner saw it** (src/permissions.tests). A yes sends a SHA-256 fingerprint of the question, and a report one of its candidates, so both stay small with 6,000 minerals (test/known_minerals.py).
- **That a plan is only allowed as the owner saw it** (src/plans.tests), and that the suggestion and its ties agree with trying every plan (src/figures.tests).
- **That the suggestion says when the plan already allows it** (src/suggestions.tests).
- **That striking out and Reopen only act on what the curator saw,** and that striking out asks first (src/trials.tests and src/closing.tests).
- **That a damaging test isn't saved as harmless by accident,** with drawn edits in its form (src/mineral_tests.tests).
- **That an owner can end a permission when the server's memory is full** (test/full_museum.py). They have to be signed in already, since a server that's fuller still refuses sign-ins.
- **The narrowing in the replies** is compared with a plain model on drawn tables (src/evidence.tests). The reasons for ruling out have fixed examples.
- **Secrets between owners.** Scenes are played in two worlds, which differ in whether another's specimen exists, or in its yes and result, refusal, plan, messages, photo, withdrawal or report (src/access.tests). How long a reply takes isn't compared, and the first upload that a server ever gets takes a little longer.
- **Generated requests** look for a broken rule or a crash. They don't get as far as loading the sample table, withdrawing an invitation or resetting a password, which have scenes.
- **That the bench loads with 30,000 specimens** that have the longest notes (test/crowded_bench.py).
- **Several people at once,** with stale screens, races, lost replies and restarts. What's typed in a form has to outlast their changes (src/typing.tests).

The app can't know what happens at the bench. It relies on the curator to press Start before she touches the specimen, and not to pass off a second attempt as a correction.

## How large a table gets a figure
The combinations of results multiply with each test, so the search stops after a fixed amount of work. The page then says that there's no figure, and the rest of it works as usual. These times are from one 8-core machine (test/large_table.py).
- With 300 candidates, six free tests and six others, of six results each, every plan gets its figure. The suggestion takes 0.01 s if a tenth of the cells are blank and the rest have one or two results. Tables that are mostly blank, or whose cells have most of the results, are slower. The slowest of about 200 that we tried took 1.3 s, and all had a suggestion.
- The limit is 1.4 billion steps for each search, or about 2 s. A step is roughly one result tried on 64 candidates. With 300 candidates and six results, 20 free tests still fit in a table like the first, but only about ten if half of it is blank. Each attempt at a free test makes the search smaller.
- There's no suggestion if more than 40 tests that leave a mark could be tried, and no figure for more than 100 tests in all.
- Allowing a plan works its figures out again, and other saves wait for that. So on a table near the limit they can wait for a few seconds.

## How many specimens the bench takes
The bench fetches a short line for every specimen, and searches, sorts and counts them in the browser. Notes, messages and remarks aren't sent, and long ones don't slow it. These figures are from one 8-core machine with the sample table, and leave out the network.
- With 30,000 specimens that have short names and the longest notes, it fetches 7 MB before compression, and opens in half a second. A server with 1 GB can serve them.
- It still grows with the number of specimens, and stops loading once the list needs more than a request's 256 MiB. If every specimen and owner has the longest name, in emoji, that's between 70,000 and 80,000 specimens. With short names, the server still listed 450,000, in a second.
- Each specimen that has a result is compared with every mineral, so a much larger table is slower, and a request may take 10 seconds of processor time. So is each that has a plan with permissions left. With 300 minerals and 30,000 such plans, the list takes 3.4 s.
- All rows are in the server's memory, which has to hold about 8 KB for each of the longest notes. Nothing is deleted, so someone with enough accounts can still fill that, or stop the bench.

## Where things are
- src/ is the server. Begin with reference.stet, records.stet and consent.stet for the data, and state.stet for its rules. plans.stet, turns.stet and suggestions.stet have the plans, and merging.stet merges minerals. routes.stet lists the files that the page calls.
- site/ is the page, which starts in site/src/app.stet. It uses Stet's look, data_table, sortable, zoomable, uploads, icons, combobox, dialog, menus, tabs and toasts.
- We left out data_table's grid and combobox's MultiSelect for editing minerals, since a cell holds several of a few results, and checkboxes show them all at once. We left out tooltips, since what an owner needs for a decision should be in plain sight on a phone.

## Accounts
- Anyone can join, with a code that's mailed to their address, unless share/joining.stet says otherwise. Invitations and forgotten passwords go by mail too, so nobody learns another's password. `stet run` prints the mail.
- Admins give roles, and can demote or disable each other. Curators can invite members and disable them.

## Putting it online
Stet's pages are experimental, and `stet doc KNOWN.pages` lists their known bugs.

For a hosting service, run `stet release --verify --target x86_64-linux-gnu` and then `stet deploy docker`, which adds a Dockerfile and out/backup. Ship everything in out/, and give it these settings. `stet doc DEPLOY BACKUPS` has the rest.
- HOST=0.0.0.0 serves other machines, and PORT is 8080 by default. HOSTS lists the names that people call it by, separated by commas, such as notes.example.com or a router's nas.lan or nas.fritz.box. The server refuses any other, apart from an address or a local name such as localhost.
- STET_BEHIND_PROXY=https says that a proxy in front of it handles TLS. With no proxy, as on a local network, set it to `none`. Passwords and cookies then travel unencrypted.
- DATA is the folder that it saves in, which has to be on a disk that lasts. After the first start, set DATA_THERE=1, so that it won't start empty if that disk is missing. Back it up with `out/backup --from FOLDER --to NEW_FOLDER`, and never with cp.
- ADMIN_EMAIL and ADMIN_PASSWORD add an admin. Use an address that's yours, since its mail can reset the password. If no admin can sign in, a new address adds another.
- SMTP is the mail relay's HOST:PORT, and SMTP_LOGIN is user:password@HOST if it needs a login. MAIL_FROM is the sender's address, and SITE_URL is where a mail's links lead.
