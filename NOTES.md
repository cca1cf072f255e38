# Notes

## Open questions
None.

## Rules that always hold
### Who may see and do what
- A **visitor** can only join, sign in and reset a password.
- A **member** reads the mineral table and the tests, and registers specimens. They see only their own, and can't tell whether anyone else's exists.
- Only a specimen's **owner** describes it, allows or refuses a test on it, and withdraws it. A specimen never changes hands.
- A **curator** sees every specimen. Only curators change the table and the tests, ask for permission, start tests, enter results and write reports.
- An **admin** is a curator who also gives out roles. No role lets anyone answer for an owner.

### Permission
- No test that leaves a mark is started without the owner's current permission. A permission is current if it's their latest answer, is less than 30 days old, hasn't been used, was given for the test as it's described now, and hasn't ended with its plan.
- Such a test gets no result unless it was started first. The one exception is correcting a clear result that was entered while the test was harmless.
- A harmless test gets no first result, and none in place of an unclear one that was never started, if it's retired, refused or waiting for an answer, or if the specimen has been withdrawn or reported on.
- An owner can allow any test that their page can show, and a yes only counts for the terms and figures that were on their screen, on a table of any size.
- One permission is good for one attempt, at one test, on one specimen.
- A permission ends for good if the test's name, method or mark is reworded, if the test is retired, or if the specimen is withdrawn or reported on.
- No test is started while its owner's account is disabled. Their permission can be used again if they're let back in before it runs out.
- Nothing that an owner is uploading holds up their no or their withdrawal, or puts a question in its way.
- Nothing that an owner sent before a no or a withdrawal undoes it. A yes from before a withdrawal is refused even if the specimen has been submitted again.
- An owner who refuses a test, takes a yes or a plan back, or withdraws a specimen is told which of the tests have been tried since their screen showed them as allowed, whatever those gave. An attempt that has been struck out doesn't count, and nor does a correction of one that the screen showed. After an unclear attempt, their no still stands against another.
- A refusal stands until the owner changes it, even if the test is later called harmless. A curator can't ask again meanwhile.
- A waiting request stands as a refusal does. That test isn't started on that specimen, or given a new attempt's result, until the owner allows it, even if it's later called harmless. Only their answer, a correction, a report or a withdrawal ends the request.
- No test is started, asked for or allowed if it's retired, or if the specimen has been withdrawn or reported on.

### Plans
A plan is one to four tests that leave a mark, in the owner's order. The free tests are the harmless ones that have no attempt yet, and aren't retired, refused or waiting for an answer. A test is needed if one of its results would rule out some of the candidates and keep others.
- A plan's permissions follow all the rules above. A planned test is also only started while it's needed and no free test is, no test is under way on the specimen, and no earlier test of the plan is needed and still has its permission.
- A plan's figure is the most candidates that any combination of clear results from the free tests and the plan's would leave. If the table stays as it is and the plan is followed with clear results, its free tests included, no more are left than that. A figure is exact, or there's none.
- A plan is allowed whole or not at all, only by the owner, and only for the terms and figures that they saw. Its permissions take the place of any earlier request or answer for those tests.
- A new plan ends the old one's unused permissions. So does taking the plan back, which counts as refusing those tests. Refusing one test takes only that one out. Allowing one by itself takes it out too, and gives a permission with no conditions.
- Rewording or retiring a test that still has its permission ends the whole plan for good, whatever is then done about that test.
- The history has a plan's order, its marks and its figure.

### Narrowing
- A mineral is ruled out only by a result that contradicts the table, never by a blank in it. A cell lists every result that the mineral can give, and only a result outside that list contradicts it.
- Whichever of its results a test gives, no more minerals are left than the "at worst" figure said, and one of its results leaves just that many. The figure doesn't allow for an attempt that gives no clear result.
- No result is added as, or renamed to, "No clear result", which every test already has. That's compared as two results' names are. A test that was saved with such a result keeps it through other edits, and it rules minerals out like any other until a curator renames it.
- The table and the specimens only have results that their test lists.

### Merging
- Only a curator merges two minerals, and never one into itself. There's no undo.
- A merge happens whole or not at all, and only to the two rows as she saw them. If either is different or has been removed, nothing is merged, and she's told why.
- A merged cell has each result of either row once, for retired tests too. It's blank if either row's was. So a specimen that could be either mineral can still be the merged one.
- Every other mineral, and every report that has been written, stays as it was. No mail is sent, and no history gets an entry.

### The record
- Every request, answer, start, result, correction, report, withdrawal and reopening goes in the specimen's history, which is never rewritten. An entry says what really happened, who did it and when.
- Striking out takes away a test's latest attempt and no other, and never brings back a permission. The attempt before it comes back exactly as it stood, unless an earlier release overwrote it.
- A report names one of the remaining candidates, or none. It can't be written while a test is under way, and it stays as written if the table changes. Its results can't be corrected until a curator reopens it.
- "Submit it again" only undoes the withdrawal that the owner saw. If a newer one has replaced it, the specimen stays withdrawn and they're told why. If it isn't withdrawn, nothing happens.
- Reopen only takes down the report that the curator saw. If another has replaced it, even in the same words, she's told that it has changed. If there's none, it does nothing.

## Other rules that a user would notice
- One curator alone may call a test harmless, and nobody is told. It then needs no permission, except from owners who have refused it or have a request waiting. Both pages show such a request, and say that the museum now calls the test harmless.
- Tests are retired and never deleted. A retired test isn't offered, but its results still count.
- No two minerals, no two tests and no two results of one test have the same name.
- "Merge into…" is in a mineral's form, and shows both rows and the merged one before the curator confirms. The mineral that she picks stays, with its caption and color. It keeps its name unless she types another, which may be that of the one that goes.
- A merge uses the saved rows, and not what's unsaved in the form. An edit that has been undone again doesn't stop it. A new test does, since it adds a cell to both rows.
- A curator can correct a result, or strike out a test that wasn't really carried out. A test that gave no clear result can be tried again. A correction needs no permission, even after a refusal or a withdrawal or once the test is retired, and ends any that was given for a second attempt.
- Striking out asks first, naming the test and the attempt, and says so if trying again would need a new permission. It's refused if that result has changed since the question was asked, even if it was changed back.
- Striking out leaves a request or an unused permission for that test as it is.
- A result that follows "No clear result" is a correction if that attempt was started with a permission, and a second attempt if it was never started, even if it's unclear too. The history says "changed" of the one and "entered" of the other. An unclear result that was saved before the app kept track of this counts as never started.
- Candidates always follow the table as it is now, so editing the table changes them for every specimen.
- An owner can allow a test without being asked, and can take that back until the test is started. A no counts even from a screen that's out of date. They can take a yes back, or withdraw a specimen that has one, even when the server is too full for their other changes.
- A permission doesn't end when a later result makes its test less useful. Both people see the new figures. A planned test that isn't needed keeps its permission, since a correction or an edit to the table may make it needed.
- Both pages suggest the plan with the lowest figure, leaving out refused tests. Ties go to the fewest tests, and then to those that come first on the Tests page, which also gives the order. If none beats the free tests alone, they say that no mark is sure to help.
- If every suggested test has a current permission from the owner's plan, both pages say that the plan already allows the suggestion, and the owner isn't invited to allow it. The plan may have other tests too, or another order. A test that's allowed by itself doesn't count.
- A curator can ask for the suggested tests together, with one mail. That passes over any that are already asked for or allowed, and is refused whole if the owner has refused one.
- Where the table is too large to work out a figure, the page says that there's none. An owner can still allow a plan, and the history says that it had no figure.
- A plan's figure counts on the results and the free tests of the time. It may not hold after a result is corrected or struck out, or a test is refused.
- Both pages show the plan in order, and whether each test is done, under way, next, waiting, not needed now or in need of a new permission. A withdrawal or a report takes the plan away.
- Taking a plan back from a screen that's out of date refuses the tests that it showed as allowed, and also those of any newer plan. A test that's under way or has a clear result is passed over.
- The lists say "Test allowed" only if a test can be started now, and so not while the owner's account is disabled.
- A specimen's page has the results and the plan before the tests, and a link to the messages. A test that's asked about comes first in its group.
- An owner who has been asked about a test, or has answered, can still refuse it after it's called harmless. Allowing a harmless test just lifts a refusal or answers a request, with no limit of time or attempts.
- Anyone may join, and each member may add 1,000 history entries a day. Registering, writing, allowing a test or a plan, resubmitting and repeating a refusal count toward that. Their day is the 24 hours from the first of those. A new refusal, even of a whole plan, and a withdrawal are always taken, and curators have no limit.
- The owner and the curators can write messages in a specimen's history. There are no notes that the owner can't see.
- A report or a withdrawal also ends any requests, and reopening doesn't bring them back. A test that was already under way at a withdrawal still gets its result.
- A specimen can have one photo of up to 10 MB, and an owner 500 photos or 500 MB in all. A photo is kept as it came. Before an owner chooses one, the page says that curators can read anything that's saved in it, including where it was taken.
- A page goes on showing new results while a photo uploads, and the photo still arrives after a no or a withdrawal. Photos go one at a time, in the order that they were chosen. If someone allows a test or a plan meanwhile, or makes a curator's decision, the browser first asks whether to go on.
- A specimen's label is eight random hexadecimal digits, and nothing stops two specimens from having the same one.
- An owner is mailed a link when a curator asks for permission, writes a message or reports. Curators get no mail about specimens.
- Renaming one of a test's results renames it everywhere but the history. A result that's in use can't be removed.
- A curator can register a specimen of her own, and then answers for it as its owner.
- The bench opens with 30,000 specimens, and long notes don't slow it. Its search, sorting, filter and four counts cover every specimen.
- Specimens are withdrawn and never deleted. Withdrawing one again, from a screen that's out of date, counts as a newer withdrawal but adds nothing to the history.
