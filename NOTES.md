# Notes

## Open questions
None.

## Rules that always hold
### Who may see and do what
- A **visitor** can only join, sign in and reset a password.
- A **member** reads the mineral table and the tests, and registers specimens. They see only their own, and can't tell whether anyone else's exists.
- Only a specimen's **owner** describes it, allows or refuses a test or a plan on it, and withdraws it. A specimen never changes hands, and is never deleted.
- A **curator** sees every specimen. Only curators change the table and the tests, ask for permission, start tests, enter results and write reports.
- An **admin** is a curator who also gives out roles. No role lets anyone answer for an owner.

### Starting a test
A specimen is *closed* while it's withdrawn or reported on. An *attempt* begins with a start, or with a harmless test's result.
- No test is asked for, allowed or attempted if it's retired, or if its specimen is closed. One that's under way still gets its result.
- A test that leaves a mark gets no result unless it was started, and isn't started without the owner's current permission. The one exception is correcting a clear result that was entered while the test was harmless.
- A permission is good for one attempt, at one test, on one specimen. It ends for good when it's used, when it's 30 days old, when the owner answers again, when the test's result is entered or corrected, when the test's name, method or mark is reworded, when the test is retired, when the specimen is closed, or with its plan.
- A refusal or a waiting request stops any attempt at that test, even if it's later called harmless. Only the owner lifts a refusal, and a curator can't ask again meanwhile. A request waits until the owner answers, the test's result is corrected or the specimen is closed, and reopening doesn't bring it back.
- No test is started while its owner's account is disabled. Their permission can be used again if they're let back in before it runs out.

### An owner's yes and no
A *no* is refusing a test, taking a yes or a plan back, or withdrawing the specimen.
- An owner can allow any test that their page can show, on a table of any size. A yes to a test or a plan only counts for the terms and figures that were on their screen.
- A no counts even from a screen that's out of date, and nothing that they're uploading holds it up or puts a question in its way.
- Nothing that an owner sent before a no undoes it. So a yes from before a withdrawal is refused even once the specimen is open again, and "Submit it again" only undoes the withdrawal that they saw. If there's a newer one, they're told why it stays.
- An owner who says no is told which of the tests have been tried since their screen showed them as allowed, whatever those gave. An attempt that has been struck out doesn't count, and nor does a correction of one that the screen showed. After an unclear attempt, their no still stands against another.

### Plans
A *plan* is one to four tests that leave a mark, in the owner's order. The *free* tests are the harmless ones that have no attempt yet, and aren't retired, refused or waiting for an answer. A test is *needed* if one of its results would rule out some of the candidates and keep others.
- A plan's permissions follow all the rules above. A planned test is also only started while it's needed and no free test is, no test is under way on the specimen, and no earlier test of the plan is needed and still has its permission.
- A plan's figure is the most candidates that any combination of clear results from the free tests and the plan's would leave. If the table stays as it is and the plan is followed with clear results, its free tests included, no more are left than that. A figure is exact, or there's none.
- A plan is allowed whole or not at all. Its permissions take the place of any earlier request or answer for those tests.
- A plan ends for good, with its unused permissions, when it's replaced or taken back, when the specimen is closed, or when a test that still has its permission is reworded or retired. Taking it back counts as refusing those tests.
- Refusing one test takes only that one out of the plan. Allowing one by itself takes it out too, and gives a permission with no conditions.

### Narrowing
- A mineral is ruled out only by a result that contradicts the table, never by a blank in it. A cell lists every result that the mineral can give, and only a result outside that list contradicts it.
- Whichever of its results a test gives, no more minerals are left than the "at worst" figure said, and one of its results leaves just that many. The figure doesn't allow for an attempt that gives no clear result.
- No result is added as, or renamed to, "No clear result", which every test already has. That's compared as two results' names are. A test that was saved with such a result keeps it through other edits, and it rules minerals out like any other until a curator renames it.
- The table and the specimens only have results that their test lists, so one that's in use can't be removed.

### Merging
- A merge of two different minerals happens whole or not at all, and only to the saved rows as the curator saw them. If either is different or has been removed, nothing is merged, and she's told why. A new test counts as a difference, since it adds a cell to both.
- A merged cell has each result of either row once, for retired tests too. It's blank if either row's was. So a specimen that could be either mineral can still be the merged one.
- A merge changes no other mineral, no report and no history, and sends no mail.

### The record
- Every request, answer, start, result, correction, report, withdrawal and reopening goes in the specimen's history, which is never rewritten. An entry says what really happened, who did it and when. A plan's has its order, its marks and its figure.
- Striking out takes away a test's latest attempt and no other, and neither brings back nor ends a permission or a request. The attempt before it comes back exactly as it stood, unless an earlier release overwrote it.
- A report names one of the remaining candidates, or none. It can't be written while a test is under way, and it stays as written if the table changes. Its results can't be corrected until a curator reopens it.
- Reopen only takes down the report that the curator saw. If another has replaced it, even in the same words, she's told that it has changed. On a specimen that's already open, Reopen and "Submit it again" do nothing.

## Other rules that a user would notice
### The table
- Candidates always follow the table as it is now, so editing the table changes them for every specimen.
- Tests are retired and never deleted. A retired test's results still count.
- No two minerals, no two tests and no two results of one test have the same name.
- "Merge into…" is in a mineral's form, and shows both rows and the merged one before the curator confirms. It leaves out what's unsaved in the form. The mineral that she picks stays, with its caption and color. It keeps its name unless she types another, which may be that of the one that goes.

### Results
- A curator can correct a result without permission, even after a refusal or a withdrawal or once the test is retired. A test that gave no clear result can be tried again.
- A result that follows "No clear result" is a correction if that attempt was started with a permission, and a second attempt if it was never started, even if it's unclear too. The history says "changed" of the one and "entered" of the other. An unclear result that was saved before the app kept track of this counts as never started.
- Striking out is for a test that wasn't really carried out. It asks first, naming the test and the attempt, and says so if trying again would need a new permission. It's refused if that result has changed since the question was asked, even if it was changed back.

### Permission
- An owner can allow a test without being asked, and can take that back until the test is started. They can take a yes back, or withdraw a specimen that has one, even when the server is too full for their other changes.
- An owner who has been asked about a test, or has answered, keeps their say after it's called harmless. Both pages show a request that's still waiting, and say that the museum now calls the test harmless. Allowing such a test just lifts a refusal or answers a request, with no limit of time or attempts.
- A permission outlasts a result that makes its test less useful, even in a plan, since a correction or an edit to the table may make it needed again.
- Withdrawing a specimen again, from a screen that's out of date, counts as a newer withdrawal but adds nothing to the history.
- A curator can register a specimen of her own, and then answers for it as its owner.

### Plans
- Both pages suggest the plan with the lowest figure, leaving out refused tests. Ties go to the fewest tests, and then to those that come first on the Tests page, which also gives the order. If none beats the free tests alone, they say that no mark is sure to help.
- If every suggested test has a current permission from the owner's plan, both pages say that the plan already allows the suggestion, and the owner isn't invited to allow it. The plan may have other tests too, or another order. A test that's allowed by itself doesn't count.
- A curator can ask for the suggested tests together, with one mail. That passes over any that are already asked for or allowed, and is refused whole if the owner has refused one.
- A plan's figure counts on the results and the free tests of the time. It may not hold after a result is corrected or struck out, or a test is refused. An owner can allow a plan that has no figure, and the history says so.
- Both pages show the plan in order, and whether each test is done, under way, next, waiting, not needed now or in need of a new permission. A closed specimen's plan is gone.
- Taking a plan back from a screen that's out of date refuses the tests that it showed as allowed, and also those of any newer plan. A test that's under way or has a clear result is passed over.

### Pages, messages and photos
- The lists say "Test allowed" only if a test can be started now. The bench's search, sorting, filter and four counts cover every specimen.
- A specimen's page has the results and the plan before the tests, and a link to the messages. A test that's asked about comes first in its group.
- The owner and the curators can write messages in a specimen's history, and the owner sees all of them.
- An owner is mailed a link when a curator asks for permission, writes a message or reports. Nobody is mailed about what they did themselves, or about someone else's specimen.
- Each member may add 1,000 history entries a day. Registering, writing, allowing a test or a plan, resubmitting and repeating a refusal count toward that. Their day is the 24 hours from the first of those. A new refusal, even of a whole plan, and a withdrawal are always taken, and curators have no limit.
- A specimen can have one photo of up to 10 MB, and an owner 500 photos or 500 MB in all. Before an owner chooses one, the page says that curators can read anything that's saved in it, including where it was taken.
- A page goes on showing new results while a photo uploads, and the photo still arrives after a no. Photos go one at a time, in the order that they were chosen. If someone allows a test or a plan meanwhile, or makes a curator's decision, the browser first asks whether to go on.
