# Notes

## Open questions
The brief is silent on these. Each has the answer that the app gives today.

- **When is a permission "current"?** When it's the owner's latest answer, is less than 30 days old, hasn't been used, and was given for the test as it's described now. The 30 days are our choice.
- **Is a result that follows "no clear result" a correction or a second attempt?** The app can't see the bench. If the attempt was started with a permission, it's a correction. If the test was harmless then, so that nothing was started, it's a second attempt. An unclear result that was saved before the app kept track of this counts as never started. A correction is taken even after the owner has refused a second attempt, so a curator could record one that way. Blocking that would block honest corrections too.
- **Does a permission end when a later result makes the test less useful?** No. Both people see the new figures, and the owner can take it back.
- **May a mineral give more than one result in a test?** Yes. A cell lists every result that the mineral can give, and only a result outside that list contradicts it.
- **Does "at worst" allow for a test that gives no clear result?** No, since every test would then show the same figure. It's the worst of the results that the test lists.
- **Who decides that a test is harmless?** The curators, and we trust them. If one unticks "It leaves a mark", the test needs no permission, except from owners who have refused it. One curator can do that alone, even while owners have a request waiting, and nobody is told. The alternative is to need an admin, or to go on asking those owners.
- **Should striking out a second attempt bring back the first?** Today it doesn't. The specimen then reads as if that test had never been tried, even if the first attempt marked it, and only the history says otherwise. Striking out also takes just one click, and a damaging test's result can't be entered again without a new permission.
- **How much may the public add?** Each member may add 1,000 history entries a day, which is our choice. That doesn't stop someone with many accounts, since anyone can join and nothing can be deleted. The bench lists every specimen at once, and stops loading at 10,000 to 20,000 that have the longest notes. The alternatives are joining by invitation, or a paged bench and a way to erase an account's specimens.
- **Should a photo's location be removed?** A photo is kept as it came, so the curators can read where it was taken, which may be the owner's home. The page doesn't say so.
- **Do curators see every specimen?** Yes. "Only their own" is taken to be about members of the public.

## Rules that always hold
### Who may see and do what
- A **visitor** can only join, sign in and reset a password.
- A **member** reads the mineral table and the tests, and registers specimens. They see only their own, and can't tell whether anyone else's exists.
- Only a specimen's **owner** describes it, allows or refuses a test on it, and withdraws it. A specimen never changes hands.
- A **curator** sees every specimen. Only curators change the table and the tests, ask for permission, start tests, enter results and write reports.
- An **admin** is a curator who also gives out roles. No role lets anyone answer for an owner.

### Permission
- No test that leaves a mark is started without the owner's current permission.
- Such a test gets no result unless it was started first. The one exception is correcting a clear result that was entered while the test was harmless.
- A harmless test gets no first result, and none in place of an unclear one that was never started, if it's retired or refused, or if the specimen has been withdrawn or reported on.
- One permission is good for one attempt, at one test, on one specimen.
- A permission ends for good if the test's name, method or mark is reworded, if the test is retired, or if the specimen is withdrawn or reported on.
- No test is started while its owner's account is disabled. Their permission can be used again if they're let back in before it runs out.
- A yes that was sent before a no never undoes it.
- A refusal stands until the owner changes it, even if the test is later called harmless. A curator can't ask again meanwhile.
- No test is started, asked for or allowed if it's retired, or if the specimen has been withdrawn or reported on.

### Narrowing
- A mineral is ruled out only by a result that contradicts the table, never by a blank in it.
- Whichever of its results a test gives, no more minerals are left than the "at worst" figure said, and one of its results leaves just that many.
- The table and the specimens only have results that their test lists.

### The record
- Every request, answer, start, result, correction, report, withdrawal and reopening goes in the specimen's history, which is never rewritten. An entry says what really happened, who did it and when.
- A report names one of the remaining candidates, or none. It can't be written while a test is under way, and it stays as written if the table changes. Its results can't be corrected until a curator reopens it.

## Other rules that a user would notice
- Tests are retired and never deleted. A retired test isn't offered, but its results still count.
- No two minerals, no two tests and no two results of one test have the same name.
- A curator can correct a result, or strike out a test that wasn't really carried out. A test that gave no clear result can be tried again. A correction needs no permission, even after a withdrawal or once the test is retired, and ends any that was given for a second attempt.
- Candidates always follow the table as it is now, so editing the table changes them for every specimen.
- An owner can allow a test without being asked, and can take that back until the test is started. A yes only counts for the terms and figures that were on their screen, but a no counts even from a screen that's out of date. They can take a yes back, or withdraw a specimen that has one, even when the server is too full for their other changes.
- An owner who has been asked about a test, or has answered, can still refuse it after it's called harmless. Allowing a harmless test just lifts a refusal, with no limit of time or attempts.
- Registering, writing, allowing, resubmitting and repeating a refusal count toward a member's daily limit. Their day is the 24 hours from the first of those. A new refusal and a withdrawal are always taken, and curators have no limit.
- The owner and the curators can write messages in a specimen's history. There are no notes that the owner can't see.
- A report or a withdrawal also ends any requests, and reopening doesn't bring them back. A test that was already under way at a withdrawal still gets its result.
- A specimen can have one photo of up to 10 MB, and an owner 500 photos or 500 MB in all.
- An owner is mailed a link when a curator asks for permission, writes a message or reports. Curators get no mail about specimens.
- Renaming one of a test's results renames it everywhere but the history. A result that's in use can't be removed.
- A curator can register a specimen of her own, and then answers for it as its owner.
- Specimens are withdrawn and never deleted.
