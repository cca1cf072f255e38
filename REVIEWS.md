# Reviews

## 2027-01-08, at aedf8e2
I read the server and the page, and tried the built server by its calls and in Chromium:
- **Merging:** a name that's typed and cleared, a reload, a phone's width, a double click after a colleague's change, and 40 merges at once followed by a kill and a restart. I also merged under an open mineral form, report, permission and plan.
- **Permission:** 100 races of two Starts with a refusal, a plan just before and after its 30 days, and taking a plan back from a screen that's out of date.
- **The rest:** a stranger's calls, odd names, a photo after a month and after 520 replacements, 3,000 messages while the mail relay is down, and 6,000 minerals with 30,000 specimens.

I found two bugs. Neither loses data or lets a test start without permission.

### 1. With a large table, an owner can't allow a test
- **Input:** load the sample table. Add a test, Flame, that leaves a mark and has 25 results. Add 6,000 minerals, "Mineral 0000" to "Mineral 5999", which is about as many as are known. Every tenth has one result for Flame, and all other cells are blank. Ann registers a specimen, and a curator asks for Flame. Ann presses "Allow…" and then "Allow this test".
- **Right answer:** Flame is allowed. SPEC.md lets an owner allow a damaging test, and nothing limits the table. README.md says that when a table is too large for a figure, the rest of the page works as usual.
- **What it did:** the page says "the request is too large" (413) at each press, and the request goes on waiting. A plan of just Flame was accepted, but nothing tells her to try that, and it's a narrower permission. With as many minerals, a new test that's blank for all of them could be allowed with 12 results, and not with 20.

### 2. Taking a plan back doesn't say that it was too late, if the test gave no clear result
- **Input:** with the sample table, Ann allows Streak and then Cleavage, and her specimen gives Metallic and Very heavy. Her page goes offline. The curator starts Streak, and enters "No clear result". Ann presses "Take the plan back", and her connection returns.
- **Right answer:** she's told that it was too late for Streak, and only Cleavage is refused. NOTES.md says "A test that has been started is passed over, and the owner is told." That's what happens if Streak is still under way, or gave Yellow.
- **What it did:** she gets no such notice, though the mark has been made. The history says that she "took back the plan, and so refused Streak, Cleavage". The attempt does show among the results.

### For the owner to decide
README.md or NOTES.md allows each of these. I tried them, and they could hurt someone.
1. **Should one curator be able to get round permission unseen?** She called Acid harmless, entered Fizzes for an owner who had never been asked, and put the mark back. That history says only "entered Acid: Fizzes".
2. **Should a second attempt be told from a correction?** Acid was allowed, started and unclear, and Ann then refused another attempt. Fizzes was still taken, as "changed Acid from No clear result to Fizzes". If such a test is now called harmless, a real second attempt is told in the same way, and one that's unclear again isn't recorded at all.
3. **Should two specimens be able to have one label?** Two of my first 14,000 were both B03E-4A40. That was bad luck, but the chance is one in ten at 30,000. The label is what ties a box to its owner's permission.
4. **Should renaming a result change what a reported specimen gave?** After Acid's two results had their names swapped, a specimen that had fizzed and been reported showed "No fizz". Nor does a renamed result stop a merge whose preview had the old name.
5. **Should a blank win in a merge?** Merging Galena into Gold emptied Gold's Acid, with no undo. The dialog warns of such cells first. NOTES.md already asks this.
6. **Should names that look the same count as the same?** A merge accepted "quartz" followed by a zero-width space, as pasted text may have, while Quartz was in the table.

## 2027-01-08, at 54ca2f3
I read the server and the page, and tried the built server where the last review hadn't, by its calls and in Chromium:
- **A slow line:** saying no while a photo uploads, and a Start, a "Take back" and a result that each arrive too late.
- **Accounts:** inviting an address that's taken or already invited, joining in place of accepting, demoting a curator whose page is open, and Back after signing out on a shared device.
- **Forms and the bench:** two curators in one test's or mineral's form, adding and removing results, a report's choice as the candidates change, odd names in a report, the bench's search, and the longest names at a phone's width.
- **The rest:** photos that are empty, cut short, too large or SVG, a relay that defers or refuses some owners' mail, data saved by the first release (420b9f4), a saved log that's cut short, a refusal during 30 slow plans, and the pages with 6,000 filled-in minerals.

I didn't try out/backup, since `stet deploy docker` doesn't run on this machine. I found one bug. The code hasn't changed since the last review, so its two are still open.

### 1. An owner's no waits behind her photo, and the test can be started meanwhile
- **Input:** with the sample table, Ann allows Acid. On a line that uploads at 1 Mbit/s, she adds a 5 MB photo, and two seconds later presses "Take back" on Acid. Thirty seconds after that, a curator presses "Start the test".
- **Right answer:** Acid is refused at once, and isn't started. SPEC.md asks for her current permission, and NOTES.md says that she can take it back until the test is started. Her connection was working: another request from that tab was answered in 20 ms during the upload, and without the photo her no is saved within a second.
- **What it did:** her no wasn't sent until the photo had gone, 38 seconds after the press. Her page said "Waiting for the server. Please keep this page open." The curator was told "The permission is current. Go ahead." Ann was then told "That test has already been started.", and the history has no sign of her no. "Take the plan back" and "Withdraw" wait for a photo in the same way, and so do new results on her page.

### For the owner to decide
README.md or NOTES.md allows each of these, or doesn't speak of it. I tried them, and they could hurt someone.
1. **Should a stranger be able to stop the bench for good?** From one machine, I joined 95 times and registered 1,000 specimens with the longest names each time, in two and a half minutes. The curators' first screen then said only "Something went wrong.", and disabling those accounts didn't help. README.md names this gap, but there's no way back from it in the app, and the bench is how curators find a specimen.
2. **Should an owner be able to change what a report is about?** After her specimen was reported as Gold, Ann replaced its photo and renamed it "2 kg nugget". The museum's report stands beside those, and the history has no entry for either change.
3. **Should a permission outlast lost data?** Ann allowed Acid and took that back. With the last 100 bytes cut from the saved log, the server started, said so in its own log, and had her yes without her no. Restoring a backup would lose a later no too. Neither README.md nor the page tells curators to ask again.
4. **Should Retire ask first?** One press on "Retire" for Acid ended Ann's whole plan of Streak and Acid, and "Bring back" didn't restore it. The curator wasn't warned, as she is before rewording. Ann got no mail and no history entry, so she only finds out by opening that specimen's page.
5. **Should a test be able to have a result called "No clear result"?** The test's form doesn't say that there's one already. Once a curator added it to Streak, the menu had those words twice. The first ruled out all seven of a metallic specimen's candidates, and the results and the history read just as they would for an unclear attempt.
