# Reviews

## 2027-01-09, at 018b782
Three bugs, all in the page. I found no broken division, lost save or leak of points. In the cases below, Erin is the executor, and the heirs are listed in the order given.

### Bugs
1. **The executor can't tell who gets which of two belongings that have the same name.**
   - Input: Erin lists "Watch" with the note "Grandpa's gold Omega", and "Watch" with the note "Broken plastic Casio". Neither has a photo. Ann gives them 90 and 10, Bo gives 10 and 90, and Erin closes.
   - Right answer: the checklist shows that the Omega goes to Ann and the Casio to Bo. That's what SPEC.md's checklist is for, and the app takes both names without a warning. Two of "Painting" or "Ring" are ordinary in a house.
   - What it did: the rows read "Watch, Ann" and "Watch, Bo", with no note, and a search for "Omega" finds nothing. With the points reversed, so that Bo gets the Omega, all five of Erin's screens have exactly the same text. She has to guess, and can't rename anything after the division.
   - Offers have the same fault. If the holder of the Casio offers it for the Omega, the confirmation says "You get Watch, and give Watch." Only the change in points hints at which is which.
2. **The checklist cuts off the name of whoever gets a belonging.**
   - Input: the heirs are "Christopher Montgomery Sr.", with 100 on the Piano, and "Christopher Montgomery Jr.", with 100 on the Clock. Erin closes, and opens Handover in a window 1,920 pixels wide.
   - Right answer: each row says which of them it goes to, as the printed list does.
   - What it did: both rows say "Christopher Montgomery…", and hovering shows no more. At 1,200 pixels, a bequest likewise went to "St Mary's Church of Upp…".
3. **A bequest that's undone within a pause erases the points that an heir has typed on that belonging.**
   - Input: Ann types 27 on the Clock and 3 on the Quilt, and doesn't save. Erin pauses, marks the Clock as willed, takes that off again, and reopens. Ann's page stays open.
   - Right answer: the Clock still has 27. NOTES.md says that unsaved points stay in the page through a pause, and these lists haven't changed.
   - What it did: the Quilt kept its 3, but the Clock's field was blank, and her next save gave it nothing. A notice says "You had typed: “27”", but not where.

### For the owner to decide
Each of these follows the ticket, NOTES.md or README.md, and could hurt someone. I saw each happen.
- **Since leftovers were set apart, an heir who never answered can beat one who put all 100 points on an item.** Take the ticket's nine belongings. Ann puts 100 on the Piano, Bo saves nothing, and Erin closes after the due date. Bo got the Piano in 9 of 19 closings, which left Ann a share worth 0. Before the ticket, he got it in none of 19. Without the leftovers he counts as wanting only the Piano, so it's a dead heat. Should he count as spread over everything that's divided?
- **The exception in the deal can tell everyone that an heir gave no points.** There are a Piano, a Clock and a Mop. Ann gives the first two 90 and 10, and Bo 10 and 90. If Cy gives none, he gets the Mop out of turn. If he gives 50 and 50, Ann gets it and he gets nothing at all. This bears on the open question in NOTES.md.
- **The deal can leave two heirs each preferring the other's share,** though SPEC.md has such shares swapped. On a Piano, a Clock and a Quilt, Ann gives 50, 30 and 20, Bo gives 50, 10 and 40, and Cy gives none. A Mop is left over. When Bo wins the lot, Ann gets the Quilt and the Mop, and Cy the Clock.
- **An executor can still stand in for an heir, or rename what has points on it.** Erin listed "Bo" at her own address before the first opening, and Ann's overview gave no sign of it. In another estate she paused, renamed Ann's 100-point Piano "Mop", added a new "Piano", and took Bo's place. Ann didn't come back, so she got the Mop and Erin the Piano. The record did show those changes.
- **An estate is stranded if its executor's account is disabled.** Neither an heir nor an admin could close it after the due date.
- **Some real people are shut out.** An heir at zoë@example.com can't be listed. An executor is refused a 21st estate, and divided ones count for good, which a solicitor would run into.
- **"Spread evenly" can't be even, and doesn't say so.** With 300 belongings, it gave a point to each of the first 100, and none to the rest.
- **The first press of "Close and divide" fails if the overview was open when the last heir finished.** The screen had said "Everyone has finished" for a minute. A second press works.
- **Letters that wait out a mail outage all tell the latest news.** After an opening, a reopening and a closing, an heir got "The belongings have been divided" three times.

### What else I tried
These all came out right, through the built server, Chromium and scenes that aren't committed.
- The ticket's cases 1 to 4, and 30 heirs with 300 belongings under four patterns of points. Each of those closed within 0.1 s. The printed checklist had all 300 rows.
- Two acceptances racing a tick, a kill and a restart, a second closing, and an admin's and a stranger's attempts to look in. Look-alike addresses got no heir's place.
- Whether live updates tell the executor of an unfinished list or a private offer, and whether points stay in the browser's storage, or come back by Back after signing out.
- Typed points through a second tab's save, a 40-second outage and an ended session. Repeated clicks, photos that were replaced and put back, and a due date in the hour that the clocks skip.
- A relay that refuses or defers some addresses. The others' letters went at once.

## 2027-01-09, a second review, at f716f8d
The code is the same as above, so those bugs still stand. I found three more, all in the page, and none in the server. I saw them in headless Chromium against the built server. A scene's simulated browser wasn't tried for them.

### Bugs
1. **An heir's points are left on the computer, in plain text, after they sign out.**
   - Input: in a fresh Chromium profile, Ann signs in and types 73 on the Piano and 27 on the Clock. She waits ten seconds, signs out and quits the browser. It's the same if she saves first.
   - Right answer: her points aren't on the disk. NOTES.md says that they're "never stored on the device", and families share computers. README.md doesn't list this as a gap.
   - What it did: the profile's `Default/Sessions/Session_*` file has `text 73 text 27`, in UTF-16 and in the order of the belongings, along with the address of the wish list. They were still there after Bo had signed in, and after the browser's next start. It takes reading that file, since going Back as Bo didn't show them.
2. **On a phone, scrolling the wish list changes the points.**
   - Input: Ann has saved 60, 20 and 20 on the Piano, Clock and Quilt. She opens My wishes on a touch screen of 390 by 844, which I emulated. She swipes straight up to read on, and her finger starts on the Piano's slider, at (60, 513), well away from its knob.
   - Right answer: the list scrolls, and the Piano keeps its 60.
   - What it did: the Piano dropped to 14 as it scrolled out of sight. The tally said "46 points left" and "Not saved yet", but not what had changed. Pressing "Scale to 100" and "Save my wishes" then saved 26, 37 and 37, so her favorite came last. The sliders cover most of each row's width, and 7 of 20 swipes at different places in the list changed some points.
3. **Dragging a belonging's photo overwrites a photo, and can put a false entry in the record.**
   - Input: the Piano and the Clock have photos, and wishes are paused. On Belongings, Erin presses the Piano's photo to enlarge it, and the mouse slips 15 pixels before she lets go. Then she reopens.
   - Right answer: nothing is recorded. NOTES.md says that the same picture, uploaded again, is no change.
   - What it did: the photo was saved afresh, and the record, which can't be altered, has the Piano's photo as changed. Ann's wish list marks the Piano "Corrected".
   - If the drag ends on the Clock's card, as when she tries to reorder the list, the Clock gets the Piano's photo. Nothing asks first, and the app can't bring the Clock's own photo back.

### For the owner to decide
I saw each of these happen.
- **An heir can get every belonging that only another heir asked for.** Ann puts 60 on the Piano, and 2 on each of 20 keepsakes. Bo puts 51 on the Piano and 49 on the Clock. Ann gets only the Piano. Bo envies her from then on, so he gets the Clock and all 20 keepsakes, on which he put nothing. That's SPEC.md's method, but it's also the chore that the ticket wanted spread.
- **The record can leave out that a belonging went to the will.** In a pause, Erin removes the Piano that Ann has points on, and lists a new "Piano" that's willed to Erin. The record says only "Piano was removed. Piano was added.", which reads as if it were back in the division. It's gone from the wish list, and Ann has to look at Belongings to learn why. Should an added belonging's entry give its bequest?
- **A stray click on the checklist ends offers for good.** A belonging's name ticks it off. Erin double-clicked "Clock", as one does to copy a word. It ended up unticked, but Ann's open offer for it had lapsed, which Erin isn't told and nobody is mailed about.
- **"Cancel" doesn't undo "Remove its photo".** They're side by side in the editor, but the photo goes at once, with no confirmation.
- **An unused invitation from staff keeps an heir out.** Eight days after an admin invited Cy at /people, "Forgot your password?" mailed nothing, and joining told him to ask to be invited again. The executor can't do that, and the due date runs on.
- **A printed checklist doesn't say that it's filtered.** With "Ann" in the search, the print view had three rows under "0 of 8 handed over", and no sign of the search.
- **The first press of "Remove" fails after the executor adds that belonging's photo.** It says that the belonging "has changed since you opened it", though she changed it herself on that screen.

### What else I tried
These all came out right.
- The ticket's cases 6 and 7. For 7, I built three earlier releases, and opened their divided, open and paused estates with this one.
- A data file that's cut short, a missing data folder with DATA_THERE, and a second server on the same folder. Each refuses to start, and says why.
- Another person's retry key, another estate's ids, answers to someone else's offer, and 320 belongings or 8 heirs of one address added at once.
- Signing out in a second tab, someone else signing in over an ended session, a password reset, and joining or being invited at a taken address.
- Odd numbers in the points fields, 300 belongings on a phone's wish list, and ticks that are quick or made offline.
- An offer that's withdrawn and replaced during its confirmation, going Back from one estate's offer form to another's, a photo that's still uploading when wishes open, and keeping a due date in the hour that the clocks repeat.

I couldn't try a backup, since this copy of Stet lacks the tool with which `stet deploy docker` makes out/backup.
