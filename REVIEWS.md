# Reviews

## 2027-01-09, at 018b782
Three bugs, all in the page. I found no broken division, lost save or leak of points. In the cases below, Erin is the executor, and the heirs are listed in the order given.

### Bugs
1. **The executor can't tell who gets which of two belongings that have the same name.**
   - Input: Erin lists "Watch" with the note "Grandpa's gold Omega", and "Watch" with the note "Broken plastic Casio". Neither has a photo. Ann gives them 90 and 10, Bo gives 10 and 90, and Erin closes.
   - Right answer: the checklist shows that the Omega goes to Ann and the Casio to Bo. That's what SPEC.md's checklist is for, and the app takes both names without a warning. Two of "Painting" or "Ring" are ordinary in a house.
   - What it did: the rows read "Watch, Ann" and "Watch, Bo", with no note, and a search for "Omega" finds nothing. With the points reversed, so that Bo gets the Omega, all five of Erin's screens have exactly the same text. She has to guess, and can't rename anything after the division.
   - Offers have the same fault. If the holder of the Casio offers it for the Omega, the confirmation says "You get Watch, and give Watch." Only the change in points hints at which is which.
2. **The checklist cuts off the name of whoever gets a belonging.**
   - Input: the heirs are "Christopher Montgomery Sr.", with 100 on the Piano, and "Christopher Montgomery Jr.", with 100 on the Clock. Erin closes, and opens Handover in a window 1,920 pixels wide.
   - Right answer: each row says which of them it goes to, as the printed list does.
   - What it did: both rows say "Christopher Montgomery…", and hovering shows no more. At 1,200 pixels, a bequest likewise went to "St Mary's Church of Upp…".
3. **A bequest that's undone within a pause erases the points that an heir has typed on that belonging.**
   - Input: Ann types 27 on the Clock and 3 on the Quilt, and doesn't save. Erin pauses, marks the Clock as willed, takes that off again, and reopens. Ann's page stays open.
   - Right answer: the Clock still has 27. NOTES.md says that unsaved points stay in the page through a pause, and these lists haven't changed.
   - What it did: the Quilt kept its 3, but the Clock's field was blank, and her next save gave it nothing. A notice says "You had typed: “27”", but not where.

### For the owner to decide
Each of these follows the ticket, NOTES.md or README.md, and could hurt someone. I saw each happen.
- **Since leftovers were set apart, an heir who never answered can beat one who put all 100 points on an item.** Take the ticket's nine belongings. Ann puts 100 on the Piano, Bo saves nothing, and Erin closes after the due date. Bo got the Piano in 9 of 19 closings, which left Ann a share worth 0. Before the ticket, he got it in none of 19. Without the leftovers he counts as wanting only the Piano, so it's a dead heat. Should he count as spread over everything that's divided?
- **The exception in the deal can tell everyone that an heir gave no points.** There are a Piano, a Clock and a Mop. Ann gives the first two 90 and 10, and Bo 10 and 90. If Cy gives none, he gets the Mop out of turn. If he gives 50 and 50, Ann gets it and he gets nothing at all. This bears on the open question in NOTES.md.
- **The deal can leave two heirs each preferring the other's share,** though SPEC.md has such shares swapped. On a Piano, a Clock and a Quilt, Ann gives 50, 30 and 20, Bo gives 50, 10 and 40, and Cy gives none. A Mop is left over. When Bo wins the lot, Ann gets the Quilt and the Mop, and Cy the Clock.
- **An executor can still stand in for an heir, or rename what has points on it.** Erin listed "Bo" at her own address before the first opening, and Ann's overview gave no sign of it. In another estate she paused, renamed Ann's 100-point Piano "Mop", added a new "Piano", and took Bo's place. Ann didn't come back, so she got the Mop and Erin the Piano. The record did show those changes.
- **An estate is stranded if its executor's account is disabled.** Neither an heir nor an admin could close it after the due date.
- **Some real people are shut out.** An heir at zoë@example.com can't be listed. An executor is refused a 21st estate, and divided ones count for good, which a solicitor would run into.
- **"Spread evenly" can't be even, and doesn't say so.** With 300 belongings, it gave a point to each of the first 100, and none to the rest.
- **The first press of "Close and divide" fails if the overview was open when the last heir finished.** The screen had said "Everyone has finished" for a minute. A second press works.
- **Letters that wait out a mail outage all tell the latest news.** After an opening, a reopening and a closing, an heir got "The belongings have been divided" three times.

### What else I tried
These all came out right, through the built server, Chromium and scenes that aren't committed.
- The ticket's cases 1 to 4, and 30 heirs with 300 belongings under four patterns of points. Each of those closed within 0.1 s. The printed checklist had all 300 rows.
- Two acceptances racing a tick, a kill and a restart, a second closing, and an admin's and a stranger's attempts to look in. Look-alike addresses got no heir's place.
- Whether live updates tell the executor of an unfinished list or a private offer, and whether points stay in the browser's storage, or come back by Back after signing out.
- Typed points through a second tab's save, a 40-second outage and an ended session. Repeated clicks, photos that were replaced and put back, and a due date in the hour that the clocks skip.
- A relay that refuses or defers some addresses. The others' letters went at once.
