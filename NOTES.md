# Notes

## Open questions
- Should "Tea pot" and "Teapot" be numbered as one name? They aren't, since "ignoring spacing" is
  taken as it is for heirs' names: how many spaces there are doesn't count, but a gap between two
  words does.

## Rules that always hold
1. Nobody sees an heir's points but that heir: no other heir, no executor and no admin.
2. Nobody sets or changes an heir's points but that heir, and only while wishes are open.
3. Nobody spends more than 100 points, and a list is finished only when all 100 are spent.
4. An item that the will assigns takes no points, and stays out of the division.
5. Every other item goes to exactly one heir.
6. By their own points, no heir prefers another's share of the division once its best item is set
   aside. An heir with no points on what's divided counts each item as one. Nothing is promised of
   what heirs hold after an accepted offer.
7. Only the executor changes the belongings and the heirs, and only while the estate is being
   prepared or is paused.
8. Nobody is shut out early: an estate closes only when every list is finished or the due date
   has passed, and that date is never brought forward, even by pausing and opening again.
9. A division is final. An executor who could divide twice could choose between the results, and
   learn about the heirs' points by comparing them.
10. Only the executor ticks off the handover, and only after the division.
11. Someone who is neither an estate's executor nor its heir sees nothing of it.
12. Wishes never reopen on different lists without every heir being able to see what was corrected,
    and nobody can alter that record short of deleting the estate.
13. Nothing that's mailed, or shown to anyone else, depends on an heir's points, beyond who has
    finished, who gets what, and what heirs choose to offer and accept.
14. Every divided belonging has exactly one holder: the one given by the division and then the
    accepted offers, in order. It changes hands only when both heirs have agreed to exactly that
    offer, and never while it's ticked off.
15. Nothing that anyone else is shown, mailed or refused reveals an unaccepted offer between two
    heirs.
16. An offer is never edited or reopened, and nobody can alter the record of accepted offers.
17. No heir is dealt two or more leftovers more than another heir.
18. Leftovers never change who gets a belonging that has points on it.
19. Of two unenvied heirs who are level and want something that's left, one who gave no points never
    goes before one who gave some.
20. Points and photos change only when someone sets them.
21. In a divided estate, no two belongings read alike on the checklist or in an offer.
22. Points are never left on the device, saved or not. README.md says what's beyond a page's reach.

## Who may do what
| | Executor | Heir | Anyone else |
|-|-|-|-|
| Start an estate, and be its executor | yes | yes | with an account |
| See the belongings, the executor's address, the heirs' names, who has finished and the record of corrections | yes | yes | no |
| See the heirs' email addresses, and who has never opened the estate | yes | no | no |
| Change the belongings and the heirs, and open or close wishes | yes | no | no |
| See and change a wish list | their own, if an heir | their own | no |
| See who gets what, and what has been handed over | yes | yes | no |
| See what the shares are worth | by their own points, if an heir | by their own points | no |
| Tick off the handover | yes | no | no |
| Make, accept, decline or withdraw an offer | only as an heir | yes | no |
| See an offer to a named heir | only as one of its two heirs | if one of its two heirs | no |
| See the open offers to any heir, and the record of accepted offers | yes | yes | no |

The site's staff and admins look after accounts. To an estate they are "anyone else".

## Other rules
- The executor may be an heir too. They see their own points and nobody else's.
- An heir is whoever has confirmed the email address that the executor listed, with A to Z in
  either case. They can be listed before they have an account, and see the estate at once.
- An heir's address can't be edited. Removing an heir erases their points. The server's reply to
  each of their saves is kept for a day, for their own retries, and its files take a day more to
  clear.
- An heir's address has to be in plain ASCII, though an account's needn't be.
- Two heirs of one estate can't have the same address, or names that differ only in case, spacing
  or invisible characters.
- Wishes open only with two heirs or more, and at least one item to divide.
- The due date is at least three days after wishes open. At an opening, and when more time is given,
  it's at most 180 days of 24 hours off, unless it's the date that the heirs already have.
- Until the due date, closing waits for every heir. After it, the executor may close anyway. An
  unfinished list then counts as it was saved, and an heir who gave no points counts as wanting
  every item equally.
- While wishes are open or paused, the executor sees "Hasn't opened it yet" beside each heir who has
  never opened any of the estate's screens while signed in, whether or not they have an account. The
  closing's confirmation names them, but they don't affect when it's allowed.
  - An heir who has ever finished counts as having opened it. An unfinished list doesn't count,
    since that would tell that it exists, and nor does a visit before the release that added this.
  - An heir who is removed and listed again starts as not having opened it.
- An heir can change their points until the estate closes, even after the due date.
- The executor can pause wishes to correct the lists. Points are kept, but each heir has to save
  their list again for it to count as finished. Points on an item that leaves the division don't
  count. They return if its bequest is taken off before the heir next saves.
- Points stay on a belonging whose description changes. The wish list marks each belonging that a
  reopening corrected or added, with any earlier names, from then on.
- Each reopening records, with its date, how the lists differ from the opening before. The overview
  shows that record at every stage, newest first, and leaves out a reopening that corrected nothing.
  - It has the heirs removed and added, by name and never by address, and the belongings removed and
    added. Either one that's removed and listed again appears as both, since its points are gone.
  - It has a belonging's old and new name and bequest. Of its kind, note and photo, it says only
    which changed. The same picture, uploaded again, is no change.
  - An edit that's undone within the pause leaves no entry, and nor does anything before the first
    opening, or before the release that began the record.
- A swipe up or down the wish list only scrolls, wherever it starts, and so does a touch that stops
  it moving. A finger sets a slider by dragging it sideways, or by a tap.
- Points can be scaled to 100 only while every field is blank or has a whole number from 0 to 100.
- Points that an heir hasn't saved stay in their open page through a pause, and can be saved once
  wishes open again.
- Gifts in the will don't count toward a share, so an heir who is left the house gets no less of the
  rest. They may go to someone who isn't an heir.
- The belongings that have points are taken in turns. Of the unenvied heirs who want something
  that's left, the one whose share is worth least to them takes their favorite. If two are level,
  one who gave points goes before one who gave none. Next is the one who put more points on their
  favorite, then the one with fewer items, and after that lots are drawn. An unfinished list counts
  in proportion to what was spent, and so does an heir who gave none, at one for each belonging that
  has points. If none of them wants anything that's left, the same order holds among them all.
- An heir who likes several items equally takes the one that has the fewest points from everyone,
  and then the one that was listed first.
- Lots are drawn once for a division, and put the heirs in an order that settles every dead heat.
- An estate can be paused 20 times at most. After the 20th reopening it can't be corrected or
  deleted, but can still be divided.
- An estate can be deleted only while it's being prepared or is paused.
- An estate has up to 300 belongings and 30 heirs, and one account is executor of up to 20 estates.
  Divided ones count toward that.
- Heirs are emailed each time that wishes open, and at the division. No email has points or shares
  in it, and a name can't add lines to one. One account can send up to 200 such invitations in a
  day.
- A reopening's email says whether the heirs, the belongings, both or neither were corrected. If
  wishes are paused again before it has gone, it's sent only if something was corrected.
- An heir who was listed when wishes opened is emailed once on being removed, or when the estate is
  deleted. The letter names the estate and the executor, and gives the executor's address. The daily
  limit neither counts nor stops it, and the confirmation says who will get it. In a pause that
  began before the release that added this, whoever was listed at that release counts as invited.
- A belonging can have one photo, which is locked along with the lists. The page shrinks it first,
  which drops any record of where it was taken. One account can store up to 500 MB of photos.
- A photo is set by choosing a file, or by dropping one from the computer on its belonging's card. No
  picture in the app can be dragged, even out of it.

## Leftovers
- A leftover is a belonging in the division on which no heir's saved list has a point at the
  closing. An unfinished list counts, and so does one from before a pause. An heir who gave no
  points keeps nothing from being a leftover.
- The other belongings are divided first, as if the leftovers weren't listed. The leftovers are then
  dealt in the order in which they were listed, one to each heir in turn, envied or not. The heirs
  go in the order in which they were listed, so one who was removed and listed again goes last.
- Fairness comes before the order of the deal, so there's one exception, which keeps rule 6. If the
  last round wouldn't reach everyone, and would leave an heir who gave no points two belongings
  behind another heir, the heirs who have the most belongings go last in that round. The listed
  order holds among them, and among the rest.
- Shares aren't swapped after the deal, even if an heir who gave no points is then in a loop of
  envy, since that would break rule 18.
- No screen or letter marks which belongings were leftovers.
- An estate that was divided before rule 17, 18 or 19 was released keeps its shares.

## Belongings with the same name
- The same name can be listed twice. Once the estate is divided, whenever that was, the belongings
  whose names differ only in case, spacing or invisible characters are numbered in listed order, as
  "Watch (1)" and "Watch (2)". Those that the will assigns count, and each keeps its own spelling.
- A number is skipped if that would be another belonging's label, which keeps rule 21. Beside one
  that was listed as "Watch (1)", two of "Watch" are "Watch (2)" and "Watch (3)".
- Everyone gets that label on every screen and in every confirmation and refusal. The record of
  corrections has plain names, and so does "Earlier called", which quotes it.
- The checklist shows a numbered belonging's note, in print too, and its search finds that note. It
  neither shows nor searches any other note.

## Offers
- After the division, an heir can offer one other heir up to 10 belongings for up to 10 of theirs.
  Either side may be empty, but not both. That heir accepts or declines.
- An heir can also offer one belonging to any heir, for nothing. The first other heir to accept gets
  it. It can't be declined, and a belonging has one such offer open at most. Once it has ended
  unaccepted, only its maker still sees it.
- Each belonging must be held by the heir who'd give it up, not be ticked off, not be assigned by
  the will, and be named only once. An offer has no money and no message.
- Its maker can withdraw an offer while it's open. Accepting moves everything at once, and is final.
- When a belonging changes hands or is ticked off, every open offer that has it lapses for good.
- An heir may make 300 offers in an estate, of which 20 in any 24 hours may be to a named heir.
  Those that have ended count too, and a refused one doesn't. Answering is never limited.
- An heir's overview counts the open offers that name them. An offer to any heir awaits nobody.
- The record has each accepted offer, newest first, with its date and who gave what to whom.
- Before making or accepting an offer, an heir sees what their holding is worth by their own points,
  now and afterward. Points never block or suggest an offer.
- Once any offer has been accepted, the shares screen shows the holdings above the division, even if
  everything has since gone back.
- The checklist names the present holder. "Decided by" says "Agreement" if the division chose
  someone else. A tick from a screen that shows another holder is refused, and names the present
  one. So is an untick, which would undo a handover to someone whom that screen doesn't show.
- A named heir is emailed once about an offer, even if it has ended by then. On an acceptance, the
  maker and the executor get one email each, leaving out whoever accepted. These letters name the
  estate and the heirs but no belongings, and link to the estate's offers. The daily limit on
  invitations neither counts nor stops them. Nothing else about an offer is mailed.
