# Notes

## Rules that always hold
1. Nobody sees an heir's points but that heir: no other heir, no executor and no admin. Nothing
   that's mailed, or shown to anyone else, depends on them, beyond who has finished, who gets what,
   and what heirs choose to offer and accept.
2. Points are never left on the device, saved or not. README.md says what's beyond a page's reach.
3. An heir's points change only when that heir sets them, while wishes are open. They spend at most
   100, and their list is finished only when all 100 are spent.
4. A belonging that the will assigns takes no points, and stays out of the division. Every other
   goes to exactly one heir.
5. By their own points, no heir prefers another's share of the division once its best item is set
   aside. An heir with no points on what's divided counts each item as one. Nothing is promised of
   what heirs hold after an accepted offer.
6. Of two unenvied heirs who are level and want something that's left, one who gave no points never
   goes before one who gave some.
7. No heir is dealt two leftovers more than another, and leftovers never change who gets a belonging
   that has points on it.
8. Nobody is shut out early: an estate closes only when every list is finished or the due date has
   passed, and that date is never brought forward, even by pausing and opening again.
9. A division is final, whichever release made it. An executor who could divide twice could choose
   between the results, and learn about the heirs' points by comparing them.
10. The heirs, the belongings and their photos change only when the executor sets them, while the
    estate is being prepared or is paused. Only the executor ticks off the handover, and only after
    the division.
11. Wishes never reopen on different lists without every heir being able to see what was corrected,
    and nobody can alter that record short of deleting the estate.
12. Every divided belonging has exactly one holder: the one given by the division and then the
    accepted offers, in order. It changes hands only when both heirs have agreed to exactly that
    offer, and never while it's ticked off. An offer is never edited or reopened, and nobody can
    alter the record of accepted offers.
13. Nothing that anyone else is shown, mailed or refused reveals an unaccepted offer between two
    heirs.
14. Someone who is neither an estate's executor nor its heir sees nothing of it. That includes the
    site's staff and admins.
15. In a divided estate, no two belongings read alike on the checklist or in an offer.

## Estates and heirs
- Anyone with an account can start an estate, and is then its executor. The executor may be an heir
  too.
- The executor and every heir see the belongings, the executor's address, the heirs' names, who has
  finished, who gets what, what has been handed over, the open offers to any heir, and the records
  of corrections and of accepted offers.
- An estate has up to 300 belongings and 30 heirs. It can be deleted only while it's being prepared
  or is paused.
- An heir is whoever has confirmed the email address that the executor listed, with A to Z in
  either case. They can be listed before they have an account, and see the estate at once.
- Two heirs of one estate can't have the same address, or names that differ only in case, spacing
  or invisible characters.
- An heir's address can't be edited. Removing an heir erases their points, but the server's reply to
  each of their saves is kept for a day, for their own retries, and its files take a day more to
  clear.
- Gifts in the will don't count toward a share, so an heir who is left the house gets no less of the
  rest. They may go to someone who isn't an heir.
- A belonging can have one photo. It's set by choosing a file, or by dropping one from the computer
  on its card. The page shrinks it first, which drops any record of where it was taken. One account
  can store up to 500 MB of photos.
- No picture in the app can be dragged, even out of it.

## Wishes
- Wishes open only if there's at least one belonging to divide.
- The 180 days within which a new due date has to fall are of 24 hours each. The date that the heirs
  already have can be kept, however far off it is.
- An heir can change their points until the estate closes, even after the due date. An unfinished
  list then counts as it was saved.
- Points can be scaled to 100 only while every field is blank or has a whole number from 0 to 100.
- A swipe up or down the wish list only scrolls, wherever it starts, and so does a touch that stops
  it moving. A finger sets a slider by dragging it sideways, or by a tap.
- While wishes are open or paused, the executor sees "Hasn't opened it yet" beside each heir who has
  never opened any of the estate's screens while signed in, whether or not they have an account. The
  closing's confirmation names them, but they don't affect when it's allowed.
  - An heir who has ever finished counts as having opened it. An unfinished list doesn't count,
    since that would tell that it exists, and nor does a visit before the release that added this.
  - An heir who is removed and listed again starts as not having opened it.

## Pauses
- An estate can be paused 20 times at most. After the 20th reopening it can't be corrected or
  deleted, but can still be divided.
- Saved points are kept through a pause, and stay on a belonging whose description changes. Those on
  a belonging that leaves the division don't count. They return if its bequest is taken off before
  the heir next saves.
- Points that an heir hasn't saved stay in their open page through a pause, and can be saved once
  wishes open again. The exception is a belonging that leaves the division, even by a bequest that's
  undone within the pause: what was typed on it is erased.
- The wish list marks each belonging that a reopening corrected or added, with any earlier names,
  from then on.
- The overview shows the record of corrections at every stage, newest first, and leaves out a
  reopening that corrected nothing.
  - It has the heirs removed and added, by name and never by address, and the belongings removed and
    added. Either one that's removed and listed again appears as both, since its points are gone.
  - It has a belonging's old and new name and bequest. Of its kind, note and photo, it says only
    which changed. The same picture, uploaded again, is no change.
  - An edit that's undone within the pause leaves no entry, and nor does anything before the first
    opening, or before the release that began the record.

## Turns
- The belongings that have points are divided first, in turns, as if no others were listed. Of the
  unenvied heirs who want something that's left, the one whose share is worth least to them takes
  their favorite. If two are level, rule 6 comes first. Next is the one who put more points on their
  favorite, then the one with fewer items, and after that lots decide. If none of them wants
  anything that's left, the same order holds among them all.
- An unfinished list counts in proportion to what was spent, and so does an heir who gave none, at
  one for each belonging that has points.
- An heir who likes several items equally takes the one that has the fewest points from everyone,
  and then the one that was listed first.
- Lots are drawn once for a division, and put the heirs in an order that settles every dead heat.

## Leftovers
- A leftover is a belonging in the division on which no heir's saved list has a point at the
  closing. An unfinished list counts, and so does one from before a pause. An heir who gave no
  points keeps nothing from being a leftover.
- The leftovers are dealt in the order in which they were listed, one to each heir in turn, envied
  or not. The heirs go in the order in which they were listed, so one who was removed and listed
  again goes last.
- Fairness comes before the order of the deal, so there's one exception, which keeps rule 5. If the
  last round wouldn't reach everyone, and would leave an heir who gave no points two belongings
  behind another heir, the heirs who have the most belongings go last in that round. The listed
  order holds among them, and among the rest.
- No screen or letter marks which belongings were leftovers.

## Belongings with the same name
- The same name can be listed twice. Once the estate is divided, whenever that was, the belongings
  whose names differ only in case, spacing or invisible characters are numbered in listed order, as
  "Watch (1)" and "Watch (2)". Those that the will assigns count, and each keeps its own spelling.
- How many spaces there are doesn't count, but a gap between two words does, so "Tea pot" and
  "Teapot" are two names. The same goes for heirs' names.
- A number is skipped if that would be another belonging's label, which keeps rule 15. Beside one
  that was listed as "Watch (1)", two of "Watch" are "Watch (2)" and "Watch (3)".
- Everyone gets that label on every screen and in every confirmation and refusal. The record of
  corrections has plain names, and so does "Earlier called", which quotes it.
- The checklist shows a numbered belonging's note, in print too, and its search finds that note. It
  neither shows nor searches any other note.

## Offers
- Either side of an offer to a named heir may be empty, but not both, and no belonging may be in it
  twice. An offer has no money and no message.
- An offer to any heir is of one belonging, for nothing, and the first other heir to accept gets it.
  A belonging has one such offer open at most. Once it has ended unaccepted, only its maker still
  sees it.
- An heir may make 300 offers in an estate, of which 20 in any 24 hours may be to a named heir.
  Those that have ended count too, and a refused one doesn't. Answering is never limited.
- An heir's overview counts the open offers that name them. An offer to any heir awaits nobody.
- The record shows the accepted offers newest first, each with its date and who gave what to whom.
- Before making or accepting an offer, an heir sees what their holding is worth by their own points,
  now and afterward. Points never block or suggest an offer.
- Once any offer has been accepted, the shares screen shows the holdings above the division, even if
  everything has since gone back.
- The checklist names the present holder. "Decided by" says "Agreement" if the division chose
  someone else. The refusal of a tick from a screen that shows another holder names the present one.
  An untick from such a screen is refused too, since it would undo a handover to someone else.

## Mail
- No email has points or shares in it, and a name can't add lines to one.
- Heirs are emailed each time that wishes open, and at the division. One account can send up to 200
  invitations in a day. That limit neither counts nor stops any other letter.
- A reopening's email says whether the heirs, the belongings, both or neither were corrected. If
  wishes are paused again before it has gone, it's sent only if something was corrected.
- An heir who was listed when wishes opened is emailed once on being removed, or when the estate is
  deleted. The letter names the estate and the executor, and gives the executor's address. The
  confirmation says who will get it. In a pause that began before the release that added this,
  whoever was listed at that release counts as invited.
- A named heir is emailed once about an offer, even if it has ended by then. On an acceptance, the
  maker and the executor get one email each, leaving out whoever accepted. These letters name the
  estate and the heirs but no belongings, and link to the estate's offers. Nothing else about an
  offer is mailed.
