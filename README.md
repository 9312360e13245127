# Heirs' Wish Lists

This web app helps a family divide belongings that only one person can hold, such as a piano or a domain name, with no money changing hands.

An executor lists the belongings and the heirs, and marks what the will already assigns. Each heir privately spreads 100 points over the rest. When the executor closes the estate, the app divides the belongings so that, by their own points, no heir prefers another's share once its best item is set aside. Heirs see every share valued by their own points, and the executor gets a checklist for handing things over.

The executor can pause to correct the lists, and every heir is then shown what changed. After the division, heirs can swap or give belongings by making offers to one another, and the checklist follows what they agree. SPEC.md has the owner's brief, and NOTES.md has the rules that this page doesn't give.

## Trying it
Start the server from this folder, and open http://127.0.0.1:8081 once it says to. It saves its data in the folder data/, and prints each email in the terminal instead of sending it.

    stet run --watch

In this example you play three people in one browser, and press "Sign out" between them.

1. Press "Create an account", and join as Erin, with the address erin@example.com and a password of your choice. The terminal prints a code under "Your code to join". Enter it, and press "Join" again.
2. Start an estate called "Rose's estate". Under "Heirs", add Ann with ann@example.com, and Bo with bo@example.com.
3. On "Belongings", add a Piano, a Clock and a Quilt. Go back to "Overview", and press "Open wishes".
4. Join as Ann, with her address. Open the estate, and press "Spread my points". Give the Piano 60, the Clock 25 and the Quilt 15, and press "Save my wishes".
5. Join as Bo, and do the same with 70, 20 and 10.
6. Sign in as Erin, and open the estate. Press "Close and divide", and then "Divide". Ann gets the Clock and the Quilt, and Bo gets the Piano. Erin is shown nobody's points.
7. Go to "Handover" for the checklist, which has the Clock and the Quilt for Ann, and the Piano for Bo. Tick off the Piano, and it says "1 of 3 handed over".
8. Sign in as Ann, open the estate, and go to "Shares". It says "Your share is worth 40 of your 100 points". Of Bo's share, it says "Set aside “Piano”, and the rest comes to 0, against your 40." If you sign in as Bo, his share is worth 70.

## Checking it
These two commands check the program, and a change has to pass both. The tests take several minutes, and need Node 22.15, Python 3 and Chromium.

    stet prove --thorough
    stet test --thorough --scripts

A proof covers every input, and a test covers only the inputs that it tries. The proofs are about the server, and they take Stet's store and sign-in on trust. They say nothing of a call that panics, or of data that another release saved.

## What's proved

### The division
The belongings that have points are taken in turns. The leftovers, which nobody put points on, are then dealt round like cards.
- **It's complete.** Each heir has one share. Each belonging that the will doesn't assign is in exactly one share, and nothing else is in any.
- **It's fair.** By the points that they saved, no heir prefers another's share once its best item is set aside. An heir who gave no points counts each item as one.
- **It's final.** It's never changed or removed, and nor are the heirs, belongings and points that it came from.
- **The turns go in the order that NOTES.md gives.** At each turn, an heir whom nobody envies takes a favorite belonging, and whole shares are swapped until no loop of envy is left. The turns always end, and never panic. This is proved of the method by itself, and a closing is proved to tell it truly who gave no points. That a closing saves the method's answer is only tested.
- **Leftovers are spread evenly.** No heir gets two more than another, and dealing them moves no belonging that has points.
- **An estate closes when it should.** Only its executor closes it, once every heir has finished or the due date has passed. The server then refuses only a request from a screen that's out of date, unless the store fails or time runs out.
- **No two belongings read alike on the checklist.** The labels that are sent for it all differ by more than case, spacing and invisible characters. How those are ignored is only tested, and letters that merely look alike count as different.

### Points, lists and dates
- Only the account with an heir's address sets that heir's points, and only while wishes are open. Removing an heir removes their list.
- A list is saved with at most 100 points, all on belongings that are to be divided. It's finished when it has all 100, and has to be saved again after a pause.
- Only the executor changes an estate. They change its heirs and belongings only while it's being prepared or is paused, and tick off the handover only after the division.
- Wishes open only with two heirs or more, and a due date at least three days off. A due date is never brought forward, even by a pause, and a new one is at most 180 days off.
- Only an heir's own account can mark them as having opened an estate, and that lasts while they're listed.
- Every correction to the heirs or belongings in a pause is recorded, with the date of the reopening. From then on, that can't be changed unless the estate is deleted. Whoever is sent the record is sent an entry for every correction. Which details of a belonging are compared, what an entry says, and that every heir can fetch the record are only tested.

### Offers
- A belonging stays with the heir whom the division chose until an offer is accepted. Then just what's in that offer moves, all at once.
- Only an heir's own account makes their offers, and only after the division. An offer is to one other heir or to any heir. It has at most 10 belongings a side, which the two heirs hold, and which aren't ticked off or assigned by the will.
- An offer is never edited or removed, and is answered at most once, while it's open. Only its maker withdraws it, and only the heir whom it names accepts or declines it. One that's to any heir can be accepted by any other heir, and can't be declined.
- An offer lapses for good when something in it changes hands or is ticked off.
- Each accepted offer is added to the end of a record, with its date and terms, and is never changed or removed.
- A tick on the checklist is saved only if it names the present holder.

### Privacy
- **An heir's points make no difference to what anyone else is told,** apart from who has finished and who gets what. That covers replies, refusals and the rest of what's saved, and what the letters about wishes, the division or a removal say. Only three pieces of code can look at points: one that reads the caller's own, the closing, and the rules. Making or accepting an offer never does.
- **An offer between two heirs makes no difference to anyone else until it's accepted.** Others get the same reply whether or not it exists, when they read anything, tick, or make or answer an offer. Their other actions are only tested. The proof assumes that looking up someone's own offers isn't affected by anyone else's, which is only tested too.
- **A stranger who asks to see an estate is told just what they'd be told if it didn't exist,** and it isn't in their list.
- **Only the executor is told the heirs' addresses** in the list of heirs, or who has never opened the estate.

These proofs cover the calls that src/privacy.stet lists. They leave out accounts, fetching a photo, who is mailed, logs, and how long a reply takes. They also don't show that the order in which belongings were picked stays hidden.

## What's checked as it runs
The server also checks each rule about saved data on every change, and doesn't save a change that breaks one. These three are checked and not proved.
- An account's saved address is the one that it signs in with. Who counts as an heir rests on that.
- When an offer is accepted, each belonging is still held by the heir who'd give it up, and isn't ticked off. Otherwise the call panics, and nothing moves.
- In data that another release saved, an estate has a division just when it's divided, and wishes are open only with two heirs or more. Otherwise the new release doesn't start.

## What's only tested
- Everything that the page shows and sends is only tested, including the shares, the offers and the example above. So are the mail, the photos, and the limits on sizes, pauses and offers.
- Tests show that valid calls other than a closing are accepted, and save what was sent. Generated estates, corrections, visits, removals and offers run beside plain models, which check what each person is sent and who is emailed.
- Tests check the drawing of lots, the choice among equal favorites, and which leftover goes to whom. They also check that the other belongings go as they would with no leftovers listed, and that the only heir who gave points gets at least their favorite's worth.
- Tests check that heirs' names and addresses differ, which number a belonging gets if it shares its name, and that every screen and refusal uses the same label.
- Tests compare all that the whole server sends the others when an heir's points differ, or a private offer does. Others check that a stranger learns nothing by trying to change an estate, or from a photo's address.
- Scripts in a real Chromium check that points aren't left on the device, and that dragging a picture changes no photo.
- Swipes up and down the wish list are tried on Chromium's emulated touch screen, and not on a real phone. A touch that stops a moving list has only been tried by hand.

The tests include stale screens, races, lost replies and crashes, and the largest estate that's allowed. slow/most_offers.sh, which is run by hand, also has that estate's heirs make and accept all 9,000 offers.

## Known faults
These have been seen, and haven't been fixed.
- The checklist cuts off a long name under "Goes to", so "Christopher Montgomery Sr." and "Christopher Montgomery Jr." look the same on the screen. The printed list has the whole name.
- The printed checklist's first column is narrow, so a long note runs to many lines.
- A checklist that's printed during a search has only the matching rows, and doesn't say so.
- Clicking a belonging's name on the checklist ticks it off. Even if it's unticked at once, as by a double click, every open offer for it lapses for good, with no warning to the executor and no mail to the heirs.
- If the executor wills a belonging and takes that off again in one pause, any points that an heir had typed on it, and not saved, are erased.
- The first press of "Close and divide" fails if the overview was already open when the last heir finished. A second press works.
- The first press of "Remove" fails if the executor has just given that belonging a photo. It says that the belonging has changed, and a second press works.
- "Remove its photo" takes effect at once, without asking, and "Cancel" beside it doesn't bring the photo back.
- "Spread evenly" can't be even with more than 100 belongings, and doesn't say so. It gives a point to each of the first 100, and none to the rest.
- If the executor removes a belonging in a pause and lists it again as willed, the record says only that it was removed and added. An heir has to look at Belongings to learn that it left the division.
- Letters about wishes that wait out a mail outage all tell the latest news, so an heir may get "The belongings have been divided" several times.
- An heir who has let an invitation from the site's staff expire can neither join nor reset a password until staff invite them again. The executor can't do that, and the due date runs on.

## What it doesn't protect against
- Everyone sees who gets what, which hints at what each heir wanted. Since leftovers are dealt in a known order, it can also hint at which belongings had no points. A last round that's dealt out of turn tells everyone that an heir gave none.
- An heir may sometimes gain by misstating their points.
- An heir who is envied has to wait, so another can get every belonging that only the first asked for. If Ann puts 60 on a piano and 2 on each of 20 keepsakes, and Bo puts 51 on the piano and 49 on a clock, Ann gets only the piano.
- Shares aren't swapped after the leftovers are dealt. If an heir gave no points, that can leave two heirs each preferring the other's share.
- Offers hint at what heirs want too, and the app can't tell whether an heir was pressed into one. An heir can't stop another's offers or their emails, beyond the limits on how many are made.
- The executor is trusted to list the right heirs, addresses and belongings. Heirs can't see each other's addresses, so an executor can stand in for an heir, or rename a belonging that has points on it. After the first opening that shows in the record, and a removed heir is emailed, but it's up to the heirs to look. If a mistyped address belongs to a stranger who opens the estate, the executor isn't warned.
- An executor can list any address as an heir, and an heir can't leave an estate.
- An heir's address has to be in plain ASCII, so zoë@example.com can have an account but can't be listed.
- One account can be the executor of only 20 estates. Divided ones count for good, which a solicitor would run into.
- An estate can't pass to a new executor. If the executor's account is lost or disabled, nobody can close it, not even an admin.
- The due date runs on if an invitation bounces, or staff disable an heir's account.
- Anyone can join, and there's no cap on accounts, so enough of them can fill the server's memory.
- A page can only ask a browser not to keep what's in its fields. Chromium obeys, and no other browser has been tried. Whatever a page does, a browser may keep a picture of an open tab, as phones do for their list of tabs. An extension can keep what's typed, and the system can write memory to disk. Points that a browser stored under an earlier release stay until it drops its old session files, or its history is cleared.
- Whoever runs the server can read its files, where points aren't encrypted. Whoever can read an heir's mail can reset their password.

## The code
- The server is in src/, where most files export what the page calls. state.stet has the saved data, and rules.stet and the folder rules/ say how it may change. access.stet says who may see and do what.
- src/division/ has the method. Start at divide.stet, and see fairness.stet and turn_order.stet for what its claims mean. leftovers.stet has the deal. src/dividing.stet applies both to the saved data, and src/promise.stet says what that promises.
- Every edit of the lists goes through src/corrections.stet, which keeps the record. src/labels.stet numbers the belongings that have the same name.
- src/offers.stet has the offers, offer_ids.stet says how each is identified, and agreements.stet accepts them.
- src/mail/ has a file for each kind of letter, and delivery.stet sends them.
- src/privacy/ proves what stays hidden.
- The page is in site/src/, and starts in app.stet. share/ has what both sides use.
- A feature's tests are in the .tests file beside its code, and src/family.tests has the family that they share. test/ has the scripts that run the built server.

After changing a saved type, run `stet accept`. It says whether an earlier release could still read the data.

## Putting it online
Anyone can join, with a code that's mailed to them. The site's staff and admins can invite and disable accounts at /people, and admins can demote or disable each other, but neither can see into an estate. Stet's support for pages is still experimental.

For a hosting service, run `stet release --verify --target x86_64-linux-gnu` and then `stet deploy docker`, which adds a Dockerfile and out/backup. Ship everything in out/, and give it these settings. `stet doc DEPLOY BACKUPS` has the rest.
- HOST=0.0.0.0 serves other machines, and PORT is 8080 by default. HOSTS lists the names that people call it by, separated by commas, such as notes.example.com or a router's nas.lan or nas.fritz.box. The server refuses any other, apart from an address or a local name such as localhost.
- STET_BEHIND_PROXY=https says that a proxy in front of it handles TLS. With no proxy, as on a local network, set it to `none`. Passwords and cookies then travel unencrypted.
- DATA is the folder that it saves in, which has to be on a disk that lasts. After the first start, set DATA_THERE=1, so that it won't start empty if that disk is missing. Back it up with `out/backup --from FOLDER --to NEW_FOLDER`, and never with cp. Backups haven't been tried with this app, so try restoring one before you rely on them.
- ADMIN_EMAIL and ADMIN_PASSWORD add an admin. Use an address that's yours, since its mail can reset the password. If no admin can sign in, a new address adds another.
- SMTP is the mail relay's HOST:PORT, and SMTP_LOGIN is user:password@HOST if it needs a login. MAIL_FROM is the sender's address, and SITE_URL is where a mail's links lead. Without SMTP the built server starts, but nobody can join. To try it on your own machine, set SMTP=log.
