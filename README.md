# Heirs' Wish Lists

A web app that divides one-of-a-kind belongings among heirs, with no money changing hands. An executor lists the belongings and the heirs, and marks what the will already assigns. Each heir privately spreads 100 points over the rest. At closing, each item that has points goes to an heir whom nobody envies, and whole shares are swapped whenever envy forms a loop. The leftovers, which nobody put points on, are then dealt round like cards. Heirs see every share valued by their own points, and the executor gets a handover checklist. The executor can pause to correct the lists, and every heir is then shown what changed. After the division, heirs can swap or give belongings by offers to one another, and the checklist follows what they agree.

    stet run --watch    # serves it at http://127.0.0.1:8081, and prints the mail that it would send
    stet test           # checks the code and runs its tests, which need Node 22.15 and Chromium
    stet prove          # proves the claims

Create an account with the code that's printed, and start an estate. To be an heir too, join in another browser with an address that you've listed. NOTES.md has the rules, and what was decided where the brief is silent.

## What's proved
The proofs are about the server, and take Stet's store and sign-in on trust. They say nothing of rows that another release saved, or of a call that panics. That the page shows the right shares, holders and offers, and sends what was chosen, is only tested.

### The division
- **It's complete.** Each heir has one share. Each item that the will doesn't assign is in exactly one share, and nothing else is in any.
- **It's fair.** By the points that they saved, no heir prefers another's share once its best item is set aside. An heir who gave no points counts each item as one.
- **It's final.** It's never changed or removed, and nor are the heirs, belongings and points that it came from.
- **Leftovers are spread evenly.** No heir gets two more than another, and dealing them moves no item that has points. Which leftover goes to whom is only tested, and so is that the other items go as they would if no leftovers were listed.
- **Items with points are taken in turns,** in the order that NOTES.md gives. At each turn, an heir whom nobody envies takes a favorite item. An heir who gave no points never goes before a level, unenvied one who gave some and wants something that's left. This always ends, never panics, and leaves no loop of envy, though the leftovers can then make one if an heir gave no points. This is proved of the method by itself, and a closing is proved to tell it truly who gave no points. That a closing saves the method's answer is only tested, as are the drawing of lots and the choice among equal favorites.
- **An estate closes when it should.** Only its executor closes it, once every heir has finished or the due date has passed. The server then refuses only a request from a screen that's out of date, unless the store fails or time runs out. The page also stops the first press if that screen has changed since it was opened.
- **No two belongings read alike afterward.** The labels that are sent for a divided estate's checklist all differ by more than case, spacing and invisible characters. How those are ignored, which number each gets, and that every screen and refusal uses the same labels are only tested. Letters that merely look alike count as different.

### Points, lists and dates
- Only the account with an heir's address sets that heir's points, and only while wishes are open. Removing an heir removes their list.
- A list is saved with at most 100 points, all on items that are to be divided. It's finished when it has all 100, and has to be saved again after a pause.
- Only the executor changes an estate. They change its heirs and belongings only while it's being prepared or is paused, and tick off the handover only after the division.
- Wishes open only with two heirs or more, and a due date at least three days off. A divided estate is never reopened.
- A due date is never brought forward, even by a pause. A new one is at most 180 days off.
- Only an heir's own account can mark them as having opened an estate, and that lasts while they're listed.
- **Every correction to the heirs or belongings in a pause is recorded.** The record has how each differs from when wishes were last open, and the date of the reopening. From then on, that can't be changed unless the estate is deleted. Whoever is sent the record is sent an entry for every correction. Which details of a belonging are compared, what an entry says, and that every heir can fetch the record are only tested.

### Offers
- **A belonging changes hands only as both heirs agreed.** It stays with the heir whom the division chose until an offer is accepted. Then just what's in that offer moves, all at once. Fairness isn't promised of the result.
- Only an heir's own account makes their offers, and only after the division. An offer has at most 10 belongings a side, which the two heirs hold, and which aren't ticked off or assigned by the will. That this is still so at the acceptance is checked on every call, and not proved.
- An offer is never edited or removed, and is answered at most once, while it's open. Only its maker withdraws it, and only the heir whom it names accepts or declines it. Any other heir can accept one that's to any heir.
- An offer lapses for good when something in it changes hands or is ticked off.
- Each accepted offer is added to the end of the record, with its date and terms, and is never changed or removed.
- A tick is saved only if it names the present holder.

### Privacy
- **An heir's points make no difference to what anyone else is told,** apart from who has finished and who gets what. That covers replies, refusals and the rest of what's saved, at every stage. It also covers what the letters about wishes, the division or a removal say. Making or accepting an offer never looks at any points. Only three pieces of code can: one that reads the caller's own, the closing, and the rules.
- **An offer between two heirs makes no difference to anyone else until it's accepted.** Making, declining or withdrawing it changes nothing in the estate but the offers to that heir. Others get the same reply whether or not it exists, when they read anything, tick, or make or answer an offer. Their other actions are only tested. The proof assumes that looking up someone's own offers isn't affected by anyone else's, which is only tested too.
- **A stranger who asks to see an estate is told just what they'd be told if it didn't exist,** and it isn't in their list.
- The list of heirs has addresses, and says who has never opened the estate, only for the executor.

The privacy proofs cover the calls that are listed in src/privacy.stet, so a new export has to be added there. They leave out accounts, fetching a photo, who is mailed, logs, and how long a reply takes. They also don't show that the order in which items were picked stays hidden.

## What's checked as it runs
Each rule about saved rows is also checked on every change, and a change that breaks one isn't saved. One is only checked, and not proved: that an account's saved address is the one that it signs in with. Who counts as an heir rests on that.

An acceptance also tests that each belonging is still held by the heir who'd give it up, and isn't ticked off. Otherwise it panics, and nothing moves.

A new release doesn't start if a saved estate is divided without a division, has a division without being divided, or has wishes open with fewer than two heirs.

## What's only tested
- That valid calls other than a closing are accepted, and save what was sent. Generated estates go through pauses to a closing beside a plain model, which also checks the shares, valuations and checklist that people are sent.
- The order of the deal. Every small deal among up to four heirs is compared with a plain one, from which it differs only where that would be unfair to an heir who gave no points. Generated estates are divided with and without their leftovers.
- That if just one heir gave points, their share is worth at least as much to them as their favorite belonging.
- That the whole server sends the others the same replies whatever an heir's points are. That's tried with finished and unfinished lists, across a pause, a replaced heir and a closing, with items picked in different orders, and with an item that is or isn't a leftover.
- Generated edits go through pauses beside a model that compares copies of the lists, which checks the record that each person is sent. Other models check who is emailed on losing their place, and who is shown as never having opened the estate.
- Generated offers, answers and ticks run beside a model that replays the record to find each holder. It checks which calls are accepted, the offers, record, holdings and checklist that each person is sent, and who is emailed. Other tests compare all that the server sends the others with and without a private offer.
- Generated lists of names that read alike, or already look numbered, are compared with a plain model on Belongings, on the checklist and in refusals.
- The limits of 300 offers and of 20 a day, and that a belonging has only one open offer to any heir.
- That a swipe up or down the wish list changes no points. Generated swipes are tried on Chromium's emulated touch screen, and not on a real phone. A touch that stops a moving list has only been tried by hand.
- That points aren't left on the device. test/points_on_disk.py sets them in a real Chromium in several ways, quits, and searches every file of its profile.
- That dragging a picture changes no photo, which test/dragged_photos.py tries in a real Chromium.
- That strangers learn nothing from a mutation or a photo's address, the limits on sizes and on pauses, that heirs' names and addresses differ, the mail, the photos, and all that the page shows.

The tests include stale screens, races, lost replies and crashes, and the largest estate that's allowed, with every belonging replaced in each of 20 pauses. slow/most_offers.sh, which is run by hand, also has its heirs make and accept all 9,000 offers.

## Known faults
These have been seen, and haven't been fixed.
- The checklist cuts off a long name under "Goes to", so "Christopher Montgomery Sr." and "Christopher Montgomery Jr." look the same on the screen. The printed list has the whole name.
- The printed checklist's first column is narrow, so a long note runs to many lines.
- A checklist that's printed during a search has only the matching rows, and doesn't say so.
- Clicking a belonging's name on the checklist ticks it off. Even if it's unticked at once, as by a double click, every open offer for it lapses for good, with no warning to the executor and no mail to the heirs.
- If the executor wills a belonging and takes that off again in one pause, any points that an heir had typed on it, and not saved, are erased.
- The first press of "Close and divide" fails if the overview was already open when the last heir finished. A second press works.
- The first press of "Remove" fails if the executor has just given that belonging a photo. It says that the belonging has changed, and a second press works.
- "Remove its photo" takes effect at once, without asking, and "Cancel" beside it doesn't bring the photo back.
- "Spread evenly" can't be even with more than 100 belongings, and doesn't say so. It gives a point to each of the first 100, and none to the rest.
- If the executor removes a belonging in a pause and lists it again as willed, the record says only that it was removed and added. An heir has to look at Belongings to learn that it left the division.
- Letters about wishes that wait out a mail outage all tell the latest news, so an heir may get "The belongings have been divided" several times.
- An heir who has let an invitation from the site's staff expire can neither join nor reset a password until staff invite them again. The executor can't do that, and the due date runs on.

## What it doesn't protect against
- Everyone sees who gets what, which hints at what each heir wanted. Since leftovers are dealt in a known order, it can also hint at which belongings had no points. A last round that's dealt out of turn tells everyone that an heir gave none.
- An heir may sometimes gain by misstating their points.
- An heir who is envied has to wait, so another can get every belonging that only the first asked for. If Ann puts 60 on a piano and 2 on each of 20 keepsakes, and Bo puts 51 on the piano and 49 on a clock, Ann gets only the piano.
- Shares aren't swapped after the leftovers are dealt. If an heir gave no points, that can leave two heirs each preferring the other's share.
- Offers hint at what heirs want too, and the app can't tell whether an heir was pressed into one. An heir can't stop another's offers or their emails, beyond the limits on how many are made.
- The executor is trusted to list the right heirs, addresses and belongings. Heirs can't see each other's addresses, so an executor can stand in for an heir, or rename a belonging that has points on it. After the first opening that shows in the record, and a removed heir is emailed, but it's up to the heirs to look. If a mistyped address belongs to a stranger who opens the estate, the executor isn't warned.
- An executor can list any address as an heir, and an heir can't leave an estate.
- An heir's address has to be in plain ASCII, so zoë@example.com can have an account but can't be listed.
- One account can be the executor of only 20 estates. Divided ones count for good, which a solicitor would run into.
- An estate can't pass to a new executor. If the executor's account is lost or disabled, nobody can close it, not even an admin.
- The due date runs on if an invitation bounces, or staff disable an heir's account.
- Anyone can join, and there's no cap on accounts, so enough of them can fill the server's memory.
- A page can only ask a browser not to keep what's in its fields. Chromium obeys, and no other browser has been tried. Whatever a page does, a browser may keep a picture of an open tab, as phones do for their list of tabs. An extension can keep what's typed, and the system can write memory to disk. Points that a browser stored under an earlier release stay until it drops its old session files, or its history is cleared.
- Whoever runs the server can read its files, where points aren't encrypted. Whoever can read an heir's mail can reset their password.

## The code
- src/division/ has the method. Start at divide.stet, and see fairness.stet and turn_order.stet for what its claims mean. leftovers.stet has the deal. src/dividing.stet applies both to the saved rows, and src/promise.stet says what that promises.
- src/state.stet has the saved data, and rules.stet and the folder rules/ say how it may change. Every edit of the lists goes through corrections.stet, which keeps the record. offers.stet has the offers, and agreements.stet accepts them. labels.stet numbers the belongings that have the same name. access.stet says who may see and do what, and privacy.stet proves what stays hidden. Most of the other files in src/ export what the page calls.
- site/src/ is the page, which starts in app.stet. share/ has what both sides use.
- After changing a saved type, run `stet accept`. It says whether an earlier release could still read the data.

The page uses Stet's look, data_table and its pagination, uploads, zoomable, dialog, combobox, avatar and icons. It leaves out tabs, since an estate's sections are links with addresses of their own, and toasts, which would cover the Save button of the points form. It leaves out range_slider, which has two thumbs. It leaves out menus too, since no row has more than three buttons, and diff_view, since the record of corrections doesn't compare texts line by line. Offers and their record are lists of cards and sentences, and not tables, so they use only the pagination.

Anyone can join, with a code that's mailed to them. The site's staff and admins can invite and disable accounts at /people, and admins can demote or disable each other, but neither can open an estate.

## Putting it online
Stet's pages are experimental, and `stet doc KNOWN.pages` lists their known bugs.

For a hosting service, run `stet release --verify --target x86_64-linux-gnu` and then `stet deploy docker`, which adds a Dockerfile and out/backup. Ship everything in out/, and give it these settings. `stet doc DEPLOY BACKUPS` has the rest.
- HOST=0.0.0.0 serves other machines, and PORT is 8080 by default. HOSTS lists the names that people call it by, separated by commas, such as notes.example.com or a router's nas.lan or nas.fritz.box. The server refuses any other, apart from an address or a local name such as localhost.
- STET_BEHIND_PROXY=https says that a proxy in front of it handles TLS. With no proxy, as on a local network, set it to `none`. Passwords and cookies then travel unencrypted.
- DATA is the folder that it saves in, which has to be on a disk that lasts. After the first start, set DATA_THERE=1, so that it won't start empty if that disk is missing. Back it up with `out/backup --from FOLDER --to NEW_FOLDER`, and never with cp. Backups haven't been tried with this app, so try restoring one before you rely on them.
- ADMIN_EMAIL and ADMIN_PASSWORD add an admin. Use an address that's yours, since its mail can reset the password. If no admin can sign in, a new address adds another.
- SMTP is the mail relay's HOST:PORT, and SMTP_LOGIN is user:password@HOST if it needs a login. MAIL_FROM is the sender's address, and SITE_URL is where a mail's links lead. Without SMTP the built server starts, but nobody can join. To try it on your own machine, set SMTP=log.
