# Heirs' Wish Lists

A web app that divides one-of-a-kind belongings among heirs, with no money changing hands. An executor lists the belongings and the heirs, and marks what the will already assigns. Each heir privately spreads 100 points over the rest. At closing, each item that has points goes to an heir whom nobody envies, and whole shares are swapped whenever envy forms a loop. The leftovers, which nobody put points on, are then dealt round like cards. Heirs see every share valued by their own points, and the executor gets a handover checklist. The executor can pause to correct the lists, and every heir is then shown what changed. After the division, heirs can swap or give belongings by offers to one another, and the checklist follows what they agree.

    stet run --watch    # serves it at http://127.0.0.1:8081, and prints the mail that it would send
    stet test           # checks the code and runs its tests, which need Node 22.15 and Chromium
    stet prove          # proves the claims

Create an account with the code that's printed, and start an estate. To be an heir too, join in another browser with an address that you've listed. NOTES.md has the rules, and what was decided where the brief is silent.

## What's proved
- **The method that divides the items with points is fair, for any heirs, items and points.** It always ends, and never panics. Each item that it's given goes to exactly one heir. By the points that it's given, no heir prefers another's share once its best item is set aside, and no loop of envy is left. Dealing the leftovers can then make a loop, if an heir gave no points.
- **Turns go in the order that NOTES.md gives.** Each goes to the first of the heirs whom nobody envies, who takes a favorite item. Which of several equal favorites they take, and that the heirs' order in a dead heat is drawn by lot, are only tested.
- **Leftovers are spread evenly.** In the division that a closing saves, no heir has two leftovers more than another. The first step divides just the items that have points, and the deal leaves each with the heir whom that step chose. That this step comes out as it would if the leftovers weren't listed, and which leftover goes to whom, are only tested.
- **The saved division is fair too, leftovers included.** It has one share for each heir, each item that the will doesn't assign exactly once, and nothing else. It's fair by the points that the heirs saved, or by a count of items for an heir who gave none. It's never changed or removed, and nor are the heirs, belongings and points that it came from. Showing it to people is only tested.
- **An estate closes when it should.** Only its executor closes it, once every heir has finished or the due date has passed. The closing is then refused only if their screen differs from what it would be sent now, and passes every rule below. This doesn't cover a failure of the store or the disk, or running out of time.
- **No call can break these rules.**
  - Only the account with an heir's address sets that heir's points, and only while wishes are open. Removing an heir removes their list.
  - A list is saved with at most 100 points, all on items that are to be divided. It's finished just when it has all 100, and only until wishes next open.
  - Only the executor changes an estate. They change its lists only while it's being prepared or is paused, and tick off the handover only after the division.
  - Wishes open with two heirs or more. The due date is then at least three days off, and is never earlier than one that the heirs were given before, even after a pause. No due date is set more than 180 days off, unless the heirs already have it. A divided estate is never reopened.
  - Only an heir's own account can mark them as having opened an estate, and that lasts while they're listed.
- **No correction goes unrecorded.** After every edit in a pause, the record has just how that heir or belonging differs from when wishes were last open. Each reopening is saved with its date, and its corrections are never changed or removed until the estate is deleted. Whoever is sent the record is sent an entry for each of them. The rules and the code share one function that says what's compared of a belonging, so that's only tested, and so are what each entry says and that every heir can fetch it.
- **A belonging changes hands only as both heirs agreed.** Fairness isn't promised of what follows.
  - Its holder is the heir whom the division chose, until a change adds an entry to the record of accepted offers. Just the belongings in that entry then move, all together, each from its holder to the other heir, and none that's ticked off or that the will assigns. Entries are only added at the end, with their date, and are never changed or removed.
  - Each entry has just the terms of an open offer. That offer was made by its maker's own account, and is accepted by the account of the heir whom it names, or of another heir if it's to any. Nothing moves but what was in the offer on their screen.
  - An offer is made only after the division, with at most 10 belongings a side, that the two heirs hold and that aren't ticked off. It's never edited or removed. It's answered at most once, while it's open, and only its maker withdraws it or its named heir declines it.
  - Offers lapse just when something in them changes hands or is ticked off, and for good.
  - A tick is saved only if it names the present holder.
- **An offer between two heirs makes no difference to anyone else until it's accepted.** Making, declining or withdrawing it changes none of the estate's other tables, and no offer to anyone else. Whatever such offers there are, another user gets the same reply or refusal from each query, from a tick, and from making or answering an offer. The other mutations, and who is mailed, are only tested.
- **Nobody's points make a difference to what anyone else is told about an estate,** apart from who has finished and the division. That covers each query's reply or refusal, and each mutation's reply, refusal and saved rows, whether lists are finished, unfinished or missing, and at every stage. It also covers what each letter about wishes, the division or a removal says. Making or accepting an offer, which writes its letters, never looks inside a list, even the caller's own. Only three pieces of code can look inside a list: one that reads the caller's own, the closing, and the rules.
- **A stranger's queries about an estate get what they'd get if there were no such estate,** and it isn't in their list. An heir's list of heirs has no addresses, and doesn't say who has never opened the estate, unless they're the executor too.

The last three cover the calls that are listed in src/privacy.stet, so a new export has to be added there. They leave out the routes for accounts, fetching a photo, which letters are queued, logs, how long a reply takes, and a call that panics. They also take the saved division as given, so they don't show that the order in which items were picked stays hidden.

All these proofs take Stet's store and sign-in on trust. Those about changes say nothing of rows that another release saved.

## What's checked as it runs
Each rule about saved rows is also checked on every change, and a change that breaks one isn't saved. One is only checked, and not proved: that an account's saved address is the one that it signs in with. Who counts as an heir rests on that.

An acceptance also tests that each belonging is still held by the heir who'd give it up, and isn't ticked off. It panics otherwise, and the proof of that rule rests on this test.

A new release doesn't start if a saved estate is divided without a division, has a division without being divided, or has wishes open with fewer than two heirs.

## What's only tested
- That valid calls other than a closing are accepted, and save what was sent. Generated estates go through pauses to a closing beside a plain model, which also checks the shares, valuations and checklist that people are sent.
- The order of the deal. Every small deal among up to four heirs is compared with a plain one, from which it differs only where that would be unfair to an heir who gave no points. Generated estates are divided with and without their leftovers.
- That the whole server sends the others the same replies whatever an heir's points are. That's tried with finished and unfinished lists, across a pause, a replaced heir and a closing, with items picked in different orders, and with an item that is or isn't a leftover.
- Generated edits go through pauses beside a model that compares copies of the lists, which checks the record that each person is sent. Other models check who is emailed on losing their place, and who is shown as never having opened the estate.
- Generated offers, answers and ticks run beside a model that replays the record to find each holder. It checks which calls are accepted, the offers, record, holdings and checklist that each person is sent, and who is emailed. Other tests compare all that the server sends the others with and without a private offer.
- The limits of 300 offers and of 20 a day, and that a belonging has only one open offer to any heir.
- That strangers learn nothing from a mutation or a photo's address, the limits on sizes and on pauses, that heirs' names and addresses differ, the mail, the photos, and all that the page shows.

The tests include stale screens, races, lost replies and crashes, and the largest estate that's allowed, with every belonging replaced in each of 20 pauses. slow/most_offers.sh, which is run by hand, also has its heirs make and accept all 9,000 offers.

## What it doesn't protect against
- Everyone sees who gets what, which hints at what each heir wanted. Since leftovers are dealt in a known order, it can also hint at which items had no points, or that an heir gave none. An heir may sometimes gain by misstating their points.
- Offers hint at what heirs want too, and the app can't tell whether an heir was pressed into one. An heir can't stop another's offers or their emails, beyond the limits on how many are made.
- The executor is trusted to list the right heirs, addresses and belongings. Heirs can see the names and the belongings, but not each other's addresses. So an executor can still stand in for an heir, or rename a belonging that has points on it. After the first opening that shows in the record, and a removed heir is emailed, but it's up to the heirs to look. If a mistyped address belongs to a stranger who opens the estate, the executor isn't warned.
- Anyone can join, and there's no cap on accounts, so enough of them can fill the server's memory.
- An executor can list any address as an heir, and an heir can't leave an estate.
- An estate can't pass to a new executor. If the executor's account is lost, nobody can close it.
- The due date runs on if an invitation bounces, or staff disable an heir's account.
- Whoever runs the server can read its files, where points aren't encrypted. Whoever can read an heir's mail can reset their password.

## The code
- src/division/ has the method. Start at divide.stet, and see fairness.stet and turn_order.stet for what its claims mean. leftovers.stet has the deal. src/dividing.stet applies both to the saved rows, and src/promise.stet says what that promises.
- src/state.stet has the saved data, and rules.stet, audit.stet, division_rules.stet, record_rules.stet and offer_rules.stet say how it may change. Every edit of the lists goes through corrections.stet, which keeps the record. offers.stet has the offers, and agreements.stet accepts them. access.stet says who may see and do what, and privacy.stet proves what stays hidden. Most of the other files in src/ export what the page calls.
- site/src/ is the page, which starts in app.stet. share/ has what both sides use.
- After changing a saved type, run `stet accept`. It says whether an earlier release could still read the data.

The page uses Stet's look, data_table and its pagination, uploads, zoomable, dialog, combobox, avatar and icons. It leaves out tabs, since an estate's sections are links with addresses of their own, and toasts, which would cover the Save button of the points form. It leaves out menus too, since no row has more than three buttons, and diff_view, since the record of corrections doesn't compare texts line by line. Offers and their record are lists of cards and sentences, and not tables, so they use only the pagination.

Anyone can join, with a code that's mailed to them. The site's staff and admins can invite and disable accounts at /people, and admins can demote or disable each other, but neither can open an estate.

## Putting it online
Stet's pages are experimental, and `stet doc KNOWN.pages` lists their known bugs.

For a hosting service, run `stet release --verify --target x86_64-linux-gnu` and then `stet deploy docker`, which adds a Dockerfile and out/backup. Ship everything in out/, and give it these settings. `stet doc DEPLOY BACKUPS` has the rest.
- HOST=0.0.0.0 serves other machines, and PORT is 8080 by default. HOSTS lists the names that people call it by, separated by commas, such as notes.example.com or a router's nas.lan or nas.fritz.box. The server refuses any other, apart from an address or a local name such as localhost.
- STET_BEHIND_PROXY=https says that a proxy in front of it handles TLS. With no proxy, as on a local network, set it to `none`. Passwords and cookies then travel unencrypted.
- DATA is the folder that it saves in, which has to be on a disk that lasts. After the first start, set DATA_THERE=1, so that it won't start empty if that disk is missing. Back it up with `out/backup --from FOLDER --to NEW_FOLDER`, and never with cp.
- ADMIN_EMAIL and ADMIN_PASSWORD add an admin. Use an address that's yours, since its mail can reset the password. If no admin can sign in, a new address adds another.
- SMTP is the mail relay's HOST:PORT, and SMTP_LOGIN is user:password@HOST if it needs a login. MAIL_FROM is the sender's address, and SITE_URL is where a mail's links lead. Without SMTP the built server starts, but nobody can join. To try it on your own machine, set SMTP=log.
