# Heirs' Wish Lists

A web app that divides one-of-a-kind belongings among heirs, with no money changing hands. An executor lists the belongings and the heirs, and marks what the will already assigns. Each heir privately spreads 100 points over the rest. At closing, each item goes to an heir whom nobody envies, and whole shares are swapped whenever envy forms a loop. Heirs then see every share valued by their own points, and the executor gets a handover checklist.

    stet run --watch    # serves it at http://127.0.0.1:8081, and prints the mail that it would send
    stet test           # checks the code and runs its tests, which need Node 22.15 and Chromium
    stet prove          # proves the claims

Create an account with the code that's printed, and start an estate. To be an heir too, join in another browser with an address that you've listed. NOTES.md has the rules, and what was decided where the brief is silent.

## What's proved
- **The method of dividing is fair, for any heirs, items and points.** It always ends. Each item that it's given goes to exactly one heir. By the points that it's given, no heir prefers another's share once its best item is set aside, and no loop of envy is left. Each turn goes to an heir whom nobody envies.
- **No call can break these rules.** Only the account with an heir's address sets that heir's points, and only while wishes are open. Only the executor changes an estate. They change its lists only while it's being prepared or is paused, and tick off the handover only after the division. The due date is at least three days off when wishes open, and isn't brought forward while they are, and a divided estate is never reopened.
- **Only three pieces of code can look inside a saved wish list.** One reads the caller's own. The others are the closing and the rules. That those two let out nothing but the shares is only tested.

These proofs take Stet's store and sign-in on trust.

## What's checked on every change
A change that breaks one of these isn't saved. That no call tries to is only tested.
- A saved division has each item that the will doesn't assign exactly once, has nothing else, and is fair by the points that the heirs really saved.
- An estate is divided once, when every heir has finished or the due date has passed.
- Nobody spends more than 100 points or puts any on what the will assigns, and a finished list has all 100.
- An account's saved address is the one that it signs in with.

## What's only tested
That the others' replies are the same whichever way an heir spreads their points, that strangers see nothing, which unenvied heir goes first, that dividing never panics, the mail, the photos, and all that the page shows. The tests include stale screens, races, lost replies and crashes, and the largest estate that's allowed.

## What it doesn't protect against
- Everyone sees who gets what, which hints at what each heir wanted. An heir may sometimes gain by misstating their points.
- The executor is trusted to list the right heirs, addresses and belongings. Heirs can see the names and the belongings, but not each other's addresses.
- Whoever runs the server can read its files, where points aren't encrypted. Whoever can read an heir's mail can reset their password.

## The code
- src/division/ has the method. Start at divide.stet, and see fairness.stet for what its claims mean.
- src/state.stet has the saved data, rules.stet and audit.stet say how it may change, and access.stet says who may see and do what. Most of the other files in src/ export what the page calls.
- site/src/ is the page, which starts in app.stet. share/ has what both sides use.
- After changing a saved type, run `stet accept`.

The page uses Stet's look, data_table, uploads, zoomable, dialog, combobox, avatar and icons. It leaves out tabs, since an estate's sections are links with addresses of their own, and toasts, which would cover the Save button of the points form. It leaves out menus too, since no row has more than three buttons.

Anyone can join, with a code that's mailed to them. The site's staff and admins can invite and disable accounts at /people, and admins can demote or disable each other, but neither can open an estate.

## Putting it online
Stet's pages are experimental, and `stet doc KNOWN.pages` lists their known bugs.

For a hosting service, run `stet release --verify --target x86_64-linux-gnu` and then `stet deploy docker`, which adds a Dockerfile and out/backup. Ship everything in out/, and give it these settings. `stet doc DEPLOY BACKUPS` has the rest.
- HOST=0.0.0.0 serves other machines, and PORT is 8080 by default. HOSTS lists the names that people call it by, separated by commas, such as notes.example.com or a router's nas.lan or nas.fritz.box. The server refuses any other, apart from an address or a local name such as localhost.
- STET_BEHIND_PROXY=https says that a proxy in front of it handles TLS. With no proxy, as on a local network, set it to `none`. Passwords and cookies then travel unencrypted.
- DATA is the folder that it saves in, which has to be on a disk that lasts. After the first start, set DATA_THERE=1, so that it won't start empty if that disk is missing. Back it up with `out/backup --from FOLDER --to NEW_FOLDER`, and never with cp.
- ADMIN_EMAIL and ADMIN_PASSWORD add an admin. Use an address that's yours, since its mail can reset the password. If no admin can sign in, a new address adds another.
- SMTP is the mail relay's HOST:PORT, and SMTP_LOGIN is user:password@HOST if it needs a login. MAIL_FROM is the sender's address, and SITE_URL is where a mail's links lead. Without SMTP the built server starts, but nobody can join. To try it on your own machine, set SMTP=log.
