# Seed Store

A ledger for a native plant garden's seed store in Perth. The curator enters batches of seed, and volunteers record sprouting tests. The app charts each batch, halves its testing interval after a decline, and lists the tests that are due and the batches that have to be collected again. NOTES.md has its rules, and the questions that the brief left open.

## Starting it
    ADMIN_EMAIL=you@example.com ADMIN_PASSWORD=choose-a-password stet run --watch

Open http://127.0.0.1:8081 and sign in with those, as the first curator. Invite volunteers on the People screen. Until mail is set up, their links are printed in the terminal. With no settings the server starts, but nobody can sign in. Any curator can demote or disable another.

    stet test --scripts    # runs the tests, which need Node 22.15 or later, Python 3 and Chromium
    stet prove             # proves the claims
    stet accept            # records the saved types, after they change

## What's proved
Of every change that the server can make, including any that's added later:
- A batch's seeds received equal those stored plus those that its tests sowed, leaving out tests that were struck out.
- No test dips into the reserve, or draws on a retired batch. The store makes changes one at a time, so that holds when two volunteers draw at once.
- No batch or test is deleted, what a test sowed is never rewritten, and history is only added to.
- Nobody records a test or a result in someone else's name.
- Only a curator enters, edits, recounts or retires a batch, sets its collection site, or adds a pretreatment.

Of the functions that judge results:
- A pretreatment's declines are worked out from its own results alone. Two results are only evidence of decline if they have the same pretreatment, and the second is at least 10 points lower.
- If a pretreatment's results ever fall by 10 points, however slowly, at least one decline is found.
- The first decline halves the interval, down to a month, and with more it's never longer than that.

Turning saved tests into those results, adding up replicates and counting the declines are only tested. The proofs take Stet's store on trust, and say nothing of a call that panics.

## What's checked on every change
No more seeds sprout than were sown, only a curator changes someone else's result, and every change to a batch or a test adds to its history. The server refuses to save anything else.

## What's only tested
- Due dates, later halvings, warnings, the spreadsheets, and all that the page shows, including the chart.
- That an allowed test is accepted, and saved once through races, lost replies and crashes.
- Who may strike out a test, and that visitors see nothing.
- That volunteers can't learn collection sites or email addresses. The compiler also checks that only one function reads a site.
- A store of 1,000 batches and 8,000 tests, on the built server.

## Finding your way
- src/ is the server. Start with records.stet for the data, state.stet and store_rules.stet for its rules, and access.stet for who may do what. outlook.stet has the schedule and the warnings.
- share/ is used by both sides. viability.stet finds declines, and thresholds.stet has the figures that a curator might want changed.
- site/ is the page. It uses Stet's look, data table, dialogs, menus, tabs, toasts and tooltips. Stet has no chart, so that's drawn here. Pretreatments are in a plain select and not a combobox, since the list is short and nothing else may be typed.

## Putting it online
Stet's pages are experimental, and `stet doc KNOWN.pages` lists their known bugs.

For a hosting service, run `stet release --verify --target x86_64-linux-gnu` and then `stet deploy docker`, which adds a Dockerfile and out/backup. Ship everything in out/, and give it these settings. `stet doc DEPLOY BACKUPS` has the rest.
- HOST=0.0.0.0 serves other machines, and PORT is 8080 by default. HOSTS lists the names that people call it by, separated by commas, such as notes.example.com or a router's nas.lan or nas.fritz.box. The server refuses any other, apart from an address or a local name such as localhost.
- STET_BEHIND_PROXY=https says that a proxy in front of it handles TLS. With no proxy, as on a local network, set it to `none`. Passwords and cookies then travel unencrypted.
- DATA is the folder that it saves in, which has to be on a disk that lasts. After the first start, set DATA_THERE=1, so that it won't start empty if that disk is missing. Back it up with `out/backup --from FOLDER --to NEW_FOLDER`, and never with cp.
- ADMIN_EMAIL and ADMIN_PASSWORD add a curator. Use an address that's yours, since its mail can reset the password. If no curator can sign in, a new address adds another.
- SMTP is the mail relay's HOST:PORT, and SMTP_LOGIN is user:password@HOST if it needs a login. MAIL_FROM is the sender's address, and SITE_URL is where a mail's links lead.
