# Reference Gauge Draw

A weekly lottery for a cooperative's shared reference gauge. Members enter for the weeks that they can use, and the server draws each week as it closes. Losing earns an extra lot, and winning spends them. If a bench check finds that the gauge has drifted, everyone who borrowed it since its last good check is told, gets her lots back, and has priority for a repeat loan.

SPEC.md is the brief, and NOTES.md has the rules and the open questions.

## Trying it
    stet build
    ADMIN_EMAIL=you@example.com ADMIN_PASSWORD=choose-your-own SMTP=log tmp/main

Open http://127.0.0.1:8080 and sign in. The admin is also a custodian. **Try sample data** adds seven members and twelve weeks of history, and you can then sign in as ines, tomas, amara, wei, ruth, joel or sofia, each @sample.example. `SMTP=log` prints the mail, and to start over, remove the folder data/.

`stet run --watch` serves it while you work, and `stet test` runs the tests. Both need Node 22.15 or later.

## What's proved
These hold for every change that the server can make, apart from loading the sample, which the store allows only before the first entry, draw or check. They're also checked as each change is saved.
- Nobody enters or withdraws once a week has closed. A member enters and withdraws only herself, though a failed check can add entries.
- Only the server draws, and only after closing. A draw is never changed or removed.
- A week's loan goes only to its winner, and only a custodian hands it over or takes it back.
- No loan starts unless the latest bench check passed. Only a custodian records a check, and it's never changed.
- A failed check puts in doubt every loan since the check before, and no other. A loan is put in doubt once, and stays so.
- Only its author can change a job note.

These are proved of the functions that decide them:
- An entrant has one lot and her extra ones, and wins on exactly that many numbers. If an entrant has priority, those who have none get no lots, and can't win.
- A lost week adds one lot, a won week spends the extra ones, and a week in doubt gives back just what was spent.
- A check passes exactly when all three readings are within 0.050 bar.
- A chance is rounded by less than one point, and to 0% or 100% only when it's certain.
- The only function that can open a saved note opens it only for its author.

## What's only tested
- Finding a week's entrants, and adding up a member's weeks into her lots and her priority. The sum is compared with a plain ledger over generated seasons. "Nobody is refunded twice" rests on that sum, as well as on the proofs above.
- That the drawn lot is unbiased, that the closing time is right, and that each week does get drawn, in order, after a crash or an outage.
- That a rightful request succeeds, that only one loan is out, that a check is needed after three loans, and when an uncollected loan is refunded.
- Notices, mail, and who is entered after a failure.
- That no reply gives away someone else's note.
- The sample, and everything on the page.

## The code
Start at src/state.stet, which has the data and names the rules that src/rules.stet spells out. No balance of lots is saved: src/standings.stet counts it from the draws and loans, so a refund is a loan's status and not a payment. src/lottery.stet and src/schedule.stet make the draws, and src/checks.stet handles a failure. The screens are in site/src/, and share/ has the closing times and the tolerance.

The page uses Stet's look, data_table, dialog, toasts, avatar and icons. The dial and the drift chart are SVG of its own, since there's no part for charts. It leaves relative_time, because a closing needs an exact time, and tabs, because each screen has its own address.

## Putting it online
Stet's pages are experimental.

For a hosting service, run `stet release --verify --target x86_64-linux-gnu` and then `stet deploy docker`, which adds a Dockerfile and out/backup. Ship everything in out/, and give it these settings. `stet doc DEPLOY BACKUPS` has the rest.
- HOST=0.0.0.0 serves other machines, and PORT is 8080 by default. HOSTS lists the names that people call it by, separated by commas, such as notes.example.com or a router's nas.lan or nas.fritz.box. The server refuses any other, apart from an address or a local name such as localhost.
- STET_BEHIND_PROXY=https says that a proxy in front of it handles TLS. With no proxy, as on a local network, set it to `none`. Passwords and cookies then travel unencrypted.
- DATA is the folder that it saves in, which has to be on a disk that lasts. After the first start, set DATA_THERE=1, so that it won't start empty if that disk is missing. Back it up with `out/backup --from FOLDER --to NEW_FOLDER`, and never with cp.
- ADMIN_EMAIL and ADMIN_PASSWORD add an admin. Use an address that's yours, since its mail can reset the password. If no admin can sign in, a new address adds another. Admins can demote or disable each other.
- SMTP is the mail relay's HOST:PORT, and SMTP_LOGIN is user:password@HOST if it needs a login. MAIL_FROM is the sender's address, and SITE_URL is where a mail's links lead. Invitations, forgotten passwords and notices of drift go by mail.
