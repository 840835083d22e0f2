# Reference Gauge Draw

This is a web app for a small cooperative of calibration technicians who share one very good reference gauge. It lends the gauge out a week at a time, by lottery. If the gauge turns out to have drifted, it warns those who borrowed it, and gives them their chances back.

## How it works
A member enters for the weeks that she can use. She holds one **lot**, which is a ticket in the draw, and the server draws one lot as each week's entries close. Every draw that she loses earns her an extra lot, and winning spends her extra ones. She can keep a private **job note** for each week.

A **custodian** looks after the gauge. She hands it over, takes it back, and records a **bench check** of its accuracy at least once in every three loans. If a check fails, the work from each loan since the last good check is **in doubt**. Its borrower is told, gets back the lots that she spent, and is owed a **repeat loan**, which gives her **priority** over the others in a draw. Correcting a failure that was mistyped as a pass has the same effect. Either way, a printable **recall sheet** lists those loans.

A week doesn't always go as planned:
- A winner who can't use her week can **give it up**. It's then offered to that draw's losers, one at a time. They are its **standbys**, and their order was drawn with the week.
- A week that ends without a handover is **called off**, and refunded, if she could hardly have used it or didn't ask for it. Otherwise it's **not collected**, and her lots stay spent.
- If she still has the gauge when another week of hers begins, she has **kept the gauge into** that week. She can work in it with no handover, so it goes in doubt along with the earlier loan.

SPEC.md is the owner's brief, and NOTES.md has the exact rules.

## Trying it
Build the server and start it, from this folder. The build takes a minute or two.

    stet build
    ADMIN_EMAIL=you@example.com ADMIN_PASSWORD=choose-your-own SMTP=log tmp/main

1. Open http://127.0.0.1:8080, and sign in as `you@example.com` with the password `choose-your-own`. You're the admin, who is also a custodian and a member.
2. Press **Try sample data**, type `sample-password` as the sample members' password, and press **Load the sample**. That adds seven members and twelve weeks of history.
3. The dial shows 8% for the next draw, above "You'd hold 1 of 13 lots."
4. Press the **Enter** button under the dial. It now says "You're in" and "You hold 1 of the 13 lots." The server draws that week at 12:00 UTC on the Friday before it.

To see work that's in doubt, open your account at the top right, sign out, and sign in as `ines@sample.example`. The other sample members are tomas, amara, wei, ruth, joel and sofia.

`SMTP=log` prints each mail instead of sending it. To start over, stop the server and remove the folder data/. For real use, leave the sample out, and press **Invite members** and **Record the first check**.

## What's proved
The compiler proves these for every input, and for every change that the server can make apart from loading the sample:
- **A draw is final, and nobody is left out.** Only the server draws a week, once, after it has closed, and among just those who were entered. Not even a custodian can change the result or the order of the standbys.
- **Your lots are counted rightly.** Your extra lots are your lost draws, less what you spent and didn't get back. You're drawn with just those and your own one, and you win on exactly that many numbers, unless someone else has priority and you don't.
- **Nobody is refunded twice,** even if a failure is recorded twice. A refund goes only to the member who spent the lots.
- **No loan starts while the gauge stands failed,** while another is out, or as the fourth since a check. A check passes just when all three readings are within 0.050 bar.
- **A failure misses no recorded loan.** It puts in doubt every loan since the last good check, with the weeks that the gauge was kept into, and nothing else. Telling their borrowers is only tested.
- **Nobody acts for you.** Only you can withdraw, give up your week, or answer your offer before it runs out. Only you can enter yourself, unless a failure enters you for a repeat loan.
- **Your job notes are yours.** Only you can change one. Nobody else, not even an admin, can read one or tell that it exists from the answers to the calls that src/privacy.stet lists.
- **The record stands.** What a custodian recorded is never changed, erased or backdated, and a correction is kept beside it.

It also proves when a week that isn't collected is refunded, that each loan on a recall sheet is in doubt and is there once, and that a chance is rounded to 0% or 100% only if you hold none of the lots or all of them. `State.rules` in src/state.stet names every rule about a change, and the server checks them again as each change is saved.

The proofs stop here:
- They trust Stet's store, its sign-in, its random numbers and the server's clock. They trust the custodian too, so a loan that she leaves out, or a failure that she types as a pass, puts no work in doubt.
- They take any change with nobody signed in for the server's own, so they wouldn't stop a new route for visitors from drawing a closed week.
- The sample, and data that another build saved, are only checked as they're loaded (src/invariants.stet). That only a custodian sets someone else's name is only checked as it's saved.
- The rules share some helpers with the code that they check: the calendar, the roles' ranks, the count of what a member holds, the index of loans by check, and the searches for the next open week and the last passes.
- The proof about notes says nothing of timing, of panics, of someone who can read the server's disk, or of a new route that copies a member's own note somewhere public.

## What's only tested
- A rightful request succeeds, each week does get drawn, and each offer does run out, even after a crash or an outage.
- Entries close at noon on Friday, two lots win twice as often as one, and the standbys are drawn in proportion to their lots.
- Each notice is shown and each mail is sent, and they say the right things and leave out her note.
- The odds, lots, statements and results that members see match the proved counts, and the right weeks say "Depends on an earlier draw".
- A recall sheet has exactly the loans that its check put in doubt, and the right figures, names, days and notes.
- Nobody is held to terms that she wasn't shown, and a custodian sees who gets the gauge, or who will be told, before she confirms.
- A week that the gauge was kept into doesn't bring the next check forward.
- Accounts, invitations, roles, the sample and everything on the page work as described, and a visitor sees nothing.

Layout is tested only in Chromium. That a recall sheet prints black on white, and runs on over several pages, was only checked by hand.

## Limits
These can cost a member a warning, or make it late or wrong:
- Only the last pass can be corrected. Once the mended gauge has passed, the borrowers before a mistyped pass can't be told, and a recall sheet names that pass as the last good check.
- A pass can't be corrected while the gauge is out. Until it's back, the app warns neither the member who is using it nor those who had it before.
- A handover that wasn't recorded in its week can never be added. The week counts as not collected, so she can lose her lots for it, and a failure misses her work.
- A failure or a correction that was mistyped stands, and its notices and recall sheet keep the wrong error.
- A recall sheet's days go by the device's time zone, which it doesn't name, so two copies can differ by a day. It names each borrower as she now calls herself.
- Failures and corrections aren't revisited. One that an earlier build recorded may have left out a week that she kept the gauge into. Its sheet still gives the day that she brought the gauge back.

These can cost her lots or her priority:
- A winner who was kept waiting for the gauge is refunded if she lets her week lapse, but not if she gives it up. She's told only the second.
- A standby can spend all that she holds on a week's last hour, and gets nothing back just because it was too late to collect. Her offer doesn't say that the loan ends with the week.
- An offer's 24 hours run even while the server or the mail is down, so a standby may never hear of hers.
- A priority that she spent on a week that's called off comes back only as that week ends. The next week has been drawn by then, so she has none in it.
- No screen gives the hour at which a loan starts or ends, which is 00:00 UTC on Monday. Far from UTC, she can miss the end of her week, or be late without knowing.
- A member who keeps the gauge through several weeks of her own is owed a repeat loan for each if it fails, and so comes before the others that many times.
- An outage alone refunds no week, even if the server was down for all of it. The exception is a week that it drew only after that week had begun.
- If the server's clock is wrongly ahead, even briefly, the weeks that it passes are drawn and settled for good, and a winner who had yet to collect can lose what she spent.

These are smaller:
- A disabled member can win a week that she had entered. As a standby, she holds up an offer until it runs out.
- A recall sheet has only the job notes of whoever opened it, even the custodian's copy for the quality file.
- A recall sheet leaves out the check's remark, which is only on the Gauge screen.
- Names needn't be unique, and a handover shows only a name.
- A long name can run off the top bar.
- Readings run from -10 to 250 bar. For a gauge that's further out, record a failure within that range, and put the true figure in the remark.

## The code
The server is in src/, the page is in site/, and share/ has what both use: the closing times, the tolerance and some wording. Start at src/state.stet, which has the saved data.

| To change | Read, in src/ |
|-|-|
| A draw | lottery.stet and schedule.stet |
| What a member holds, which is counted and never saved | spending.stet and standings.stet |
| A handover, or a week that ends without one | gauge.stet, loans.stet and lapses.stet |
| Giving a week up | giving_up.stet and offers.stet |
| A check, and what a failed one does | checks.stet, corrections.stet, doubts.stet and kept_weeks.stet |
| How a member is told | notices.stet, recall_sheet.stet and mail/ |
| What's proved | rules.stet, ledger.stet, invariants.stet and privacy.stet |

`stet run --watch` serves the app while you work, `stet test` runs the tests, and `stet prove` runs the proofs. The first two need Node 22.15 or later, and the tests of layout need Chromium. Each file's tests are beside it, and the helpers that they share are in src/helpers/. src/rules.tests breaks each rule on purpose, and src/standings.tests compares the lots and the recall sheets with a plain ledger over generated seasons.

The page uses Stet's look, data_table, dialog, toasts, avatar and icons. The dial and the drift chart are SVG of its own, since there's no part for charts. It leaves relative_time, because a closing needs an exact time, and tabs, because each screen has its own address. The forms for a note and a name leave toasts, which would cover their buttons on a phone.

## Putting it online
Stet's pages are experimental.

For a hosting service, run `stet release --verify --target x86_64-linux-gnu` and then `stet deploy docker`, which adds a Dockerfile and out/backup. Ship everything in out/, and give it these settings. `stet doc DEPLOY BACKUPS` has the rest.
- HOST=0.0.0.0 serves other machines, and PORT is 8080 by default. HOSTS lists the names that people call it by, separated by commas, such as notes.example.com or a router's nas.lan or nas.fritz.box. The server refuses any other, apart from an address or a local name such as localhost.
- STET_BEHIND_PROXY=https says that a proxy in front of it handles TLS. With no proxy, as on a local network, set it to `none`. Passwords and cookies then travel unencrypted.
- DATA is the folder that it saves in, which has to be on a disk that lasts. After the first start, set DATA_THERE=1, so that it won't start empty if that disk is missing. Back it up with `out/backup --from FOLDER --to NEW_FOLDER`, and never with cp.
- ADMIN_EMAIL and ADMIN_PASSWORD add an admin. Use an address that's yours, since its mail can reset the password. If no admin can sign in, a new address adds another. Admins can demote or disable each other.
- SMTP is the mail relay's HOST:PORT, and SMTP_LOGIN is user:password@HOST if it needs a login. MAIL_FROM is the sender's address, and SITE_URL is where a mail's links lead. Invitations, forgotten passwords, wins, offers and notices of drift go by mail.
