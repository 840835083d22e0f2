# Reference Gauge Draw

A weekly lottery for a cooperative's shared reference gauge. Members enter for the weeks that they can use, and the server draws each week as it closes. Losing earns an extra lot, and winning spends them. If a bench check finds that the gauge has drifted, everyone who borrowed it since its last good check is told, gets her lots back, and has priority for a repeat loan. A custodian who mistyped a failure as a pass can correct it, with the same effect. Each failed or corrected check has a recall sheet, which any member can open and print. A winner who can't use her week can give it up, and it's then offered to that draw's losers, one at a time, in an order that was drawn with it.

SPEC.md is the brief, and NOTES.md has the rules.

## Trying it
    stet build
    ADMIN_EMAIL=you@example.com ADMIN_PASSWORD=choose-your-own SMTP=log tmp/main

Open http://127.0.0.1:8080 and sign in. The admin is also a custodian. While hers is the only account, **Try sample data** adds seven members and twelve weeks of history, and you can then sign in as ines, tomas, amara, wei, ruth, joel or sofia, each @sample.example. `SMTP=log` prints the mail, and to start over, remove the folder data/.

`stet run --watch` serves it while you work, and `stet test` runs the tests. Both need Node 22.15 or later, and the tests of layout need Chromium.

## Limits
These can cost a member a warning, or make it late or wrong:
- Only the last pass can be corrected. Once the mended gauge has passed, the borrowers before a mistyped pass can't be told, and a recall sheet names that pass as the last good check.
- A pass can't be corrected while the gauge is out. Until it's back, the app warns neither the member who is using it nor those who had it before.
- A handover that wasn't recorded in its week can never be added. The week counts as not collected, so she can lose her lots for it, and a failure misses her work.
- A failure or a correction that was mistyped stands, and its notices and recall sheet keep the wrong error.
- A recall sheet's days go by the device's time zone, which it doesn't name, so two copies can differ by a day. It names each borrower as she now calls herself.
- Failures and corrections aren't revisited. One that an earlier build recorded may have left out a week that she kept the gauge into. Its sheet still gives the day that she brought the gauge back.

These can cost her lots or her priority:
- A winner who was kept waiting for the gauge is refunded if she lets her week lapse, but not if she gives it up. She's told only the second.
- A standby can spend all that she holds on a week's last hour, and gets nothing back just because it was too late to collect. Her offer doesn't say that the loan ends with the week.
- An offer's 24 hours run even while the server or the mail is down, so a standby may never hear of hers.
- A priority that she spent on a week that's called off comes back only as that week ends. The next week has been drawn by then, so she has none in it.
- No screen gives the hour at which a loan starts or ends, which is 00:00 UTC on Monday. Far from UTC, she can miss the end of her week, or be late without knowing.
- A member who keeps the gauge through several weeks of her own is owed a repeat loan for each if it fails, and so comes before the others that many times.
- An outage alone refunds no week, even if the server was down for all of it. The exception is a week that it drew only after that week had begun.
- If the server's clock is wrongly ahead, even briefly, the weeks that it passes are drawn and settled for good, and a winner who had yet to collect can lose what she spent.

And besides:
- A disabled member can win a week that she had entered. As a standby, she holds up an offer until it runs out.
- A recall sheet has only the job notes of whoever opened it, even the custodian's copy for the quality file.
- A recall sheet leaves out the check's remark, which is only on the Gauge screen.
- Names needn't be unique, and a handover shows only a name.
- A long name can run off the top bar.
- Readings run from -10 to 250 bar. For a gauge that's further out, record a failure within that range, and put the true figure in the remark.

## What's proved
**Every change** that the server can make is proved to keep these, apart from loading the sample. They're also checked as each change is saved.
- Nobody enters or withdraws once a week has closed. A member enters and withdraws only herself.
- No member or custodian can make a draw, and none is made before closing. A draw has everyone who was entered, once, and nobody else. Its standbys are just its losers, and those with priority come first. It's never changed or removed, and so neither is their order.
- After an outage, draws and lapses happen in order, and before any handover, return, check or correction, and before anyone gives up or takes a week.
- Each draw reserves a loan for its winner, and only a custodian hands it over or takes it back. It passes to nobody else but a standby who takes it.
- Only its winner gives a week up, once, and before its handover or its end. She's refunded just if a failure had entered her for it, it was drawn after it began, or the gauge stands failed. Until a standby takes it, the week isn't handed over, called off or put in doubt.
- A week that's given up is offered to each standby in order, for 24 hours from when the offer is made or until the week ends. Before the deadline only she can take it or pass it on. From then on nobody can take that offer, and only the server passes it on.
- A standby who takes a week spends just what she holds, and can't give it up. Her loan is under the same rules as a winner's, but having been entered by a failure earns her no refund.
- No loan starts unless the latest bench check passed and hasn't been corrected. Nor does one start outside its week, while another is out, or as the fourth since a check.
- Only a custodian records or corrects a check, and not while the gauge is out. What she recorded is never changed or erased, and no two checks have the same sheet number.
- Only the last pass is corrected, only once, and only to readings that fail. The correction is saved in the name of whoever made it.
- After a failure or a correction, every loan since the last check that's still good is in doubt.
- When a loan goes in doubt, so does each week of hers that began while she still had the gauge from it, and that she hasn't collected or given up. That holds whether the week is running, uncollected or called off. Nothing else is put in doubt, so a failure that's already recorded isn't revisited.
- A failure or a correction enters the borrowers whom it has just put in doubt for the next week to close, unless they're disabled. It enters nobody else. Only the borrower can mark her notice as read.
- A failed check while the gauge already stands failed changes no loan and no entry.
- An uncollected loan lapses only after its week, and is refunded in just the cases that NOTES.md lists.
- A loan that's in doubt stays so, and is never handed over or given up afterwards. One that's called off stays so, unless it goes in doubt as a week that she kept the gauge into. No draw, check, correction, handover or return is backdated.

**The sample** is never loaded while anyone else is listed by name. That each account and invitation has a name is only tested.

**Lots and refunds.**
- A member's extra lots are her lost draws, less what she spent on weeks that she won or took, and that weren't refunded. So nobody is refunded twice, or has more extra lots than lost draws. She's owed one repeat loan for each loan in doubt, less those that she has used.
- Neither count is ever below zero.
- A called-off week that goes in doubt gives back no more lots. It earns her a repeat loan just if its refund didn't include one.
- A week's refunds reach nobody but its winner and the standby who took it, and neither gets back more lots than she spent. Once the winner has given it up, nothing that becomes of its loan changes what she holds.
- Each entrant is drawn with just what she holds. She has one lot and her extra ones, and wins on exactly that many numbers. If an entrant has priority, those who have none get no lots. At a closing, the server picks one of the lots at random.

**Recall sheets,** as the server sends them.
- A check has one just if it failed or was corrected. Opening it is a query, which can't change anything.
- It lists the loans that were handed over between the check before and this one. If a pass is corrected while it's still the latest check, the loans since that pass are on its sheet too, and not on the next one's.
- Every loan on it is in doubt, and none is on it twice.
- That they're exactly the loans which this check put in doubt is only tested. So is which sheet has a week that she kept the gauge into.

**Job notes.**
- Only its author can change one. The server looks a note up only to show it to her, or to save it.
- Nobody else can read a note, or tell that there is one, from the server's answers to the calls that src/privacy.stet lists. That goes for custodians and admins too.

**Figures.**
- A check passes exactly when all three readings are within 0.050 bar.
- The next week to close begins on a Monday, and closes within the coming seven days. If the clock is set back past its draw, a later week that's still open takes its place.
- A chance is rounded by less than one point. It's 0% only if she holds none of the lots, and 100% only if she holds them all. That's as things stand: new entries and earlier draws can change it.

### Where the proofs stop
- They take Stet's store, its sign-in, its random numbers and the server's clock on trust. So too with what a custodian records: a loan that she leaves out, or a failure that she mistypes as a pass and doesn't correct, puts nobody's work in doubt.
- The rules take any change with nobody signed in for the server's own. If someone adds a route for visitors that draws a closed week, they won't stop it, or see that its lot is random. There's no such route today.
- The sample skips the other rules, which the store allows only before the first entry, draw or check. Its rows, and those that another build saved, are checked at run time for what the proofs about lots rest on (src/invariants.stet). A build doesn't start on rows that fail.
- The rules and the code share the calendar, the searches for the next open week, the last pass and the last good check, the roles' ranks, the count of what a member holds, and the index that counts the loans since a check.
- The proof about notes says nothing of timing, of panics, or of someone who can read the server's disk. Nor does it cover a route that gets a member's own note from `notes.one` and then copies it somewhere public.
- That only a custodian sets someone else's name is checked at run time.

## What's only tested
- That a rightful request succeeds and saves what was asked, and that each week does get drawn, and each offer does run out, even after a crash or an outage.
- That entries close at noon on Friday, and that two lots win twice as often as one.
- That each place among the standbys is drawn at random, in proportion to their lots.
- That a winner and a standby are mailed, and what those mails say, even to a disabled member. That each is shown her terms first, and isn't held to others.
- That a week which she kept the gauge into doesn't bring the next check forward.
- That a handover is refused if the week has passed to a standby since the custodian looked.
- That each borrower's notices are shown and her mail is sent, and what they say: the error, until when she had the gauge, what she got back, and whether she's entered. The mail leaves out her note.
- That the first screen and the mail promise her a priority only while she's owed a repeat loan.
- That the weeks on offer are those that can be entered, and that the odds, lots, statements and results which members are sent match the proved counts.
- Which weeks show "Depends on an earlier draw", and that any other 0% or 100% outlasts the draws before it. A standby who uses her priority to take a week can still change it.
- That a custodian is shown who will be told before she corrects a pass, and that members see both sets of readings.
- The rest of a recall sheet: its figures, names and days, the order of its lines, which of the viewer's notes it shows, that it fits a phone and paper, and that the page marks no notice as read when it's opened or printed. That it prints black on white, and runs on over several pages, was only checked by hand, in Chromium.
- That a reading takes a point or a comma in any language, and is recorded as it was typed.
- That the message for a saved note or name covers no control, and isn't shown beside unsaved text.
- Accounts, invitations and roles, and that a visitor sees nothing.
- The sample, and everything on the page.

src/rules.tests breaks each rule on purpose, and src/standings.tests compares the lots and the recall sheets with a plain ledger over generated seasons.

## The code
Start at src/state.stet, which has the data and names the rules that src/rules.stet spells out. No balance of lots is saved: src/standings.stet counts it from the draws and loans, so a refund is a fact about a loan and not a payment. src/ledger.stet says what that count should be, and src/invariants.stet what's always true of the rows. src/lottery.stet and src/schedule.stet make the draws, and src/checks.stet handles a failure, or a correction that src/corrections.stet has allowed. src/recall_sheet.stet reports either one, and the page adds the viewer's notes. src/giving_up.stet and src/offers.stet pass a week on, which is saved as its loan's `release`. The screens are in site/src/, and share/ has the closing times and the tolerance.

The page uses Stet's look, data_table, dialog, toasts, avatar and icons. The dial and the drift chart are SVG of its own, since there's no part for charts. It leaves relative_time, because a closing needs an exact time, and tabs, because each screen has its own address. The forms for a note and a name leave toasts, which would cover their buttons on a phone.

## Putting it online
Stet's pages are experimental.

For a hosting service, run `stet release --verify --target x86_64-linux-gnu` and then `stet deploy docker`, which adds a Dockerfile and out/backup. Ship everything in out/, and give it these settings. `stet doc DEPLOY BACKUPS` has the rest.
- HOST=0.0.0.0 serves other machines, and PORT is 8080 by default. HOSTS lists the names that people call it by, separated by commas, such as notes.example.com or a router's nas.lan or nas.fritz.box. The server refuses any other, apart from an address or a local name such as localhost.
- STET_BEHIND_PROXY=https says that a proxy in front of it handles TLS. With no proxy, as on a local network, set it to `none`. Passwords and cookies then travel unencrypted.
- DATA is the folder that it saves in, which has to be on a disk that lasts. After the first start, set DATA_THERE=1, so that it won't start empty if that disk is missing. Back it up with `out/backup --from FOLDER --to NEW_FOLDER`, and never with cp.
- ADMIN_EMAIL and ADMIN_PASSWORD add an admin. Use an address that's yours, since its mail can reset the password. If no admin can sign in, a new address adds another. Admins can demote or disable each other.
- SMTP is the mail relay's HOST:PORT, and SMTP_LOGIN is user:password@HOST if it needs a login. MAIL_FROM is the sender's address, and SITE_URL is where a mail's links lead. Invitations, forgotten passwords, wins, offers and notices of drift go by mail.
