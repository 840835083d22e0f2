# Reviews

## 2027-01-08: an independent review
I read the brief, the code and the claims, and then tried these, in scenes and on the built server. None showed a fault but those below.
- A stranger, a member and a disabled custodian at the custodian's routes, and an unsaved note on a shared phone.
- Eight failures recorded at once, a failure while the dialog for a pass is open, a double press and a lost reply.
- A restart, an outage of eight weeks, two servers on one folder, a folder reached by a link, and a journal cut short.
- Mail with no relay, and a relay that refuses one borrower's address.
- Screens left open over a closing and a Monday, odd readings and dates, and twenty years of draws among 50 members.

### Bugs
All four are fixed, in the commits that follow this review.
1. **A week that she won while she still had the gauge isn't refunded.** Ann borrows it for Mar 8–14, wins Mar 15–21 too, and keeps it until Mar 19. It fails on Mar 22. The brief gives her back what she spent, and NOTES.md owes her two repeat loans for two weeks' work. But Mar 15–21 stayed "Not collected", on her job note too, with no notice, refund or repeat loan.
2. **A late borrower is told that less of her work is in doubt than is.** With the same loan, her notice and her mail should reach to Mar 19, since she may have used the gauge until then. Both named only the week of Mar 8.
3. **The mail can say that she's entered when she isn't.** Ann is disabled when the failure is recorded, and is enabled before the relay takes her mail. It should say that she isn't entered, or she'll wait for a draw that she isn't in. It said "You're entered for the next draw".
4. **If the clock is set back past a draw, a failure enters nobody.** README.md named this gap. Mar 15–21 is drawn, the clock goes back an hour, and a failure is recorded. The brief puts its borrower in a priority draw, so she should be entered for Mar 22–28. She wasn't, and her first screen offered the drawn week at 100%.

### For the owner to decide
The brief doesn't settle these. I saw each happen, and the owner has since decided them. 1 to 4 are mended, apart from the outage in 2, and README.md gives the rest as limits.
1. **A pass that was mistyped hides the drift.** If a failure is recorded straight after it, nobody is told or refunded, since no loan came between the two. A custodian could be allowed to strike out a pass.
2. **A winner can lose her lots for a week that she could hardly have used.** She does if the last borrower brings the gauge back at 23:00 on Sunday, or if the server is down for her whole week. A week in which the gauge stood failed for an hour is refunded. Any week in which it was held up could be.
3. **A later week's 0% isn't certain.** Ann is owed one repeat loan, and is entered for the next two weeks. Bo is shown 0% for the second, though Ann will use her priority on the first, and he then has 50%. He may not enter. The screen could say "depends on an earlier draw".
4. **A custodian can load the sample after real members have joined,** until one of them enters. She then holds seven accounts with 23 lots, and a made-up pass lets real loans start. The page warns her, but it can't be undone. It could be refused once anyone else has an account.
5. **A disabled member can win a week,** which nobody else can then have. Removing her entries would let a custodian thin out a draw.
6. **Two members can have the same name,** and the custodian is shown only a name at a handover. Names could be made unique.
7. **A gauge that reads below −10 or above 250 bar can't be recorded as it read.** The custodian has to fail it with a figure in that range, and put the true one in the remark.

## 2027-01-08: a second review, after corrections, standbys and recall sheets
I read the brief, the code and the claims, and then tried these, in scenes and on the built server. None showed a fault but those below.
- A stranger at a recall sheet, a member at a correction, odd addresses, and a custodian who invites or withdraws someone else's account.
- Eight corrections at once, eight requests to give one week up, a lost reply, a double press, a kill, and data from the build before corrections.
- A gauge that's kept into the next week, with the check on different days. Offers on a Sunday night, and while the mail is down.
- Recall sheets in eight locales and two far time zones, on a phone, and printed in dark mode, offline and on small paper. Chromium's PDF was pure black on white.
- Readings at the tolerance and oddly typed, and 450 random steps on the page.

### Bugs
Dates are in 2027, and the gauge passed on Mar 1. The first two have since been fixed, and the third hasn't.
1. **A week that she kept the gauge into is left out of the recall, if the gauge fails during that week.** Ann wins Mar 8–14 and Mar 15–21, with the notes "Boiler" and "Dairy". She has the gauge from Mar 8 to Mar 19, with no second handover, and it fails its check on Mar 19.
   - Right: both weeks are in doubt, since she did both jobs with the drifted gauge. README.md called that proved for any week that she "didn't collect because she still had the gauge". It's what happens if the same check is recorded on Mar 22: two lines on the recall sheet, both notes, and two repeat loans.
   - Seen: only Mar 8–14 is in doubt. Her notice and the sheet do say that she had the gauge until Mar 19, but neither has the Dairy job, and she's owed one repeat loan. From Mar 22 her Notes screen marks Dairy "Called off", and not "In doubt". So the sheet that she tells her customers from misses a job.
   - It's also left out when the check comes after that week, if hers was the third loan since a check. I saw that with Mar 22–28 and Mar 29–Apr 4, a return on Apr 2 and a failure on Apr 5. NOTES.md allows this case, since it excepts a week that was refunded, but the job is missed just the same.
2. **The first screen promises a priority that he no longer has.** Bo borrows Mar 8–14, and loses Mar 15–21 to Ann. The gauge fails on Mar 15, which enters him for Mar 22–28, and passes on Mar 16. Ann gives her week up, and Bo takes it, which spends his repeat loan.
   - Right: Mar 22–28 is now an ordinary entry for him, so the screen shouldn't say that he has priority.
   - Seen: it still says "If you can't use this week, withdraw, and you'll keep your priority." He withdraws, and has none. His lots and his 50% are shown rightly.
3. **A long name runs off the top bar.** This one is only ugly. With "Maria-Magdalena Wojciechowska-Featherstonehaugh", 47 of the 100 characters allowed, the bar should fit. At 800, 900 and 1,024 pixels the page scrolls sideways, and at 1,024 I saw the name and the app's title cut off.

### For the owner to decide
Each follows the rules as they're written, and I saw each happen. The owner has since settled them as the program stands, and README.md gives as limits those that could cost a member her lots, her priority or a warning.
1. **A mistyped pass can't be corrected once the mended gauge has passed.** Ann borrows it, B-2 is mistyped as a pass, B-3 fails, and B-4 passes. Ann is never told, and B-3's recall sheet says "This check put no work in doubt", with B-2 as the last good check. That older passes stand is settled, but the quality file now says so too.
2. **A winner who is kept waiting loses her lots if she gives up, and keeps them if she does nothing.** Di brings the gauge back on the Friday of Ann's week. Ann ends with 1 lot if she then gives the week up, and 3 if she lets it lapse. She's warned of the first but not told of the second, and the rule pays her to keep the week from its standbys.
3. **A standby can miss her whole offer while the mail is down.** After 25 hours with no relay, Bo's offer had passed to Cy, and he was never mailed that he'd had one.
4. **A standby can spend everything on a week's last hour.** Ann gives up at 23:00 on her Sunday. Bo takes it, can't collect it by midnight, and loses his 2 extra lots. His offer gives its deadline, but doesn't say that the loan ends then too.
5. **A borrower can change the name on a recall sheet.** Ann renames herself "cass" after the failure, and her line then names "cass", like the custodian. The sheet has nothing else to tell them apart.
6. **Two copies of one recall sheet can give different days,** since each goes by its device's time zone, and doesn't name it. One handover was on Mar 7 in Honolulu, before its week of Mar 8–14, and on Mar 8 in Kiritimati.
7. **The quality file's copy has no other borrower's job notes.** That was the open question in NOTES.md.

## 2027-01-08: a third review, of what the second didn't try
The code is as the second review saw it, so its three bugs still stand. I tried these, in scenes and on the built server with Chromium. None showed a fault but those below.
- Invitations to odd addresses through an SMTP relay, a deleted invitation's link, ADMIN_EMAIL set to a member's address, and plain HTTP under a router's name.
- A member disabled with her screen open, a sign-out in another tab and then Back, eight tabs at once, and a session that ends while a check is being typed.
- A failure recorded while the disk refuses writes. After a restart it was saved once, and its borrower was mailed.
- One note from two devices, offline, and at 2,000 characters. Back while a dialog is open, and a withdrawal that arrives after closing.
- 51 entrants, a table whose last page empties or whose sorted column goes, screens 320 pixels wide, and the form for a check in eight languages.
- A gauge that's kept for six weeks, or into a week that she takes as a standby, or before a pass that's corrected later.

I couldn't try README.md's backup, since this toolchain lacks the tool that `stet deploy` needs.

### Bugs
Dates are in 2027, and the gauge passed on Mar 1. The first is a new way into a known bug, and the rest are small. All four have since been fixed.
1. **A recall also misses a job if a failure had entered her for the week that she kept the gauge into.** This is a third way into the second review's bug 1. Ann borrows Mar 8–14, and wins Mar 15–21. After that draw the gauge fails, which enters her for Mar 22–28, and then passes. She wins that week too, with the note "Dairy", and has the gauge from Mar 15 to Mar 26. It fails again on Mar 29.
   - Right: Dairy is in doubt, since she did it with the drifted gauge. NOTES.md excepts a week that was refunded, but the brief wants her told of that work.
   - Seen: the recall sheet has only Mar 15–21, though it gives the return on Mar 26. Dairy isn't on it, and her Notes screen marks it "Called off".
2. **On a German, Spanish or Brazilian device, an ordinary reading is refused with either decimal mark.** With the browser in de-DE, Cass records 0,010, 100,044 and 200,083, and then tries 0.010, 100.044 and 200.083.
   - Right: one of those is taken. The app shows readings to three decimals, and 200083 is far outside the -10 to 250 bar that it allows.
   - Seen: both times, the last two fields say "That could be two numbers", as in "Write 200083 or 200,0830." The first of those is then refused as out of range, so she has to add a fourth decimal. Passing readings such as 99,998 are refused too. In es-ES and pt-BR, 200,083 and 200.083 are both refused, and in fr-FR only the first is.
3. **A disabled member is mailed that she can do what she can't.** Ann and Bo enter Mar 8–14. Cass disables Ann, who then wins.
   - Right: NOTES.md says that "a winner is told that she can give her week up only if she still can". The mail about a failure tells a disabled member to ask a custodian.
   - Seen: her mail says "If you can't use it, you can give it up here", and signing in there gives "That account has been disabled." If Ann gives the week up while Bo is disabled, he's likewise mailed "You can take the week until 12:00 UTC on 2027-03-06".
4. **On a phone, "Your note is saved." can cover the button and take its tap.** At 390 by 800 pixels, Wei saves his note as "one", "two" and then "three", all within five seconds, so this will be rare.
   - Right: "three" is saved, or he can see that it wasn't.
   - Seen: the first message covers the foot of "Save note", and two cover nearly all of it. His third tap lands on one. The field has "three" above "Your note is saved.", and the server has "two".

### For the owner to decide
Each follows the rules as they're written, and I saw each happen. The owner has since settled them as the program stands, and README.md gives as limits those that could cost a member her lots, her priority or a warning.
1. **A known drift can't be announced while the gauge is out.** Cass finds that B-2 was mistyped as a pass while Bo has the gauge. She's told to take it back first, and his screen has no warning, so he goes on working with it. Ann, who had it before, isn't told until then either.
2. **A handover that wasn't recorded in its week can never be added.** Ann uses the gauge in Mar 15–21, and on Mar 22 Cass is told "That week is over." Ann loses her extra lot. The gauge fails that day, and its sheet says "This check put no work in doubt." README.md names this gap.
3. **A borrower can lose her priority in the first week after the gauge is mended.** It fails on Mar 8, and Ann wins Mar 15–21 with her repeat loan while it stands failed. She gets that back only on Mar 22, after Mar 22–28 has been drawn. She had entered it, but as an ordinary entrant, and Bo won.
4. **Being late earns repeat loans.** Ann wins six weeks, and keeps the gauge through all of them. That counts as 1 of the 3 loans between checks, and a failure then owes her six repeat loans. Or she brings it back at 08:00 on Monday, and takes that week as a standby at 23:00 on its Sunday. She never collects it, and a failure owes her two.
5. **A mistyped failure stays wrong.** Cass types 200.83 for 200.083. The check then gives +0.830 for good, ten times the true error, and that's the figure for its recall sheet. That the failure stands is settled, but its readings could be corrected to others that fail.
6. **A clock that's wrongly ahead for ten minutes can cost six weeks.** With the server a year ahead, all six open weeks were drawn and called off. Once the clock was right, the gauge was "ready to lend", but the first week that anyone could enter was Apr 19–25.
7. **No screen gives the hour at which a loan starts or ends.** At 09:00 on her Monday in Sydney, Ann is told "You've won next week" and "Your loan can start on Monday". In Los Angeles, a return at 18:00 on her Sunday is late, and her notice says "Mar 8 – 14, and until Mar 14, 2027".
8. **An invitation doesn't say what it's to.** Its subject is "You're invited", and it has a link to choose a password, with no name of the app, the cooperative or the custodian. It's the only way to join, and could be taken for phishing.
