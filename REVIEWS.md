# Reviews

## 2027-01-08: an independent review
I read the brief, the code and the claims, and then tried these, in scenes and on the built server. None showed a fault but those below.
- A stranger, a member and a disabled custodian at the custodian's routes, and an unsaved note on a shared phone.
- Eight failures recorded at once, a failure while the dialog for a pass is open, a double press and a lost reply.
- A restart, an outage of eight weeks, two servers on one folder, a folder reached by a link, and a journal cut short.
- Mail with no relay, and a relay that refuses one borrower's address.
- Screens left open over a closing and a Monday, odd readings and dates, and twenty years of draws among 50 members.

### Bugs
All four are fixed, in the commits that follow this review.
1. **A week that she won while she still had the gauge isn't refunded.** Ann borrows it for Mar 8–14, wins Mar 15–21 too, and keeps it until Mar 19. It fails on Mar 22. The brief gives her back what she spent, and NOTES.md owes her two repeat loans for two weeks' work. But Mar 15–21 stayed "Not collected", on her job note too, with no notice, refund or repeat loan.
2. **A late borrower is told that less of her work is in doubt than is.** With the same loan, her notice and her mail should reach to Mar 19, since she may have used the gauge until then. Both named only the week of Mar 8.
3. **The mail can say that she's entered when she isn't.** Ann is disabled when the failure is recorded, and is enabled before the relay takes her mail. It should say that she isn't entered, or she'll wait for a draw that she isn't in. It said "You're entered for the next draw".
4. **If the clock is set back past a draw, a failure enters nobody.** README.md named this gap. Mar 15–21 is drawn, the clock goes back an hour, and a failure is recorded. The brief puts its borrower in a priority draw, so she should be entered for Mar 22–28. She wasn't, and her first screen offered the drawn week at 100%.

### For the owner to decide
The brief doesn't settle these. I saw each happen, and the owner has since decided them. 1 to 4 are mended, apart from the outage in 2, and README.md gives the rest as limits.
1. **A pass that was mistyped hides the drift.** If a failure is recorded straight after it, nobody is told or refunded, since no loan came between the two. A custodian could be allowed to strike out a pass.
2. **A winner can lose her lots for a week that she could hardly have used.** She does if the last borrower brings the gauge back at 23:00 on Sunday, or if the server is down for her whole week. A week in which the gauge stood failed for an hour is refunded. Any week in which it was held up could be.
3. **A later week's 0% isn't certain.** Ann is owed one repeat loan, and is entered for the next two weeks. Bo is shown 0% for the second, though Ann will use her priority on the first, and he then has 50%. He may not enter. The screen could say "depends on an earlier draw".
4. **A custodian can load the sample after real members have joined,** until one of them enters. She then holds seven accounts with 23 lots, and a made-up pass lets real loans start. The page warns her, but it can't be undone. It could be refused once anyone else has an account.
5. **A disabled member can win a week,** which nobody else can then have. Removing her entries would let a custodian thin out a draw.
6. **Two members can have the same name,** and the custodian is shown only a name at a handover. Names could be made unique.
7. **A gauge that reads below −10 or above 250 bar can't be recorded as it read.** The custodian has to fail it with a figure in that range, and put the true one in the remark.
