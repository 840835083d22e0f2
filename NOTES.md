# Notes

## Open questions
None.

## Rules that always hold
Who may see and do what:
- A visitor sees nothing but the sign-in. People join by invitation, so that nobody gets more chances by making more accounts.
- A member sees everyone's lots, odds and results, and every bench check and recall sheet. She enters and withdraws only herself.
- Only its author can read or change a job note, or tell that there is one. That holds against custodians and admins too, and on a recall sheet.
- A custodian is a member who also hands the gauge over, takes it back, records bench checks, corrects a mistyped pass, and invites or disables members. An admin is a custodian who also gives out roles.
- No screen or mail promises a member a priority or a choice that she doesn't have.

The draw:
- Nobody enters or withdraws once a week has closed.
- Each week is drawn once, by the server, among those entered at closing. Nobody can redraw it or change its result.
- Every lot in a draw has the same chance.
- Every lost draw earns one extra lot, and winning spends all her extra ones. She always keeps one lot of her own.
- Each draw also puts all its losers in order, as standbys. Those with priority come first. Within each group, each place is drawn among those left, by the lots that they held at closing. Nobody can change the order.
- Nobody's extra lots, or the repeat loans that she's owed, ever go below zero.
- While someone who is owed a repeat loan is entered, nobody else can win that week. The priority draw is that week's one draw, so the others who entered have lost, and earn a lot.

Giving a week up:
- A week goes only to its winner or, once she has given it up, to the first standby who hasn't declined or run out of time. Nobody, not even a custodian, can give up, take or decline for another member.
- Giving up is final. Nothing later refunds the winner for that week, and it never counts as her loan.
- A standby who takes a week spends all the extra lots that she then holds, and one repeat loan if she's owed any. She can't give it up in turn.
- What a member spent on a week comes back at most once, and only to her.

The gauge:
- Each draw reserves a loan, and only one loan is out at a time.
- No loan starts while the gauge stands failed. Weeks are still drawn, since it may be mended in time.
- What a custodian recorded is never changed or erased. A correction is kept beside the readings as first typed, and changes no draw's result.
- After a failure or a correction, every loan since the last check that's still good is in doubt. Each of those borrowers is told, gets her spent lots back, and is owed a repeat loan.
- When a loan goes in doubt, so does every week of hers that she kept the gauge into from it, and didn't give up. Nothing else is put in doubt.
- Nobody is refunded twice for one loan, by any mix of failures, corrections, and uncollected or called-off weeks.
- A recall sheet lists each loan that its check put in doubt, once, and no other.
- Opening or printing a recall sheet changes nothing, and doesn't mark a notice as read.

## Other rules
- A loan week runs from Monday to Sunday, in UTC. Entries close at 12:00 UTC on the Friday before, and the next six weeks are open. The page shows times by the device's clock.
- If the server's clock is set back, a week that has been drawn stays closed. The open weeks, and the next week to close, then start from the first that hasn't been drawn.
- The odds for a later week are as things stand, since each draw before it changes people's lots. A chance is shown as 0% or 100% only when she holds none of the lots, or all of them.
- A priority week with two or more entrants shows "Depends on an earlier draw", in place of its chances and its lots, if everyone with priority in it is entered for at least as many earlier undrawn weeks as she's owed repeat loans. On the first screen, the viewer counts as an entrant. It goes only by draws, and not by an open offer.
- The gauge is checked at 0, 100 and 200 bar. It passes if every reading is within 0.050 bar, and exactly 0.050 passes. A reading has to be from -10 to 250 bar, with up to three decimals. In every language, its decimal mark is one point or one comma, and neither ever separates thousands.
- It needs a passing check before its first loan, and after every third loan. It can't be checked while it's out.
- Each check names its bench sheet, and a sheet is recorded only once.
- A failure stands even if it was mistyped, since people have been told and may have acted. The page shows the verdict and asks before it's recorded, and a passing check puts the gauge back in service.
- A custodian can correct the last pass that was recorded to a failure, once, even if failures or loans have followed it. She gives the true readings, which must fail, and a reason of up to 300 characters, and confirms after seeing who will be told. The gauge mustn't be out. An older pass stands.
- A correction does all that a failure does, for the loans on both sides of that pass. Their notices give the true error, and the day of the check. A loan that's already in doubt is left alone, and so is its notice.
- The gauge stands failed from the moment of a correction until a new check passes. So a week that ended before it isn't refunded as one in which the gauge stood failed.
- The gauge is handed over only during the week that was won, and only if the week still belongs to the member whom the custodian was shown.
- A member with two loans in doubt gets both loans' lots back, and is owed two repeat loans. One who had spent no extra lots gets none back, but is still owed a repeat loan, and her notice and mail say so.
- A failure enters its borrowers for the next week to close. They may withdraw, and they keep their priority in any week that they enter until they win or take one. The first screen says that the failed check entered her. It adds that she'll keep her priority only if she's owed a repeat loan, and her entry stays even if she isn't. A notice and its mail go on saying what she was given at the time.
- A borrower is told of a failure by email, and by a notice that stays on her first screen until she says that she has read it. Everyone can see whether she has. If she brought the gauge back late, both say until when she had it. The mail says whether she's entered for the next draw, as things stand when it's sent.
- Each failed or corrected check has a recall sheet, which is linked from the Gauge screen. It gives the check's sheet number, its day, who recorded it, its true errors and the tolerance, any correction's day and reason, and the last check before it that's still good, or "None". A member who asks for any other check's is told that there's none.
- A recall sheet has a line for each loan under the check's "Work in doubt", oldest first, with its week, its borrower, the days of its handover and return, and whether she has read her notice. A week that she kept the gauge into says "Kept from an earlier loan" in place of the days. A line has a job note only if both the loan and the note are the viewer's, so the custodian's copy has nobody else's either.
- A recall sheet shows things as they stand, and gives the day. Like every screen, it follows changes while it's open, and its day moves on with them. If the pass before a failure is corrected afterwards, the failure's sheet names an earlier good check, but the loans before that pass are on the corrected check's sheet.
- A recall sheet prints black on white, without the app's menus or buttons, and with nothing cut off.
- A winner who doesn't collect the gauge has still spent her lots. She gets them back, with any priority, if the gauge stood failed during her week or couldn't be lent as it ended, if the server drew her week after it began, or if a failure had entered her for it. She gets nothing back if she still has the gauge from an earlier loan as her week ends.
- She also gets them back if the gauge became ready to lend only after 00:00 UTC on her Thursday, because someone else had it or it awaited a check, even its first. That's not for a winner who had the gauge herself during that week. Whether a week is called off is settled once, as it ends.
- A week that she won or took, and hasn't collected, counts as a loan if she still had the gauge as it began. So a failure or a correction puts it in doubt along with the earlier loan, whether it's running, uncollected or called off, and it gets its own notice, mail and line. It can then no longer be handed over or given up. It isn't one of the three loans between checks.
- That's the only way that a called-off week changes. She gets no lots back again, and it earns her a repeat loan only if she didn't spend one on it, since that one has come back. Its notice, its mail and her statement give its one refund.
- A failure or a correction that's already recorded isn't revisited. If a loan is in doubt and a week that she kept the gauge into from it isn't, that week stays out of doubt, and a new build still starts on such data.
- A winner is mailed that she has won. She can give the week up on its page, until it's handed over, ends or goes in doubt, even while she has the gauge from an earlier loan.
- Giving up refunds her lots and any priority, at once, only if a failure had entered her for the week, it was drawn after it began, or the gauge stands failed as she gives it up. A gauge that only awaits a check hasn't failed. She's shown which before she confirms, and is asked again if that has changed.
- A week that's given up is offered to one standby at a time, by mail and on her first screen, with her deadline and what she'd spend. If that changes before she takes it, she's asked again. Every member sees the order, whose offer is open and who took the week.
- An offer runs out after 24 hours, or as the week ends if that's sooner, and at the deadline it's too late. If she declines, which costs nothing, or it runs out, the next standby's offer is made at once. After an outage, its 24 hours start when the server makes it.
- Offers go on while the gauge stands failed. A disabled standby isn't skipped, and her offer runs out.
- If nobody takes a week, it shows as "Given up" and has no loan. A week that was drawn before there were standbys is offered to nobody.
- A week that a standby has taken is under all the rules for a winner's, and any refund is of what she spent to take it. A hold-up counts even if it was over before she took the week. Having been entered by a failure earns her none.
- A mail that was held up goes by how things stand as it's sent. An offer that has closed by then isn't mailed, and a winner is told that she can give her week up only if she still can.
- A disabled winner or standby is still mailed the win, or the offer and its deadline. In place of what she could do, the mail says that her account is disabled, and to ask a custodian to enable it.
- If the server was down at a closing, it makes the missed draws in order when it's back. No check, correction or handover is recorded, and nobody gives up or takes a week, until it has caught up. An outage alone doesn't refund a week that was drawn in time.
- Disabling a member leaves her entries as they are, so that a custodian can't thin out a draw, and she can still win. A later failure doesn't enter her, and its mail tells her to ask a custodian if she wants the repeat loan, or just to sign in if she's no longer owed one.
- Two members can have the same name.
- "Your note is saved." and "Your name is saved." stand under their fields, and only while the field has what's saved. They never cover a button or move it.
- A custodian can load sample members and a made-up history, but only before anyone has entered or any check is recorded, and while hers is the only account. An invitation counts as an account until it's withdrawn, and the other setting-up steps stay on offer meanwhile. It's the one change that may be dated in the past, it involves only sample members, and it can't be undone.
- A new build doesn't start on data in which a draw lacks its loan or that's in the wrong name, someone is in a draw twice or has spent what she didn't have, a check's number is skipped, a loan began without a pass, or a loan that should be in doubt isn't. Its log says which.
