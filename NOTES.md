# Notes

## Rules that always hold
Who may see and do what:
- A visitor sees nothing but the sign-in. People join only by invitation, so that nobody gets more chances by making more accounts.
- A member sees everyone's lots, odds and results, and every bench check and recall sheet. Nobody, not even a custodian, can enter, withdraw, give up, take or decline for her, except that a failure enters its borrowers.
- Only its author can read or change a job note, or tell that there is one. That holds against custodians and admins too.
- A custodian is a member who also hands the gauge over, takes it back, records bench checks, corrects a mistyped pass, and invites or disables members. An admin is a custodian who also gives out roles.
- No screen or mail promises a member a priority or a choice that she doesn't have.

The draw:
- Each week is drawn once, by the server, among those entered at closing. Nobody enters or withdraws after that, and nobody can change the result or the order of its standbys.
- Every lot in a draw has the same chance. While someone who is owed a repeat loan is entered, nobody else can win, and the others have lost that week's draw.
- Every loser is a standby. Those with priority come first, and within each group, each place is drawn among those left, by the lots that they held at closing.
- A week goes only to its winner or, once she has given it up, to the first standby who hasn't declined or run out of time. Giving up is final, and a standby who takes a week can't give it up.

Lots:
- A member always has one lot of her own, and every lost draw earns her an extra one.
- Winning or taking a week spends all the extra lots that she then holds, and one repeat loan if she's owed any. Neither count ever goes below zero.
- What she spent on a week comes back at most once, and only to her. A week that she gave up never counts as her loan, and nothing later refunds her for it.

The gauge:
- Each draw reserves a loan, and only one loan is out at a time.
- No loan starts while the gauge stands failed. Weeks are still drawn and offered, since it may be mended in time.
- What a custodian recorded is never changed or erased. A correction is kept beside the readings as first typed.
- A failure or a correction puts in doubt every loan since the last check that's still good, with the weeks that its borrower kept the gauge into from it, and nothing else. For each one, she's told, refunded, and owed a repeat loan.
- A recall sheet lists each loan that its check put in doubt, once, and no other. Opening or printing it changes nothing, and doesn't mark a notice as read.

## Other rules
Weeks and chances:
- A loan week runs from Monday to Sunday, in UTC. Entries close at 12:00 UTC on the Friday before, and the next six weeks are open. The page shows times by the device's clock.
- If the server's clock is set back, a week that has been drawn stays closed, and the open weeks start from the first that hasn't been.
- After an outage, the server makes the missed draws in order. Until it has caught up, no check, correction, handover or return is recorded, and nobody gives up or takes a week.
- The odds for a later week are as things stand, since each draw before it changes people's lots.
- A priority week with two or more entrants shows "Depends on an earlier draw", in place of its chances and its lots, if everyone with priority in it is entered for at least as many earlier undrawn weeks as she's owed repeat loans. On the first screen, the viewer counts as an entrant. An open offer doesn't count.

Handing over and giving up:
- The gauge is handed over only during its week, and only if the week still belongs to the member whom the custodian was shown.
- A winner is mailed that she has won. She can give the week up on its page until it's handed over, ends or goes in doubt, even while she has the gauge from an earlier loan. She's shown what she'd get back before she confirms, and is asked again if that has changed.
- A standby is offered the week by mail and on her first screen, with her deadline and what she'd spend, and is asked again if that changes. Every member sees the order, whose offer is open and who took the week.
- An offer runs out after 24 hours, or as the week ends if that's sooner, and at the deadline it's too late. If she declines, which costs nothing, or it runs out, the next offer is made at once. After an outage, its 24 hours start when the server makes it.
- A week that a standby takes is under all the rules for a winner's. If nobody takes it, or it was drawn before there were standbys, it shows as "Given up" and has no loan.

Refunds:
- A week that she doesn't collect is refunded, with any priority that she spent, in just the cases below. That's settled once, as she gives it up or as it ends. A week that ends while she still has the gauge from an earlier loan isn't refunded then, whatever else is true.

  | The case | If she gives it up | If it ends uncollected |
  |-|-|-|
  | A failure had entered her for it, and she won it | Refunded | Refunded |
  | The server drew it after it had begun | Refunded | Refunded |
  | The gauge stood failed | Only if it does as she gives it up | If it did at any time in that week |
  | The gauge was with someone else, or awaited a check, even its first | Not refunded | If that was so as the week ended, or if it was ready only after 00:00 UTC on Thursday and she hadn't had it herself that week |

  For a standby, a hold-up counts even if it was over before she took the week.

Checks and corrections:
- The gauge is checked at 0, 100 and 200 bar, and an error of exactly 0.050 passes. A reading has up to three decimals. In every language, its decimal mark is one point or one comma, and neither ever separates thousands.
- The gauge needs a passing check before its first loan, after every third loan, and after a failure. It can't be checked while it's out.
- Each check names its bench sheet, and a sheet is recorded only once. The page shows the verdict, and asks before it's recorded.
- The last pass can be corrected once, even if failures or loans have followed it. The custodian gives the true readings, which must fail, and a reason of up to 300 characters, and confirms after seeing who will be told.
- A correction does all that a failure does, for the loans on both sides of that pass that aren't in doubt yet. Their notices give the true error, and the day of the check. The gauge stands failed from the moment of the correction, and not from that day.

Work in doubt:
- A week that she won or took, and hasn't collected or given up, goes in doubt with the earlier loan if she kept the gauge into it, whether it's running, uncollected or called off. It gets its own notice, mail and line on the recall sheet, and can no longer be handed over. It isn't one of the three loans between checks. If it was called off, its one refund is then put down to the drift, and it earns her a repeat loan only if that refund didn't include one.
- A borrower is told by mail, and by a notice that stays on her first screen until she says that she has read it. Everyone can see whether she has. Both say what she was given at the time, even if she had spent no extra lots, and until when she had the gauge if she brought it back late.
- A failure enters its borrowers for the next week to close, and the first screen says so. She may withdraw, and keeps her priority in any week that she enters, until she wins or takes one. That entry stays even if she has since spent her priority.
- A recall sheet is linked from the Gauge screen. It gives the check's sheet number, its day, who recorded it, its true errors and the tolerance, any correction's day and reason, and the last check before it that's still good, or "None". A member who asks for a good check's is told that there's none.
- It has a line for each loan, oldest first, with its week, its borrower, the days of its handover and return, and whether she has read her notice. A week that she kept the gauge into says "Kept from an earlier loan" in place of the days. A line has a job note only if both the loan and the note are the viewer's.
- It shows things as they stand, gives the day, and follows changes while it's open. If the pass before a failure is corrected afterwards, the failure's sheet names an earlier good check, but the loans before that pass are on the corrected check's sheet.
- It prints black on white, without the app's menus or buttons, and with nothing cut off.

Accounts, mail and data:
- A mail that was held up goes by how things stand as it's sent. An offer that has closed isn't mailed, a winner is told that she can give her week up only if she still can, and a borrower is told whether she's entered for the next draw.
- Disabling a member leaves her entries and her place as a standby, so that a custodian can't thin out a draw, but a later failure doesn't enter her. She's still mailed her wins, her offers and her work in doubt. In place of what she could do, each mail says that her account is disabled, and to ask a custodian to enable it.
- "Your note is saved." and "Your name is saved." stand under their fields, and only while the field has what's saved. They never cover a button or move it.
- A custodian can load the sample only before anyone has entered or any check is recorded, and while hers is the only account. An invitation counts as an account until it's withdrawn, and the other setting-up steps stay on offer meanwhile. It's the one change that may be dated in the past, it involves only sample members, and it can't be undone.
- A new build doesn't start on data in which a draw lacks its loan or that's in the wrong name, someone is in a draw twice or has spent what she didn't have, a check's number is skipped, a loan began without a pass, or a loan that should be in doubt isn't. Its log says which. It does start if an earlier build's failure left out a week that she kept the gauge into, and that week stays out of doubt.
