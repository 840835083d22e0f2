// A kept week is one that a member kept the gauge into. She won it or took it, and hasn't collected
// it or given it up, but as it began she still had the gauge from an earlier loan. She needed no
// handover to work with the gauge, so if that loan's work is in doubt, this week's is too.
//
// Until then, nothing marks it. It's reserved, and lapses as uncollected or called off, like any
// week with no handover. It goes in doubt in the same change as the earlier loan, or never, and is
// then saved with a copy of that loan's handover, and no return. So:
// - Whatever finds loans by their handover finds it too. It gets its own notice, mail and line on
//   the recall sheet, which name the same check as the earlier loan's.
// - It can't be handed over or given up any more.
// - It doesn't bring the next check forward. Only the loans since a check that's still good are
//   counted, and none of those is in doubt.
//
// The store's rules say the same in their own code, under "Kept weeks" in rules.stet.
import ../share/calendar { Week }
import ./state { Handover, Loan, State }

// The handover that this week would copy, if it's a kept week and its earlier loan is about to go
// in doubt. That's any loan since check `since` that isn't in doubt already.
pub fn earlier_handover(db: State, week: Week, loan: Loan, since: Int) -> Handover? {
  if loan.handover is not none or loan.status is :given_up { return none }

  latest = db.checks.size()
  db.loans.all()
    .values()
    .first_where(it => {
      it.borrower_id == loan.borrower_id
        and it.status is not :in_doubt
        and it.handover is some(earlier)
        and since <= earlier.check_number <= latest
        and it.was_out_at(calendar.starts(week))
    })?.handover
}

// Whether this is a kept week that has gone in doubt. Any other loan in doubt has a return, since
// the gauge can't be checked while it's out.
pub fn is_in_doubt(loan: Loan) -> Bool { loan.status is :in_doubt and loan.returned_at is none }
