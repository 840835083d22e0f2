// What a member spent on a week, and whether it has come back. A refund isn't saved as a payment,
// but is read from how the week's loan stands, so there can't be two.
import ./lottery { Stake }
import ./state { Draw, Loan, LoanStatus }

// Why it came back.
pub data Refund = in_doubt | called_off | given_up

pub data Spending { stake: Stake, refund: Refund? }

// Once she has given the week up, nothing that becomes of its loan changes this.
pub fn by_winner(draw: Draw, loan: Loan) -> Spending {
  release = loan.release
    else return Spending { stake: draw.winner, refund: refund_for(loan.status) }
  Spending { stake: draw.winner, refund: if release.is_refunded { :given_up } else { none } }
}

// Returns none unless a standby has taken the week.
pub fn by_standby(loan: Loan) -> Spending? {
  Spending { stake: try loan.taken_with(), refund: refund_for(loan.status) }
}

pub fn by_borrower(draw: Draw, loan: Loan) -> Spending {
  by_standby(loan) else by_winner(draw, loan)
}

table refund_for(status: LoanStatus) -> Refund? {
  :in_doubt   => :in_doubt
  :called_off => :called_off
  :reserved or :out or :returned or :uncollected or :given_up => none
}
