// How a loan stands, in a word or two.
import ../../src/weeks { GivenUp, LoanStatus }

pub table label(status: LoanStatus) -> Str {
  :reserved    => "To collect"
  :out         => "Out on loan"
  :returned    => "Returned"
  :in_doubt    => "In doubt"
  :uncollected => "Not collected"
  :called_off  => "Called off"
  :given_up    => "Given up"
}

pub view LoanBadge(status: LoanStatus, given_up: GivenUp? = none) {
  <span class="badge" class.primary={status is :reserved | :out} class.danger={status is :in_doubt}>
    if given_up is some(:offered(_, _)) { "On offer" } else { {label(status)} }
  </span>
}
