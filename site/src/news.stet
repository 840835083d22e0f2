// What a member has to know before her chances: work in doubt, an offer, her own loan, and a failed
// gauge.
import calls
import locale
import ../../share/bench
import ../../share/wording
import ../../src/gauge_report { LoanRow, Status }
import ../../src/notes
import ../../src/notices { Notice }
import ../../src/offers { OpenOffer }
import ./words

pub view DoubtNotice(notice: Notice) {
  live note = Server.notes.one(notice.week)
  live span = words.loan_span(notice.week, notice.kept_until)

  <div class="card callout doubt" role="alert">
    <hgroup>
      <h2>"Your work is in doubt"</h2>
      <p>
        "You had the gauge for {@span}. On {locale.moment_date(notice.found_at)}, it was out by {words.error(notice.error)} bar, against a tolerance of {bench.tolerance}. {wording.amends_on_screen(notice.lots_back)}"
      </p>
      if @note is some(text) and not text.is_empty() {
        <p class="note-text">"Your note: {text}"</p>
      }
    </hgroup>
    <button
      class="glove"
      aria-label="I've read this, about {@span}"
      on.click={await Server.notices.mark_read(notice.week)}
    >
      "I've read this"
    </button>
  </div>
}

pub view OfferCard(offer: OpenOffer) {
  live decision = calls.deciding_on(offer)
  live span = words.week_span(offer.week)

  <div class="card callout offer">
    <hgroup>
      <h2>"You're offered {@span}"</h2>
      <p>"Its winner gave it up. Answer before {words.day_and_time(offer.deadline)}."</p>
      <p>
        "You'd spend {wording.cost(offer.extra_lots, offer.has_priority)}. Declining costs nothing."
      </p>
    </hgroup>
    <button
      class="glove primary"
      aria-label="Take it, {@span}"
      on.click={await Server.offers.accept(@decision.seen)}
    >
      "Take it"
    </button>
    <button
      class="glove"
      aria-label="No thanks, {@span}"
      on.click={await Server.offers.decline(offer.week)}
    >
      "No thanks"
    </button>
  </div>
}

pub view GaugeNews(status: Status) {
  if status.hold == :failed {
    <p class="alert danger">
      "The gauge stands failed. Draws go on, but no loan starts until it passes a bench check."
    </p>
  }
  <OwnLoan
    loan={status.out}
    headline="You have the gauge"
    advice="Bring it back by the end of that week."
  />
  <OwnLoan
    loan={status.to_collect}
    headline="This week is yours"
    advice={
      if status.hold is none {
        "Collect the gauge from the custodian."
      } else {
        "The gauge isn't ready yet."
      }
    }
  />
  <OwnLoan
    loan={status.upcoming}
    headline={
      if status.upcoming?.is_taken == true { "Next week is yours" } else { "You've won next week" }
    }
    advice="Your loan can start on Monday."
  />
}

view OwnLoan(loan: LoanRow?, headline: Str, advice: Str) {
  if loan is some(own) and own.is_mine {
    <a class="card callout own-loan" href="/weeks/{own.week}">
      <hgroup>
        <h2>{headline}</h2>
        <p>"{words.week_span(own.week)}. {advice}"</p>
        if own.status is :reserved and not own.is_taken {
          <p>"If you can't use it, open this to give it up."</p>
        }
      </hgroup>
    </a>
  }
}
