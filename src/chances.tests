// The first screen. In the sample, week 1 has Tomas's 5 lots, Ruth's 4, Joel's 2 and Amara's 1.
import test_tabs { BrowserTab, css }
import server/backend { fake_user }
import server/scenarios { TestClient, becomes_true, wait }
import ../share/bench { drifted, good }
import ./helpers/accounts { joined, load_sample, sample_member, signed_in }
import ./helpers/clock { close_week, go_to, march, week }
import ./helpers/shown { chances, lots_in, outcome, table_rows }
import ./helpers/steps {
  borrow, enter, give_up, lend, open_desk, receive, record_sheet, say_no, say_yes, win, withdraw,
}
import ./helpers/stories { after_one_draw }
import ./lottery
import ./main { play, play_rigged }
import ./schedule
import ./state { Entry }
import ./weeks

with scenarios, test_tabs

fn headline(tab: BrowserTab) -> Text { tab.texts(css(".dial strong, .odds")).join(" ") }

test "a member sees her chance in each week, and what it would be if she entered" {
  play(() => {
    _ = load_sample()
    tab = sample_member("ruth").open_tab("/")
    expect headline(tab) == "33% You hold 4 of the 12 lots."
    expect tab.attribute(css(".dial .needle"), "transform") == "rotate(-40.8)"
    expect tab.attribute(css(".dial .reading"), "stroke-dasharray") == "33 101"
    expect tab.has_text(css(".next-draw"), "Closes Fri, Mar 5 at 12:00")
    expect tab.texts(css(".week-row .figure")) == ["40%", "0%", "29%", "100%", "100%"]
    expect tab.texts(css(".week-row small")) == [
      "If you enter: 4 of 10 lots",
      "You're in: a priority draw for others",
      "If you enter: 4 of 14 lots",
      "If you enter: nobody else yet",
      "If you enter: nobody else yet",
    ]
  })
}

test "she enters and withdraws with one press, and her chance follows other people's entries" {
  play(() => {
    (tab, bo) = (joined("ann").open_tab("/"), joined("bo"))
    tab.click("Enter for Mar 8 – 14")
    expect headline(tab) == "100% Nobody else has entered yet."
    enter(bo, 1)
    expect becomes_true(10s, () => headline(tab) == "50% You hold 1 of the 2 lots.")
    wait(1s)
    tab.click("Withdraw from Mar 8 – 14")
    expect headline(tab) == "50% You'd hold 1 of 2 lots." and lots_in(bo, 1) == ["bo 1"]
  })
}

test "an entry is saved over a bad connection" {
  play(() => {
    ann = joined("ann")
    tab = ann.open_tab("/")
    tab.set_network(each(:lost_request(1), :lost_reply(1), :repeat(5s)))
    tab.click("Enter for Mar 29 – Apr 4")
    wait(45s)
    expect lots_in(ann, 4) == ["ann 1"] and tab.is_visible("Withdraw from Mar 29 – Apr 4")
  })
}

test "an entry that arrives after closing is refused, and doesn't go to the next week" {
  play(() => {
    ann = joined("ann")
    go_to(calendar.closes(week(1)) - 10s)
    tab = ann.open_tab("/")
    tab.set_network(:offline)
    tab.click("Enter for Mar 8 – 14")
    wait(8s)
    tab.set_network(:ok)
    expect becomes_true(20s, () => tab.has_text(css("body"), "Entries for that week have closed."))
    expect lots_in(ann, 1).is_empty() and lots_in(ann, 2).is_empty()
  })
}

test "the first screen follows a winner's loan, and tells a loser who won" {
  play(() => {
    (cass, (winner, loser)) = (open_desk(), after_one_draw())
    (won, lost) = (winner.client.open_tab("/"), loser.client.open_tab("/"))
    expect won.is_visible("You've won next week") and won.count(css(".last-loss")) == 0
    expect lost.is_visible("Mar 8 – 14 went to {winner.name}, so you earned one more lot.")
    expect lost.count(css(".own-loan")) == 0 and cass.open_tab("/").count(css(".last-loss")) == 0
    go_to(calendar.starts(week(1)))
    expect becomes_true(10s, () => won.is_visible("This week is yours"))
    lend(cass, 1)
    expect becomes_true(10s, () => won.is_visible("You have the gauge"))
  })
}

test "a winner is told when the gauge isn't ready, and when it is, and may still not collect it" {
  play(() => {
    (cass, bo) = (open_desk(), joined("bo"))
    for number in 1..=3 { borrow(bo, cass, number) }
    ann = joined("ann")
    win(ann, 4)
    tab = ann.open_tab("/")
    expect tab.texts(css(".own-loan :is(h2, p)"))[..2]
      == ["This week is yours", "Mar 29 – Apr 4. The gauge isn't ready yet."]
    expect ann.open_tab("/gauge").is_visible("The gauge is due for a check")

    record_sheet(cass, "B-2", good)
    wait(5s)
    expect tab.is_visible("Mar 29 – Apr 4. Collect the gauge from the custodian.")
    tab.click(css(".own-loan"))
    expect tab.is_visible("You spent no extra lots on it, so there's nothing to get back.")
    expect tab.is_visible("Give it up")

    go_to(calendar.ends(week(4)) + 9h)
    expect table_rows(ann.open_tab("/results"))[0]
      == "Mar 29 – Apr 4, 2027 | ann | 100% | 1 | Not collected"
  })
}

test "a priority draw tells her that she comes first, and him why he can't win" {
  play(() => {
    (cass, ann, bo) = (open_desk(), joined("ann"), joined("bo"))
    borrow(ann, cass, 1)
    record_sheet(cass, "B-2", drifted)
    enter(bo, 2)
    expect headline(ann.open_tab("/")) == "100% You're owed a repeat loan, so you come first."
    expect headline(bo.open_tab("/"))
      == "0% A repeat loan comes first. Entering still earns you one more lot."
  })
}

// ## An entry that a failure made

const keeps_priority = "you'll keep your priority"

// Bo has had this many loans, and has lost Mar 15–21 to Ann. The gauge has failed on Mar 15, which
// entered him for Mar 22–28, and passed on Mar 16.
fn bo_entered_by_a_failure(loans: Int) -> (TestClient, TestClient, TestClient) {
  go_to(calendar.starts(week(-1)))
  (cass, ann, bo) = (open_desk(), joined("ann"), joined("bo"))
  for number in 2 - loans..=1 { borrow(bo, cass, number) }
  for member in [ann, bo] { enter(member, 2) }
  go_to(march(15, 9))
  record_sheet(cass, "B-2", drifted)
  go_to(march(16, 9))
  record_sheet(cass, "B-3", good)
  (cass, ann, bo)
}

test "once he has spent his repeat loan as a standby, he isn't told that he'll keep his priority" {
  play_rigged(() => {
    (_, ann, bo) = bo_entered_by_a_failure(1)
    expect bo.open_tab("/").has_text(css(".next-draw"), keeps_priority)
    give_up(ann, 2)
    say_yes(bo, 2)
    tab = bo.open_tab("/")
    expect tab.has_text(css(".next-draw"), "The failed check entered you.")
    expect not tab.has_text(css(".next-draw"), keeps_priority)
    expect tab.is_visible("Withdraw from Mar 22 – 28")
  })
}

type Sequel = declines | borrows | borrows_and_it_fails_again

test "whatever he does meanwhile, he's promised his priority just if withdrawing leaves him one" {
  play_rigged(() => {
    (cass, ann, bo) = bo_entered_by_a_failure(each(1, 2))
    sequel = Sequel.all[each(0..Sequel.all.size)]
    give_up(ann, 2)
    if sequel is :declines {
      say_no(bo, 2)
    } else {
      say_yes(bo, 2)
      lend(cass, 2)
      receive(cass, 2)
    }

    if sequel is :borrows_and_it_fails_again { record_sheet(cass, "B-4", drifted) }

    // Ann wins any rigged draw in which he has no priority.
    is_promised = bo.open_tab("/").has_text(css(".next-draw"), keeps_priority)
    withdraw(bo, 3)
    for member in [ann, bo] { enter(member, 4) }
    close_week(4)
    expect is_promised == outcome(signed_in("bo"), 4).is_mine
  })
}

// ## A later priority week

const depends = "Depends on an earlier draw"

// It's Mar 9. Ann is owed these repeat loans and is entered for weeks 2 and 3, and Bo only for 3.
fn ann_and_bo_on_march_9(owed: Int) -> List<TestClient> {
  go_to(calendar.starts(week(-1)))
  (cass, ann, bo) = (open_desk(), joined("ann"), joined("bo"))
  for number in 2 - owed..=1 { borrow(ann, cass, number) }
  go_to(calendar.starts(week(1)) + 33h)
  record_sheet(cass, "B-2", drifted)
  enter(ann, 3)
  enter(bo, 3)
  [ann, bo]
}

fn first_later_week(member: TestClient) -> Text {
  member.open_tab("/").texts(css(".week-row .about > *"))[..3].join(" | ")
}

test "a week whose priority may be used up before it shows no chances until that's settled" {
  play(() => {
    members = ann_and_bo_on_march_9(1)
    for member in members {
      expect first_later_week(member) == "Mar 22 – 28 | {depends} | You're in: 1 other entrant"
      tab = member.open_tab("/weeks/2027-03-22")
      expect chances(tab) == ["ann {depends}", "bo {depends}"]
      expect not tab.is_visible("None in this draw")
    }

    close_week(2)
    for member in members {
      expect headline(member.open_tab("/")) == "50% You hold 1 of the 2 lots."
      expect chances(member.open_tab("/weeks/2027-03-22")) == ["ann 50%", "bo 50%"]
    }
  })
}

test "a priority that will outlast the earlier draws still shows 100% and 0%" {
  play(() => {
    members = ann_and_bo_on_march_9(2)
    expect members.map(member => first_later_week(member)) == [
      "Mar 22 – 28 | 100% | You're in: 1 of 1 priority lots",
      "Mar 22 – 28 | 0% | You're in: a priority draw for others",
    ]
    expect chances(members[1].open_tab("/weeks/2027-03-22")) == ["ann 100%", "bo 0%"]

    close_week(2)
    expect members.map(member => member.open_tab("/").texts(css(".dial strong"))[0])
      == ["100%", "0%"]
    expect chances(members[1].open_tab("/weeks/2027-03-22")) == ["ann 100%", "bo 0%"]
  })
}

type Who = ann | bo | cy

// `borrowers` had the loans that a failure put in doubt, and `entries` says who is entered for each
// of weeks 1 to 4. With `is_closed`, week 1 has closed but hasn't been drawn.
data Outlook { borrowers: [Who?; 3], entries: [[Bool; 3]; 4], is_closed: Bool, luck: [u8; 4] }

fn Outlook.entrants(self, index: Int) -> List<Who> {
  Who.all.filter(who => @entries[index][Int(who)])
}

fn Outlook.is_unsettled(self, index: Int, entrants: [Who]) -> Bool {
  with_priority = entrants.filter(who => @borrowers.has(some(who)))
  entrants.size >= 2 and not with_priority.is_empty() and with_priority.all(who => {
    @entries[..index].count(entered => entered[Int(who)]) >= @borrowers.count(it => it == who)
  })
}

fn Outlook.rows(self) -> State {
  var db = State()
  for index, borrower in @borrowers {
    (who, won) = (borrower else continue, week(index - 3))
    db.entries.put((won, who.name), Entry {})
    schedule.draw(edit db, won, 0, calendar.closes(won), _ => 0)
  }

  for won in db.loans.keys_in(:all) {
    _ = db.loans.update(won, loan => { loan.status = :in_doubt })
  }

  for index in 0..4 {
    for who in @entrants(index) { db.entries.put((week(index + 1), who.name), Entry {}) }
  }

  db
}

fn Outlook.now(self) -> Moment {
  calendar.closes(week(1)) - (if @is_closed { 0h } else { 1h })
}

fn Outlook.percents(self, db: State, index: Int) -> List<Int?> {
  weeks.one(fake_user("ann"), db, @now(), week(index + 1)).entrants.map(it => it.percent)
}

test "chances are held back in just the weeks that are unsettled" (outlook: Outlook, viewer: Who) {
  db = outlook.rows()
  shown = mine(fake_user(viewer.name), db, outlook.now())
  for index in 0..4 {
    entrants = outlook.entrants(index)
    is_unsettled = outlook.is_unsettled(index, entrants)
    expect outlook.percents(db, index).all(percent => (percent is none) == is_unsettled)

    if index == 0 and outlook.is_closed { continue }
    hers = ([shown.next] + shown.later).first_where(it => it.week == week(index + 1))
    with_her = entrants.filter(who => who != viewer) + [viewer]
    expect hers is some(it) and (it.percent is none) == outlook.is_unsettled(index, with_her)
  }
}

test "a 0% or a 100% comes true, however the draws before it go" (outlook: Outlook) {
  before = outlook.rows()
  var db = copy before
  for index in 0..4 {
    if outlook.entrants(index).is_empty() { continue }
    drawn = week(index + 1)
    lot = Int(outlook.luck[index]) % lottery.drum(standings.stakes(db, drawn)).sum()
    schedule.draw(edit db, drawn, lot, calendar.closes(drawn), _ => 0)
    for at, percent in outlook.percents(before, index) {
      if percent is some(0 | 100) { expect outlook.percents(db, index)[at] == percent }
    }
  }
}
