// Loads the sample members, and replays their story through the code that real weeks go through.
import calls
import server/backend { After, Password, Staff, Tx, User }
import server/members
import server/private_rows { Private }
import ../share/calendar { Week }
import ./access
import ./checks
import ./gauge
import ./lapses
import ./loans
import ./lottery
import ./sample_story { PastCheck, PastWeek, Technician }
import ./schedule
import ./standings
import ./state { Check, database, Entry, Note, State }

export query is_setting_up(user: User, db: State) -> Bool {
  access.is_custodian(user) and db.is_unused()
}

export query may_load(user: User, db: State) -> Bool {
  is_setting_up(user, db) and access.is_only_account(db, user.id)
}

// Every sample member signs in with `password`, so that the custodian can try the app as each.
export mutation load(_: Staff, password: Password) -> After<Sample, ()> {
  After(Sample { password: backend.hash_password(password, database) })
}

data Sample { password: members.PasswordHash }

Sample is backend.Change {
  fn save(self, _: Staff, edit db: State, edit tx: Tx) {
    if not db.is_unused() {
      fail calls.invalid("The sample can only be loaded before the first entry or bench check.")
    }

    if not access.is_only_account(db, tx.user_id) {
      fail calls.invalid("The sample can only be loaded while yours is the only account.")
    }

    ids = add_members(edit db, edit tx, @password)
    cast = Cast { custodian_id: tx.user_id, ids }
    replay(edit db, cast, calendar.next_to_close(tx.now))
    db.has_sample = true
  }
}

data Cast { custodian_id: Text, ids: List<Text> }

fn Cast.id(self, technician: Technician) -> Text { @ids[Int(technician)] }

fn add_members(edit db: State, edit tx: Tx, password: members.PasswordHash) -> List<Text> {
  var ids = List<Text>()
  for technician in Technician.all {
    member = members.add_account(edit tx, "{technician.name}@sample.example", password, database)
    db.names.put(member.id, technician.full_name)
    ids.push(member.id)
  }

  ids
}

fn replay(edit db: State, cast: Cast, first_open: Week) {
  first = calendar.weeks_after(first_open, -sample_story.past.size)
  record_check(edit db, cast, calendar.weeks_after(first, -1), sample_story.first_check)
  draw(edit db, cast, first, sample_story.past[0])

  // Each week is drawn on the Friday of the one before. The last one's loan is left to the
  // custodian.
  for index in 1..sample_story.past.size {
    week = calendar.weeks_after(first, index - 1)
    is_lent = gauge.hold(db) is none
    if is_lent { lend(edit db, week) }
    draw(edit db, cast, calendar.weeks_after(week, 1), sample_story.past[index])
    if sample_story.past[index - 1].check is some(check) {
      record_check(edit db, cast, week, check)
    }

    if not is_lent { lapses.lapse(edit db, week) }
  }

  for index, entrants in sample_story.coming {
    add_entries(edit db, cast, calendar.weeks_after(first_open, index), entrants)
  }
}

fn add_entries(edit db: State, cast: Cast, week: Week, entrants: [Technician]) {
  for entrant in entrants { db.entries.put((week, cast.id(entrant)), Entry {}) }
}

fn draw(edit db: State, cast: Cast, week: Week, story: PastWeek) {
  add_entries(edit db, cast, week, story.losers + [story.winner])
  (stakes, winner_id) = (standings.stakes(db, week), cast.id(story.winner))
  place = stakes.find_where(stake => stake.member_id == winner_id) else panic("she has entered")
  her_last_lot = lottery.drum(stakes)[..=place].sum() - 1
  schedule.draw(edit db, week, her_last_lot, calendar.closes(week), _ => 0)
  db.set_note((winner_id, week), Private(winner_id, Note { text: story.winner.job }))
}

// From Monday morning to Friday morning.
fn lend(edit db: State, week: Week) {
  loans.start(edit db, week, calendar.starts(week) + 8h)
  loans.finish(edit db, week, calendar.starts(week) + 24h * 4 + 10h)
}

fn record_check(edit db: State, cast: Cast, week: Week, story: PastCheck) {
  checks.record(edit db, Check {
    sheet: "SAMPLE-{db.checks.size() + 1}",
    readings: story.readings,
    remark: story.remark,
    custodian_id: cast.custodian_id,
    at: calendar.starts(week) + 24h * 5 + 10h,
  })
}
