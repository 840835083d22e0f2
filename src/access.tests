import server/access_test { Customer }
import server/scenarios { anonymous }
import server/two_worlds
import ../share/bench { drifted, good }
import ./helpers/accounts { id_of, invited, joined, signed_in }
import ./helpers/clock { close_week, week }
import ./helpers/steps {
  borrow, correct_check, enter, give_up, record_sheet, say_no, say_yes, withdraw, write_note,
}
import ./main { play, play_rigged }
import ./notices
import ./people

// This fails if a user can see or change what's another's, or use what's only for staff. It finds
// each export by itself. What every member is meant to see is listed here.
test "each route keeps users apart" with scenarios {
  set_time_limit(5m)
  access_test.run(play, set_up_users, [
    :shared("/_calls/account/join"),
    :shared("/_calls/reset/*"),
    :shared("/_calls/gauge_report/*"),
    :shared("/_calls/lots/everyone"),
    :shared("/_calls/recall_sheet/one"),
    :shared("/_calls/weeks/*"),

    // These need a set-up of their own, which the next test has.
    :untested("POST /_calls/giving_up/confirm"),
    :untested("POST /_calls/offers/accept"),
    :untested("POST /_calls/offers/decline"),
  ])
}

test "nobody gives up, takes or declines a week for another" with scenarios {
  set_time_limit(5m)
  access_test.run(play_rigged, pass_a_week_on, [
    :untested("/_calls/account/*"),
    :untested("/_calls/chances/*"),
    :untested("/_calls/corrections/*"),
    :untested("/_calls/desk/*"),
    :untested("/_calls/entries/*"),
    :untested("/_calls/gauge_report/*"),
    :untested("/_calls/lots/*"),
    :untested("/_calls/notes/*"),
    :untested("/_calls/notices/*"),
    :untested("/_calls/people/*"),
    :untested("/_calls/recall_sheet/*"),
    :untested("/_calls/reset/*"),
    :untested("/_calls/sample/*"),
    :untested("/_calls/weeks/*"),
  ])
}

// The scene is rigged, so the first of them wins, and the others stand by in order.
fn pass_a_week_on(name: Str) -> Customer {
  people = ["won", "first", "second"].map(place => joined("{place}-{name}"))
  number = scenarios.stored_rows("draws").size + 1
  for member in people { enter(member, number) }
  close_week(number)
  give_up(people[0], number)
  say_no(people[1], number)
  say_yes(people[2], number)
  Customer { people }
}

// The first test lets a `:shared` route send anything. This one plays a scene twice, changing only
// a secret, and fails if any route then sends an outsider something different.
test "only staff can tell what a member's email address is" with scenarios {
  set_time_limit(5m)
  two_worlds.run(play, worlds => {
    (admin, (bo, _)) = (signed_in("admin"), invited("bo"))
    enter(bo, 1)
    write_note(bo, 1, "Quarry")
    _ = worlds.secretly_either(
      owner: admin,
      outsiders: [bo, anonymous()],
      () => admin.post_call(Server.people.invite("Ann", "ann@example.com", :member)),
      () => admin.post_call(Server.people.invite("Ann", "amy@example.com", :member)),
    )
  })
}

// List what a lower role may use after `except`, so that a route that's added later is refused too.
const only_for_admins = """
  /_calls/people/* except /_calls/people/list /_calls/people/invite /_calls/people/withdraw
  /_calls/people/set_disabled
  """

// This is called for each of two users, on one server. If the test can't make an export work, it
// prints a line to add here, and a release waits for that.
fn set_up_users(name: Str) -> Customer {
  (user, signed_out, admin) = (joined(name), joined("old-{name}"), signed_in("admin"))
  put_a_loan_in_doubt(user, admin, name)
  admin.send(Server.people.invite("New", "new-{name}@example.com", :member))
  admin.send(Server.people.withdraw(id_of(admin, "new-{name}")))
  expect signed_out.post("/_calls/sign_out", "").status() == 204
  ((clerk, _), (leaver, leaver_id)) =
    (invited("clerk-{name}", :custodian), invited("left-{name}", :custodian))
  Customer {
    people: [user],
    staff: [copy admin, copy clerk],  // notes.tests checks that they can't see notes.
    staff_only: [
      "/_calls/people/*", "/_calls/desk/*", "/_calls/corrections/*", "/_calls/sample/load",
    ],
    refused: [(signed_out, "/_calls/account/my_name"), (clerk, only_for_admins)],
    leavers: [(leaver, admin.new_call(Server.people.set_disabled(leaver_id, true)))],
  }
}

fn put_a_loan_in_doubt(user: scenarios.TestClient, admin: scenarios.TestClient, name: Str) {
  number = scenarios.stored_rows("draws").size + 1
  record_sheet(admin, "Pass {number}", good)
  write_note(user, number, "{name}'s job")
  borrow(user, admin, number)
  record_sheet(admin, "Fail {number}", drifted)
  correct_check(admin, scenarios.stored_rows("checks").size - 1)
  withdraw(user, number + 1)
  user.send(Server.notices.mark_read(week(number)))
}
