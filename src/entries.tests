// Adding a line. The rest of entries.stet is tested in corrections.tests, leavers.tests,
// minute_scenes.tests and ticks.tests.
import server/saved_state
import server/scenarios { anonymous }
import ./main { play }
import ./stretches
import ./support/accounts { invited }
import ./support/actions { dated, enter, open_book }
import ./support/dates { date }

with scenarios

test "only someone who is signed in can write, and only once the book is open" {
  play(() => {
    ann = invited("Ann").0
    expect enter(ann, "02-23 09:00", :takings, 5) fails e and e.message.contains("hasn't opened")
    _ = open_book()
    _ = enter(ann, "02-23 09:00", :takings, 5)
    expect enter(anonymous(), "02-23 09:00", :takings, 5) fails e and e.kind is :signed_out
  })
}

test "a line is dated from the book's first day until now, on the café's clock" {
  play(() => {
    beth = open_book(zone: "Asia/Tokyo")  // It's just after 18:00 there.
    for when in ["02-01 00:00", "03-01 18:00"] { _ = enter(beth, when, :takings, 5) }
    expect enter(beth, "01-31 23:59", :takings, 5) fails e
      and e.message == "That's before the book's first day."
    expect enter(beth, each("03-01 18:30", "12-31 12:00"), :count, 5) fails e
      and e.message.starts_with("That time hasn't come yet.")
  })
}

test "an empty drawer can be counted, but no other line is for nothing" {
  play(() => {
    beth = open_book()
    _ = enter(beth, "02-23 09:00", :count, 0)
    expect enter(beth, "02-23 10:00", :payout(:milk), 0) fails e
      and e.message == "Enter an amount above zero."
  })
}

test "the drawer isn't counted twice at one moment" {
  play(() => {
    beth = open_book()
    _ = enter(beth, "02-23 09:00", :count, 100)
    expect enter(beth, "02-23 09:00", :count, 90) fails e and e.message.contains("already counted")
    _ = enter(beth, "02-23 09:01", :count, 90)
  })
}

test "what's written in the same millisecond as a count, but after it, is a late change" {
  book = state.Book { cafe: "Wren", currency: :pound, zone: "UTC", first_day: date("2027-02-01") }
  var db = State { book }, tx = saved_state.fake_tx("ann", date("2027-03-01").start_of_day())
  _ = add(edit db, edit tx, dated("02-23 08:00", :count, 100))
  mistake = add(edit db, edit tx, dated("02-23 09:00", :takings, 20))
  _ = add(edit db, edit tx, dated("02-23 13:00", :count, 95))
  _ = add(edit db, edit tx, dated("02-23 10:00", :payout(:milk), 3))
  strike_out(edit db, edit tx, mistake, "")
  stretch = copy stretches.read(db, db.open_from).stretches()[0]
  expect (stretch.first_difference, stretch.difference) == (-2_500, -200)
}
