import calls { CallError }
import server/scenarios { TestClient, anonymous }
import ./book { open_book }
import ./main { play }
import ./people { invited }

with scenarios

// Reads a day and a time in 2027, such as "02-23 15:10".
pub fn local(when: Str) -> LocalTime {
  LocalTime.read("2027-{when.replace(" ", "T")}:00") else panic("that isn't a time")
}

pub fn dated(when: Str, kind: Kind, amount: Amount, note: Note = "") -> Entry {
  Entry { kind, amount, note, when: local(when) }
}

// Has someone add a line, and returns its id.
pub fn enter(who: TestClient, when: Str, kind: Kind, amount: Amount, note: Note = "") -> Text {
  who.send(Server.entries.add(dated(when, kind, amount, note)))
}

test "only someone who is signed in can write, and only once the book is open" {
  play(() => {
    ann = invited("Ann").0
    expect enter(ann, "02-23 09:00", :takings, 5) fails e and e.message.contains("hasn't opened")
    _ = open_book()
    _ = enter(ann, "02-23 09:00", :takings, 5)
    expect enter(anonymous(), "02-23 09:00", :takings, 5) fails e and e.kind is :signed_out
  })
}

test "a line is dated from the book's first day until now, on the café's clock" {
  play(() => {
    beth = open_book(zone: "Asia/Tokyo")  // It's just after 18:00 there.
    for when in ["02-01 00:00", "03-01 18:00"] { _ = enter(beth, when, :takings, 5) }
    expect enter(beth, "01-31 23:59", :takings, 5) fails e
      and e.message == "That's before the book's first day."
    expect enter(beth, each("03-01 18:30", "12-31 12:00"), :count, 5) fails e
      and e.message.starts_with("That time hasn't come yet.")
  })
}

test "an empty drawer can be counted, but no other line is for nothing" {
  play(() => {
    beth = open_book()
    _ = enter(beth, "02-23 09:00", :count, 0)
    expect enter(beth, "02-23 10:00", :payout(:milk), 0) fails e
      and e.message == "Enter an amount above zero."
  })
}

test "the drawer isn't counted twice at one moment" {
  play(() => {
    beth = open_book()
    _ = enter(beth, "02-23 09:00", :count, 100)
    expect enter(beth, "02-23 09:00", :count, 90) fails e and e.message.contains("already counted")
    _ = enter(beth, "02-23 09:01", :count, 90)
  })
}
