import test_tabs { css }
import server/scenarios
import ./main { play }
import ./support/accounts { invited, signed_in }
import ./support/actions { cover, open_book }

with scenarios

test "the bookkeeper opens the book, and staff who were waiting see it" with test_tabs {
  play(() => {
    waiting = invited("Ann").0.open_tab("/")
    expect waiting.is_visible("The bookkeeper hasn't opened the book yet.")
    tab = signed_in("beth").open_tab("/")
    tab.type("Café's name", "The Wren")
    tab.type("Your name", "Beth")
    tab.type("Café's time zone", "Europe/London")
    expect tab.value("First day") == "2027-03-01"
    tab.click("Open the book")
    expect scenarios.becomes_true(3s, () => waiting.texts(css(".brand")) == ["The Wren"])
    expect signed_in("beth").send(Server.book.desk()).cover == cover("Europe/London", "2027-03-01")
  })
}

test "the book is opened once, by the bookkeeper, on a real day in a real zone" {
  play(() => {
    (ann, beth) = (invited("Ann").0, signed_in("beth"))
    expect ann.send(Server.book.open("Ann", cover("UTC", "2027-03-01"))) fails e
      and e.kind is :forbidden
    expect beth.send(Server.book.open("Beth", cover("Mars/Base", "2027-03-01"))) fails e
      and e.message == "Choose a time zone."
    for day in ["2027-03-02", "2007-03-01"] {
      expect open_book(first_day: day) fails e and e.message.contains("in the past year")
    }

    _ = open_book()
    expect open_book() fails e and e.message == "The book has already been opened."
  })
}
