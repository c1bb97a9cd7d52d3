// Opening the book, and what every screen needs to know about it.
import calls
import time { Date }
import tzdata
import server/backend { Now, User }
import ../share/money { Currency }
import ./account
import ./roles { Bookkeeper, Role }
import ./state { Book, Name, State }

pub data Cover { cafe: Name, currency: Currency, zone: Text, first_day: Date }

// `cover` is none until the book has been opened.
pub data Desk { id: Text, name: Text, role: Role, cover: Cover?, is_sample: Bool }

export query desk(user: User, db: State) -> Desk {
  Desk {
    id: user.id,
    name: account.name_of(db, user.id),
    role: roles.with_rank(user.role),
    cover: db.book.map(book => Cover {
      cafe: book.cafe,
      currency: book.currency,
      zone: book.zone,
      first_day: book.first_day,
    }),
    is_sample: db.book?.is_sample == true,
  }
}

export query time_zones(_: Bookkeeper) -> List<Text> { tzdata.names() }

export mutation open(bookkeeper: Bookkeeper, now: Now, edit db: State, name: Name, cover: Cover) {
  Cover { cafe, currency, zone, first_day } = cover
  if db.book is not none { fail calls.invalid("The book has already been opened.") }
  clocks = tzdata.load(zone) else fail calls.invalid("Choose a time zone.", field: "zone")

  // Months are closed one by one, so a slip in the year would leave her hundreds to close.
  start = clocks.start_of_day(first_day)
  if start > now or now - start > 24h * 367 {
    fail calls.invalid("Choose today, or a day in the past year.", field: "first_day")
  }

  db.book = Book { cafe, currency, zone, first_day }
  db.open_from = start
  db.names.put(bookkeeper.id, name)
}
