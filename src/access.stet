// Who may see and do what. Everyone who is signed in may read every line, and add their own.
import calls
import ./state { Book, State }

pub fn book(db: State) -> Book {
  db.book else fail calls.invalid("The bookkeeper hasn't opened the book yet.")
}
