// The first screen.
import ../../src/book
import ./layout { Shell }
import ./opening { Opening }

view HomeScreen() at "/" in Shell {
  live desk = await Server.book.desk()

  if @desk.cover is some(cover) {
    <h1>"The ledger of {cover.cafe}"</h1>
  } else if @desk.role is :bookkeeper {
    <Opening/>
  } else {
    <p class="empty">"The bookkeeper hasn't opened the book yet."</p>
  }
}
