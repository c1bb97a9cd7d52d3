// A real book with no server around it, which is quick enough to take generated steps in.
import server/backend { User }
import server/members { Members }
import server/saved_state { Tx }
import ../calendar { Calendar }
import ../roles { Role }
import ../state { Book, Name, State, database }
import ./dates { date }

// February has just one day in it, and doesn't end when it does in UTC.
pub const wren = Book {
  cafe: "The Wren",
  currency: :pound,
  zone: "Asia/Tokyo",
  first_day: date("2027-02-28"),
}

// `ids` has the accounts of "ann", "beth", "bo" and "cy". Beth is the bookkeeper.
pub data Bench { db: State, accounts: Members, ids: Map<Text, Text> }

pub fn Bench.new() -> Bench {
  names: List<Name> = ["Ann", "Beth", "Bo", "Cy"]
  var db = State { book: wren, open_from: Calendar(wren).start_of(wren.first_day) }
  var tx = saved_state.fake_tx("", db.open_from), added = List<Text>(), ids = Map<Text, Text>()
  for name in names {
    email = "{name.lower_ascii()}@example.com"
    added.push(members.add_account(edit tx, email, members.no_password(), database).id)
  }

  // A count's names are in the order of their ids, so this makes that alphabetical.
  for i, id in added.sorted() {
    db.names.put(id, names[i])
    ids[names[i].lower_ascii()] = id
  }

  Bench { db, accounts: tx.members, ids }
}

pub fn Bench.id_of(self, who: Str) -> Text { @ids.get(who) else panic("they don't work here") }

pub fn Bench.user(self, who: Str) -> User { backend.fake_user(@id_of(who)) }

// Runs a mutation as the store would, but forgets what it does to the accounts. Returns false if
// it's refused. If it's accepted, then the store's rules have to accept it too.
pub fn Bench.change<E>(
  edit self,
  who: Str,
  now: Moment,
  mutate: fn(edit State, edit Tx) fails E,
) -> Bool {
  role: Role = if who == "beth" { :bookkeeper } else { :staff }
  var after = copy @db, tx = saved_state.fake_tx(@id_of(who), now, role.rank())
  tx.members = copy @accounts
  mutate(edit after, edit tx) catch _ { return false }
  saved_state.run_rules(@db, after, edit tx)
  expect tx.broken_rule is none
  @db = after
  true
}

// Uses a generated number to pick one of the items that pass a test, and returns its position.
pub fn pick_one<T>(items: [T], pick: u8, passes: fn(T) -> Bool) -> Int? {
  var choices = List<Int>()
  for i, item in items {
    if passes(item) { choices.push(i) }
  }

  if choices.is_empty() { none } else { choices[Int(pick) % choices.size] }
}
