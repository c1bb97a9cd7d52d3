// What the server saves, and the rules that every change has to follow.
part rules/settlements
part validity

import time { Date }
import server/members
import server/private_rows { Private }
import server/saved_state
import server/store
import ../share/money { Currency }
import ../share/remark { Remark }
import ./account
import ./calendar { Calendar }
import ./lapsing
import ./line { Line }
import ./roles { Role }
import ./settlement { Settlement, Terms }
import ./span { Span }

// A form shows the message that follows each `where`.
pub type Name = Text
  where not it.is_blank() and it.char_count() <= 100, "Enter a name of up to 100 characters."

// What the bookkeeper chose when she opened the book. `zone` is a name such as Europe/London.
pub data Book {
  cafe: Name,
  currency: Currency,
  zone: Text,
  first_day: Date,
  is_sample: Bool = false,
}

// Who worked during the stretch that a count ends. Its owner is whoever made the count.
pub data Crew { ids: List<Text> }

pub data Closing { by_id: Text, at: Moment }

// The owner of a question, and of its answer, is the person who was asked.
pub data Question { span: Span, text: Remark, by_id: Text, at: Moment }
pub data Answer { text: Remark, at: Moment }

// When its stretch ended, which decides its month, and then its id.
pub type QuestionKey = (Moment, Text)

pub data QuestionIndexes { ids: store.Index<Text>, people: store.Index<Text> }

pub QuestionIndexes is store.Indexes<QuestionKey, Private<Question>> {
  fn add_keys(edit self, key: QuestionKey, question: Private<Question>) {
    @ids.add_unique(key.1)
    @people.add(question.owner)
  }
}

pub data SettlementIndexes {
  order: store.Index<Moment>,     // every settlement, by when its last stretch ends
  standing: store.Index<Moment>,  // the same, of those that haven't lapsed or been undone
  counts: store.Index<Text>,      // those that stand, by the id of the count that ends each stretch
}

pub SettlementIndexes is store.Indexes<Text, Settlement> {
  fn add_keys(edit self, _id: Text, made: Settlement) {
    @order.add(made.terms.until())
    if not made.stands() { return }
    @standing.add(made.terms.until())
    match made.terms {
      :write_off(span) => @counts.add_unique(span.until_id)
      :miscount(first, second) => {
        @counts.add_unique(first.until_id)
        @counts.add_unique(second.until_id)
      }
    }
  }
}

pub data LineIndexes {
  order: store.Index<(Moment, Int)>,  // every line, in the book's order
  counts: store.Index<Moment>,        // the counts that aren't struck out
  corrections: store.Index<Text>,     // by the id of the line that each one replaces
}

pub LineIndexes is store.Indexes<Text, Line> {
  fn add_keys(edit self, _id: Text, line: Line) {
    @order.add(line.place())
    if line.is_standing_count() { @counts.add(line.at) }
    if line.corrects is some(id) { @corrections.add(id) }
  }
}

pub type State {
  pub names: store.Table<Text, Name> = store.Table(),  // by account id
  pub book: Book? = none,
  pub lines: store.Table<Text, Line, store.InMemory, LineIndexes> = store.Table(),  // by id
  pub crews: store.Table<Text, Private<Crew>> = store.Table(),  // by the count's id
  pub questions: store.Table<QuestionKey, Private<Question>, store.InMemory, QuestionIndexes> =
    store.Table(),
  pub answers: store.Table<QuestionKey, Private<Answer>> = store.Table(),
  // by id
  pub settlements: store.Table<Text, Settlement, store.InMemory, SettlementIndexes> = store.Table(),
  pub settlement_notes: store.Table<Text, Private<Remark>> = store.Table(),  // by the same id

  // Whatever is dated before this is closed. It begins as the start of the book's first day, and
  // closing a month moves it to the end of that month.
  pub open_from: Moment = Moment.epoch(),
  pub closings: store.Table<Date, Closing> = store.Table(),  // by the month's first day

  // When a line was last written or struck out.
  pub last_written: Moment = Moment.epoch(),
}

pub State is store.Tables

pub const database = saved_state.Database<State>.new()

// People sign in with an email address that they've shown is theirs. Their session is in a cookie.
pub const store_options: saved_state.Options = saved_state.Options {
  members: members.Options {
    token_transport: :cookie,
    names: :confirmed_emails,
    top_role: Role.bookkeeper.rank(),  // so that a bookkeeper who leaves can be removed by another
  },
}

pub State is saved_state.Stored {
  keeps_members = true
  keeps_jobs = true
  staff_role = Role.bookkeeper.rank()

  // This runs after every change, and nothing is saved if a rule is broken. Each `proved require`
  // also has `stet prove` show that no mutation tries to break that rule.
  fn rules(before: State, after: State, edit tx: saved_state.Tx) {
    // A new table won't compile until it's listed here.
    State {
      names,
      book,
      lines,
      crews,
      questions,
      answers,
      settlements,
      settlement_notes,
      open_from: _,
      closings,
      last_written: _,
    } = after

    only_own_name = names.all_changes(before.names, (id, _, _) => id == tx.user_id)
    tx.guard_rule("only the bookkeeper names other people", only_own_name or is_bookkeeper(tx))

    // The rules below protect a café's own records, so they let the sample be thrown away whole.
    if is_bookkeeper(tx) and before.book?.is_sample == true and book is none {
      is_blank = lines.size() == 0
        and crews.size() == 0
        and closings.size() == 0
        and questions.size() == 0
        and answers.size() == 0
        and settlements.size() == 0
        and settlement_notes.size() == 0
      return tx.guard_rule("nothing is left of a sample that's thrown away", is_blank)
    }

    opened_once = book == before.book or (before.book is none and is_bookkeeper(tx))
    kept_opened_once = tx.keeps_rule("only the bookkeeper opens the book, once", opened_once)
    proved require kept_opened_once

    // Lines, crews and closings have only ids, so a new name would rewrite them all.
    names_stay = before.book is none or names.all_old_rows(before.names, _ => false)
    kept_names_stay = tx.keeps_rule("a name never changes once the book is open", names_stay)
    proved require kept_names_stay

    // The screens show only a name, so a second Ann could write lines that read as the first's.
    names_differ = loads_sample(before, after)
      or names.all_changes(before.names, (id, _, new_name) => {
        name = new_name else return true
        account.people_called(after, name, tx).all(other => other == id)
      })

    tx.guard_rule(
      "no two people have one name",
      names_differ,
      message: "Someone here already has that name. Add an initial or a surname.",
    )

    line_rules(before, after, edit tx)
    crew_rules(before, after, edit tx)
    date_rules(before, after, edit tx)
    closing_rules(before, after, edit tx)
    question_rules(before, after, edit tx)
    settlement_rules(before, after, edit tx)
  }

  // These are also tested of every saved line, when the server starts on another build's data.
  fn invariants(before: State, after: State, edit checks: saved_state.Checks) {
    State { lines, .. } = after

    own_ids = lines.all_changes(before.lines, (id, old_line, new_line) => {
      line = new_line else return true
      line.id == id or line.id == old_line?.id
    })

    kept_own_ids = checks.keeps_rule("a line is saved under its own id", own_ids)
    proved require kept_own_ids

    one_count = lines.all_changes(before.lines, (id, _, new_line) => {
      line = new_line else return true
      not line.is_standing_count() or after.is_only_count(id, line.at)
    })

    kept_one_count = checks.keeps_rule("no two counts stand at one moment", one_count)
    proved require kept_one_count

    // This repeats those rules for a start, where `before` is empty, in a form that a proof can
    // follow.
    all_valid = before.lines.size() > 0 or after.has_valid_lines()
    checks.guard_rule(
      "the saved lines have their own ids, and no two counts share a moment",
      all_valid,
    )
    proved require if before.is_valid() and checks.have_passed() { after.is_valid() }
  }
}

fn is_bookkeeper(tx: saved_state.Tx) -> Bool { tx.role >= Role.bookkeeper.rank() }

// The sample comes with its made-up staff, and lines by them.
fn loads_sample(before: State, after: State) -> Bool {
  before.book is none and after.book?.is_sample == true
}

fn line_rules(before: State, after: State, edit tx: saved_state.Tx) {
  State { lines, .. } = after

  is_sample = loads_sample(before, after)
  in_own_name = lines.all_new_values(before.lines, line => line.author_id, id => id == tx.user_id)
  kept_in_own_name = tx.keeps_rule("nobody writes in someone else's name", in_own_name or is_sample)
  proved require kept_in_own_name

  only_own_lines = lines.all_changes(before.lines, (_, old_line, new_line) => {
    original = old_line else return true
    original.author_id == tx.user_id or new_line?.struck?.is_replaced == false
  })

  kept_only_own_lines = tx.keeps_rule("nobody corrects someone else's line", only_own_lines)
  proved require kept_only_own_lines

  only_leavers = lines.all_old_rows(before.lines, line => {
    line.author_id == tx.user_id
      or (is_bookkeeper(tx) and tx.members.get(line.author_id)?.disabled == true)
  })

  kept_only_leavers =
    tx.keeps_rule("only a bookkeeper strikes out another's line, once they've left", only_leavers)
  proved require kept_only_leavers

  signed = lines.all_changes(before.lines, (_, _, new_line) => {
    line = new_line else return true
    strike = line.struck else return true
    if line.author_id == tx.user_id or is_sample { return strike.bookkeeper_id is none }
    strike.bookkeeper_id == tx.user_id and not strike.reason.is_blank()
  })

  kept_signed = tx.keeps_rule("striking out another's line records who did it, and why", signed)
  proved require kept_signed

  only_struck = lines.all_changes(before.lines, (_, old_line, new_line) => {
    original = old_line else return true
    original.stands() and new_line is some(line) and Line { ..line, struck: none } == original
  })

  kept_only_struck = tx.keeps_rule("a line is never erased or rewritten", only_struck)
  proved require kept_only_struck

  replaces_its_original = lines.all_new_values(
    before.lines,
    line => line.corrects,
    corrects => {
      id = corrects else return true
      before.lines.get(id)?.stands() == true and lines.get(id)?.struck?.is_replaced == true
    },
  )

  kept_replaces_its_original =
    tx.keeps_rule("a correction strikes out its original", replaces_its_original or is_sample)
  proved require kept_replaces_its_original
}

fn crew_rules(before: State, after: State, edit tx: saved_state.Tx) {
  State { lines, crews, .. } = after

  // This also keeps a closed month's crews as they are, since no line can be added there.
  with_its_count = crews.all_changes(before.crews, (id, old_crew, _) => {
    old_crew is none and lines.has(id) and not before.lines.has(id)
  })

  kept_with_its_count = tx.keeps_rule("who was on duty is fixed with its count", with_its_count)
  proved require kept_with_its_count

  // Its owner can read it, so it mustn't be saved under anyone else.
  with_its_counter = crews.all_changes(before.crews, (id, _, new_crew) => {
    crew = new_crew else return true
    lines.get(id) is some(line) and line.kind is :count and line.author_id == crew.owner
  })

  kept_with_its_counter =
    tx.keeps_rule("who was on duty is saved under whoever counted", with_its_counter)
  proved require kept_with_its_counter
}

fn date_rules(before: State, after: State, edit tx: saved_state.Tx) {
  State { book, lines, open_from, .. } = after

  not_in_future = lines.all_new_values(before.lines, line => line.at, at => at <= tx.now)
  kept_not_in_future = tx.keeps_rule("nothing is dated in the future", not_in_future)
  proved require kept_not_in_future

  only_open_months = lines.all_old_rows(before.lines, line => line.at >= before.open_from)
    and lines.all_new_values(before.lines, line => line.at, at => at >= before.open_from)
  kept_only_open_months = tx.keeps_rule("a closed month never changes", only_open_months)
  proved require kept_only_open_months

  // This matters to a change that opens the book, or that closes a month.
  in_the_book =
    lines.all_new_values(before.lines, line => line.at, at => book is not none and at >= open_from)
  kept_in_the_book = tx.keeps_rule("a new line is dated in the open book", in_the_book)
  proved require kept_in_the_book
}

fn closing_rules(before: State, after: State, edit tx: saved_state.Tx) {
  State { open_from, closings, .. } = after

  same_closings = closings.all_changes(before.closings, (_, _, _) => false)
  closes_nothing = open_from == before.open_from and same_closings
  may_close = closes_nothing or (is_bookkeeper(tx) and open_from <= tx.now)
  kept_may_close = tx.keeps_rule("only the bookkeeper closes a month, once it ends", may_close)
  proved require kept_may_close

  stays_closed = (before.book is none or open_from >= before.open_from)
    and closings.all_old_rows(before.closings, _ => false)
  kept_stays_closed = tx.keeps_rule("a closed month is never reopened", stays_closed)
  proved require kept_stays_closed

  by_whole_months = match (before.book, after.book) {
    (none, some(book)) => same_closings and open_from == Calendar(book).start_of(book.first_day)
    (some(book), _) => closes_nothing or closes_oldest_month(before, after, Calendar(book), tx)
    (none, none) => closes_nothing
  }

  kept_by_whole_months =
    tx.keeps_rule("months are closed whole, in order, and on record", by_whole_months)
  proved require kept_by_whole_months
}

fn closes_oldest_month(
  before: State,
  after: State,
  calendar: Calendar,
  tx: saved_state.Tx,
) -> Bool {
  month = calendar.month_of(before.open_from)
  after.open_from == calendar.end_of(month)
    and after.closings.get(month.first_day()) == Closing { by_id: tx.user_id, at: tx.now }
    and after.closings.all_changes(before.closings, (day, _, _) => day == month.first_day())
}

fn question_rules(before: State, after: State, edit tx: saved_state.Tx) {
  State { questions, answers, .. } = after

  never_edited = questions.all_old_rows(before.questions, _ => false)
    and answers.all_old_rows(before.answers, _ => false)
  kept_never_edited =
    tx.keeps_rule("a question or an answer is never edited or erased", never_edited)
  proved require kept_never_edited

  may_ask = questions.all_changes(before.questions, (_, _, new_question) => {
    question = new_question else return true
    is_bookkeeper(tx) and tx.members.get(question.owner)?.disabled == false
  })

  kept_may_ask = tx.keeps_rule("only a bookkeeper asks, and only someone who works here", may_ask)
  proved require kept_may_ask

  own_answers = answers.all_changes(before.answers, (key, _, answer) => {
    answer?.owner == tx.user_id and before.questions.get(key)?.owner == tx.user_id
  })

  kept_own_answers = tx.keeps_rule("nobody answers for someone else", own_answers)
  proved require kept_own_answers

  in_open_months = questions.all_changes(before.questions, (key, _, _) => key.0 >= after.open_from)
    and answers.all_changes(before.answers, (key, _, _) => key.0 >= after.open_from)
  kept_in_open_months = tx.keeps_rule("a closed month's questions never change", in_open_months)
  proved require kept_in_open_months
}
