// The first screen, which is the ledger once the book has been opened.
import icons { Icon }
import locale
import time { Date }
import ../../share/money { Currency }
import ../../src/book { Cover, Desk }
import ../../src/ledger { Week }
import ../../src/people { Colleague }
import ../../src/questions
import ../../src/summary { Summary }
import ./entry_dialog { EntryDialog }
import ./layout { Shell }
import ./ledger_day { DayPage }
import ./opening { Opening }
import ./summary_cards { DrawerCard, SpendingCard, UnexplainedCard }
import ./waiting_questions { WaitingQuestions }

// `to` is the last day that's shown.
view HomeScreen(to: Date? = none) at "/" in Shell {
  live desk = await Server.book.desk()
  live week = await Server.ledger.week(to)
  live summary = await Server.summary.current()
  live questions = await Server.questions.waiting()

  // The form saves only the ticks that it shows, so it has to have its boxes from the start.
  live colleagues = await Server.people.colleagues()

  if @desk.cover is some(cover) and @week is some(week) and @summary is some(summary) {
    <WaitingQuestions questions={@questions} currency={cover.currency}/>
    <Ledger
      desk={@desk}
      to={to}
      cover={cover}
      week={week}
      summary={summary}
      colleagues={@colleagues}
    />
  } else if @desk.role is :bookkeeper {
    <Opening/>
  } else {
    <p class="empty">"The bookkeeper hasn't opened the book yet."</p>
  }
}

view Ledger(
  desk: Desk,
  to: Date?,
  cover: Cover,
  week: Week,
  summary: Summary,
  colleagues: List<Colleague>,
) {
  live currency = cover.currency

  <title>"Ledger"</title>
  <header class="top">
    <h1>"Ledger"</h1>
    <div class="row actions">
      <button on.click={entry_dialog.begin(:takings)}>
        <Icon name={icons.plus}/>"Add takings"
      </button>
      <button on.click={entry_dialog.begin(:payout)}>
        <Icon name={icons.receipt_text}/>"Pay out"
      </button>
      <button on.click={entry_dialog.begin(:banked)}>
        <Icon name={icons.landmark}/>"Bank cash"
      </button>
      <button class="primary" on.click={entry_dialog.begin(:count)}>
        <Icon name={icons.coins}/>
        "Count the drawer"
      </button>
    </div>
  </header>
  <EntryDialog my_id={desk.id} colleagues={colleagues} currency={@currency} today={week.today}/>
  <div class="desk">
    <DrawerCard summary={summary} currency={@currency}/>
    <div class="pages">
      <WeekPicker week={week}/>
      if desk.role is :bookkeeper {
        <BookkeepersDays to={to} week={week} currency={@currency}/>
      } else {
        <Days week={week} currency={@currency} leavers_lines={Set()}/>
      }
    </div>
    <aside class="summary" aria-label="Summary">
      <UnexplainedCard summary={summary} currency={@currency}/>
      <SpendingCard
        figures={summary.figures}
        currency={@currency}
        period="since {locale.date(summary.since, :month_and_day)}"
      />
    </aside>
  </div>
}

view BookkeepersDays(to: Date?, week: Week, currency: Currency) {
  live leavers_lines = Server.ledger.leavers_lines(to)

  <Days week={week} currency={currency} leavers_lines={copy (@leavers_lines else Set())}/>
}

view Days(week: Week, currency: Currency, leavers_lines: Set<Text>) {
  for day in week.days {
    <DayPage day={day} today={week.today} currency={currency} leavers_lines={leavers_lines}/>
  }
}

view WeekPicker(week: Week) {
  live last = week.days.first()?.date else week.today
  live first = week.days.last()?.date else week.today

  <nav class="row week" aria-label="Weeks">
    <b>"{locale.date(@first, :month_and_day)} to {locale.date(@last)}"</b>
    if week.earlier is some(day) {
      <a class="button ghost small" href="/?to={day}"><Icon name={icons.chevron_left}/>"Earlier"</a>
    }
    if week.later is some(day) {
      // The latest week has no day in its address, so that it moves on at midnight.
      <a class="button ghost small" href={if day == week.today { "/" } else { "/?to={day}" }}>
        "Later"
        <Icon name={icons.chevron_right}/>
      </a>
      <a class="button ghost small wide-only" href="/">"Today"</a>
    }
  </nav>
}
