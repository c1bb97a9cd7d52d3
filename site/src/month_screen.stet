// One month: how its money adds up, and the stretches that don't balance.
import browser
import icons { Icon }
import time { YearMonth }
import ../../share/money { Cents, Currency }
import ../../src/book
import ../../src/figures { Split }
import ../../src/months { Statement }
import ../../src/questions { Exchange }
import ../../src/settling { Record }
import ../../src/spreadsheet
import ./closing_note { ClosingNote }
import ./duty_card { DutyCard }
import ./gaps_card { GapsCard }
import ./layout { Shell }
import ./months_screen { StatusBadge }
import ./questions_card { QuestionsCard }
import ./settled_card { EndedCard, SettledCard }
import ./summary_cards { SpendingCard }
import ./wording
import ../../src/duty { DutyReport }

view MonthScreen(month: YearMonth) at "/months/{month}" in Shell {
  live statement = await Server.months.statement(month)
  live questions = await Server.questions.of_month(month)
  live desk = await Server.book.desk()
  live is_bookkeeper = @desk.role is :bookkeeper

  <title>{wording.month(month)}</title>
  <header>
    <div class="row">
      <h1>{wording.month(month)}</h1>
      <StatusBadge status={@statement.status}/>
    </div>
    <a class="button" href="/?to={month.last_day()}">"Read the ledger"</a>
    <button on.click={await download(month)}><Icon name={icons.download}/>"Download CSV"</button>
  </header>
  <ClosingNote
    statement={@statement}
    unanswered={@questions.count(it => it.reply is none)}
    is_bookkeeper={@is_bookkeeper}
  />
  if @is_bookkeeper {
    <BookkeepersCards month={month} statement={@statement} questions={@questions}/>
  } else {
    <Cards statement={@statement} report={none} may_act={false}/>
    <History statement={@statement} questions={@questions} records={[]}/>
  }
}

fn download(month: YearMonth) {
  text = await Server.spreadsheet.of_month(month)
  Files.download(File([text], "cash-book-{month}.csv"))
}

view BookkeepersCards(month: YearMonth, statement: Statement, questions: List<Exchange>) {
  live report = Server.duty.report(month)
  live records = Server.settling.of_month(month)

  <Cards statement={statement} report={@report} may_act={statement.status is not :closed}/>
  <History statement={statement} questions={questions} records={@records else []}/>
  if @report is some(report) {
    <DutyCard totals={report.totals} currency={statement.currency}/>
  }
}

view Cards(statement: Statement, report: DutyReport?, may_act: Bool) {
  <div class="cards">
    <StatementCard statement={statement}/>
    <GapsCard
      gaps={statement.figures.gaps}
      report={report}
      may_act={may_act}
      currency={statement.currency}
    />
    <SpendingCard figures={statement.figures} currency={statement.currency} period=""/>
  </div>
}

// What has been asked and settled. Only a bookkeeper has the `records`.
view History(statement: Statement, questions: List<Exchange>, records: List<Record>) {
  live settled = statement.figures.gaps.filter(it => it.settled is not none)
  live ended = records.filter(it => it.fate is not :stands)
  live is_closed = statement.status is :closed
  live currency = statement.currency

  <div class="history">
    if not questions.is_empty() {
      <QuestionsCard questions={questions} is_closed={@is_closed} currency={@currency}/>
    }
    if not @settled.is_empty() {
      <SettledCard gaps={@settled} records={records} is_closed={@is_closed} currency={@currency}/>
    }
    if not @ended.is_empty() { <EndedCard records={@ended} currency={@currency}/> }
  </div>
}

view StatementCard(statement: Statement) {
  live figures = statement.figures
  live currency = statement.currency

  <div class="card">
    <h2>"How it adds up"</h2>
    <dl class="statement">
      <Held label="Brought forward" cents={statement.brought_forward} currency={@currency}/>
      if statement.opening_float is some(cents) {
        <Sum label="Opening float" cents={cents} currency={@currency}/>
      }
      <Sum label="Takings" cents={@figures.takings} currency={@currency}/>
      <Sum label="Float added" cents={@figures.float_added} currency={@currency}/>
      <Sum label="Paid out" cents={-@figures.paid_out} currency={@currency}/>
      <Sum label="Banked" cents={-@figures.banked} currency={@currency}/>
      <Sum
        label="Counted short"
        cents={-@figures.short}
        split={@figures.short_split}
        currency={@currency}
      />
      <Sum
        label="Counted over"
        cents={@figures.over}
        split={@figures.over_split}
        currency={@currency}
      />
      <Held label="Left in the drawer" cents={statement.carried_forward} currency={@currency}/>
    </dl>
  </div>
}

view Held(label: Str, cents: Cents?, currency: Currency) {
  if cents is some(known) {
    <Sum label={label} cents={known} currency={currency}/>
  } else {
    <div><dt>{label}</dt><dd>"Not counted yet"</dd></div>
  }
}

view Sum(label: Str, cents: Cents, currency: Currency, split: Split? = none) {
  <div>
    <dt>{label}</dt>
    <dd>{currency.format(cents)}</dd>
    if cents != 0 and split is some(parts) {
      <dd class="parts">
        <p>"Miscounts " <span>{currency.format(parts.miscounted)}</span></p>
        <p>"Written off " <span>{currency.format(parts.written_off)}</span></p>
        <p>"Unexplained " <span>{currency.format(parts.unexplained)}</span></p>
      </dd>
    }
  </div>
}
