// One day's page of the ledger, which reads downward like a paper one.
import icons { Icon }
import locale
import router
import time { Date }
import ../../share/money { Currency }
import ../../src/ledger { Day, LedgerLine }
import ./line_menu { LineMenu }
import ./stretch_views { Stamp }
import ./wording

// `leavers_lines` has the ids of other people's lines that this person may strike out.
pub view DayPage(day: Day, today: Date, currency: Currency, leavers_lines: Set<Text>) {
  <div class="page" id="day-{day.date}">
    <header>
      <h2>
        "{locale.date(day.date, :weekday)} "
        <span>{locale.date(day.date, :month_and_day)}</span>
      </h2>
      if day.date == today { <span class="badge primary">"Today"</span> }
      if day.is_closed {
        <span class="badge"><Icon name={icons.lock}/>"Closed"</span>
      }
    </header>
    if day.lines.is_empty() {
      <p class="blank">"Nothing is written for this day."</p>
    } else {
      <div class="line headings" aria-hidden="true">
        <span class="what">
          if day.brought_forward is some(held) { "Brought forward {currency.format(held)}" }
        </span>
        <span class="in">"In"</span>
        <span class="out">"Out"</span>
        <span class="held">"Drawer"</span>
      </div>
      <ol>
        for line in day.lines {
          <LineRow line={line} currency={currency} is_leavers={leavers_lines.has(line.id)}/>
        }
      </ol>
    }
  </div>
}

view LineRow(line: LedgerLine, currency: Currency, is_leavers: Bool) {
  live is_count = line.kind is :count and line.struck is none

  <li
    class="line"
    class.count={@is_count}
    class.sought={router.fragment() == "line-{line.id}"}
    id="line-{line.id}"
    tabindex="-1"
  >
    <span class="time">{wording.clock(line.at)}</span>
    <div class="what">
      <p>
        <Inked line={line}>
          <b>{wording.title(line.kind)}</b>
          if not line.note.is_empty() { " {line.note}" }
        </Inked>
      </p>
      <History line={line}/>
      if line.on_duty is some(crew) {
        names = if crew.is_empty() { "nobody" } else { locale.list(crew.map(it => copy it.name)) }
        <span class="crew"><Inked line={line}>"On duty: {names}"</Inked></span>
      }
    </div>
    <span class={if line.flow > 0 { "in" } else if line.flow < 0 { "out" } else { "held" }}>
      <Inked line={line}>{currency.format(line.amount.units)}</Inked>
    </span>
    if @is_count {
      <Verdict line={line} currency={currency}/>
    } else if line.held is some(held) {
      <span class="held running">{currency.format(held)}</span>
    }
    if line.may_correct or is_leavers {
      <div class="more"><LineMenu line={line} currency={currency}/></div>
    }
  </li>
}

view Inked(line: LedgerLine, children: view()) {
  if line.struck is none { children() } else { <del>children()</del> }
}

// Who wrote a line, and what has happened to it since.
view History(line: LedgerLine) {
  <small>
    {line.author}
    if line.is_correction { " · correction" }
    if line.entered_later is some(at) {
      " · "
      <em>"entered {wording.clock_on(line.at.date, at)}"</em>
    }
    if line.struck is some(strike) {
      if strike.is_replaced { " · corrected " } else { " · struck out " }
      if strike.by is some(name) { "by {name}, " }
      {wording.clock_on(line.at.date, strike.at)}
      if not strike.reason.is_blank() { ": {strike.reason}" }
    }
  </small>
}

// What a count found.
view Verdict(line: LedgerLine, currency: Currency) {
  <p class="verdict">
    if line.stretch is some(stretch) {
      <span>
        "Since {wording.clock_on(line.at.date, stretch.since)}, expected "
        {currency.format(line.amount.units - stretch.difference)}
      </span>
      <Stamp stretch={stretch} currency={currency}/>
      if stretch.settled is some(settled) {
        <span class="settled">{wording.settled(settled.way, settled.by)}</span>
      }
    } else {
      <span>"The first count, which the sums start from"</span>
    }
  </p>
}
