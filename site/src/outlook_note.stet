// Says what the line that's being typed would do, so that a slip is noticed before it's saved.
import editing { Draft }
import ../../share/kinds
import ../../share/money { Amount, Currency }
import ../../src/outlook { Outlook }
import ./slip { Heading, Slip }
import ./wording

pub view OutlookNote(slip: Draft<Slip>, currency: Currency) {
  live when = slip.earlier.value().map(it => it.local())
  live found = Server.outlook.at(@when)
  live is_dated = @when is not none or not slip.earlier.is_on()

  <div role="status">
    if @is_dated and @found is some(some(outlook)) and slip.heading.value() is some(heading) {
      <p class="alert outlook">{describe(outlook, heading, slip.amount.value(), currency)}</p>
    }
  </div>
}

fn describe(outlook: Outlook, heading: Heading, amount: Amount?, currency: Currency) -> Text {
  if heading is :count { return describe_count(outlook, amount, currency) }

  // A payout's category makes no difference to the sums.
  kind = heading.kind(:other) else panic("it has a category")
  flow = kinds.flow_of(kind, amount else 0)
  stretch = outlook.stretch
    else return "The drawer should then hold {currency.format(outlook.held_now + flow)}."

  found = "The stretch from {wording.times(stretch)} is {wording.difference(currency, stretch.difference)}."
  if flow == 0 { return found }
  left = wording.difference(currency, stretch.difference - flow)
  "{found} This leaves it {left}, and doesn't change what should be in the drawer now."
}

// The expected sum waits until they've typed what they found.
fn describe_count(outlook: Outlook, amount: Amount?, currency: Currency) -> Text {
  :expects(held) =
    outlook.for_count else return "That minute already has a count, so this one can't go there."
  counted = amount else return "Count every note and coin, and enter just what you find."
  difference = wording.difference(currency, counted.units - held)
  "The book expects {currency.format(held)}, so that's {difference}."
}
