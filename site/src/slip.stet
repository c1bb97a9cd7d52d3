// The fields of the entry form, and how they become an Entry.
import calls
import editing { Draft }
import time { Date, TimeOfDay }
import zone { LocalTime }
import ../../share/kinds { Category, Kind, Note }
import ../../share/money { Amount, Currency }
import ../../src/entries { Entry }
import ../../src/people { Colleague }
import ./layout { Field }

// A kind of line, before a payout's category has been chosen.
pub table Heading | label: Str | amount_label: Str    | hint: Str {
  takings         | "Takings"  | "Cash taken"         | "Morning till reading"
  payout          | "Payout"   | "Amount paid"        | "Who was paid, and for what"
  count           | "Count"    | "Cash in the drawer" | "Closing up"
  banked          | "Banked"   | "Amount banked"      | "Paying-in slip number"
  float_added     | "Float"    | "Float added"        | "Change from the bank"
}

pub data Earlier { day: Date, time: TimeOfDay }

pub data Slip {
  heading: Heading,
  amount: Amount,
  category: Category?,
  note: Note,
  earlier: Earlier?,
  on_duty: List<Text>,
}

pub fn Earlier.local(self) -> LocalTime { LocalTime { date: @day, time: @time } }

pub table Heading.of(kind: Kind) -> Heading {
  :takings     => :takings
  :payout(_)   => :payout
  :count       => :count
  :banked      => :banked
  :float_added => :float_added
}

pub fn Heading.kind(self, category: Category?) -> Kind? {
  match self {
    :takings => :takings
    :payout => :payout(try category)
    :count => :count
    :banked => :banked
    :float_added => :float_added
  }
}

// `choices` has those who have a box. A tick outlasts its box if they leave while the form is open.
pub fn Slip.entry(self, choices: [Colleague]) -> Entry {
  kind = @heading.kind(@category) else fail calls.invalid("Choose what it was for.")
  Entry {
    kind,
    amount: @amount,
    note: @note,
    when: @earlier.map(it => it.local()),
    on_duty: @on_duty.filter(id => choices.any(it => it.id == id)),
  }
}

// `choices` has those who can be ticked as on duty.
pub view SlipFields(
  edit slip: Draft<Slip>,
  currency: Currency,
  is_correction: Bool,
  choices: List<Colleague>,
) {
  live heading = @slip.heading.value() else :takings

  <div class="headings" role="radiogroup" aria-label="Kind of line">
    for choice in Heading.all {
      <label>
        <input type="radio" name="heading" value={choice} checked={edit @slip.heading}/>
        {choice.label}
      </label>
    }
  </div>
  <div class="pair">
    <Field
      label="{@heading.amount_label} ({currency.symbol})"
      value={edit @slip.amount}
      inputmode="decimal"
      placeholder="0.00"
      autocomplete="off"
      required
      autofocus
    />
    if @heading is :payout {
      <div>
        <label>
          "What for"
          <select value={edit @slip.category} required>
            <option value="">"Choose…"</option>
            for category in Category.all { <option value={category}>{category.label}</option> }
          </select>
        </label>
      </div>
    }
  </div>
  if @heading is :count { <DutyBoxes slip={edit @slip} choices={choices}/> }
  <Field label="Note" value={edit @slip.note} placeholder={@heading.hint} autocomplete="off"/>
  if not is_correction {
    <label>
      <input type="checkbox" role="switch" checked={edit @slip.earlier}/>
      "This happened earlier"
    </label>
  }
  if @slip.earlier.is_on() {
    <div class="pair">
      <Field label="Day" type="date" value={edit @slip.earlier.day} required/>
      <Field label="Time" type="time" value={edit @slip.earlier.time} required/>
    </div>
  }
}

view DutyBoxes(edit slip: Draft<Slip>, choices: List<Colleague>) {
  <fieldset class="duty">
    <legend>"Who was on duty since the count before?"</legend>
    for person in choices {
      <label>
        <input type="checkbox" value={person.id} checked={edit @slip.on_duty}/>
        {person.name}
      </label>
    }
    <small>"Tick nobody if the café was shut. Only you and the bookkeeper see this."</small>
  </fieldset>
}
