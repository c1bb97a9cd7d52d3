// The form for writing a line. Any part of the ledger's screen can open it.
import editing { Draft }
import time { Date }
import zone { LocalTime }
import widgets/dialog
import widgets/toasts
import ../../src/entries
import ../../share/clock_face { without_seconds }
import ../../share/money { Currency }
import ../../src/ledger { LedgerLine }
import ../../src/people { Colleague }
import ./outlook_note { OutlookNote }
import ./slip { Heading, Slip, SlipFields }
import ./wording

// What the form starts with. `when` is none for "just now".
data Start { heading: Heading, when: LocalTime?, correcting: LedgerLine? = none }

var opened: Start? = none

pub fn begin(heading: Heading, when: LocalTime? = none) { @opened = Start { heading, when } }

pub fn correct(line: LedgerLine) {
  @opened = Start { heading: Heading.of(line.kind), when: line.at, correcting: line }
}

pub view EntryDialog(my_id: Text, colleagues: List<Colleague>, currency: Currency, today: Date) {
  if @opened is some(start) {
    <dialog.AlertDialog aria-labelledby="entry-title" class="entry" on.close={@opened = none}>
      <EntryForm
        start={start}
        my_id={my_id}
        colleagues={colleagues}
        currency={currency}
        today={today}
        on.close={@opened = none}
      />
    </dialog.AlertDialog>
  }
}

view EntryForm(
  start: Start,
  my_id: Text,
  colleagues: List<Colleague>,
  currency: Currency,
  today: Date,
  on.close,
) {
  var draft = Draft<Slip>.blank().preset((edit new) => {
    new.heading.set(start.heading)
    new.on_duty.set([my_id])
    new.earlier.day.set(start.when?.date else today)
    if start.when is some(when) { new.earlier.time.set(without_seconds(when).time) }

    new.earlier.switch(start.when is not none)
    if start.correcting is some(line) {
      new.amount.set(line.amount)
      new.note.set(line.note)
      new.on_duty.set((line.on_duty else []).map(it => copy it.id))
      if line.kind is :payout(category) { new.category.set(category) }
    }
  })

  live is_correction = start.correcting is not none

  // Someone who was named and has since left gets a box too, so that they can stay or be taken off.
  live named = start.correcting?.on_duty else []
  live choices = colleagues + @named.filter(it => not colleagues.has(it))

  fn save(filled: Slip) {
    entry = filled.entry(@choices)
    if start.correcting is some(line) {
      _ = await Server.entries.correct(line.id, entry)
    } else {
      _ = await Server.entries.add(entry)
    }

    amount = currency.format(entry.amount.units)
    toasts.show("Written in the book: {wording.title(entry.kind)}, {amount}", kind: :success)
  }

  <form
    edits={edit @draft}
    key={1}
    on.submit={
      await save(form)
      on.close()
    }
  >
    <h2 id="entry-title">
      if @is_correction { "Correct your line" } else { "Write a line" }
    </h2>
    <SlipFields
      slip={edit @draft}
      currency={currency}
      is_correction={@is_correction}
      choices={@choices}
    />
    if @is_correction {
      <p class="alert">"The original stays in the book, struck through."</p>
    } else {
      <OutlookNote slip={@draft} currency={currency}/>
    }
    <footer>
      <button type="button" on.click={on.close()}>"Cancel"</button>
      <button class="primary">"Write it in"</button>
    </footer>
  </form>
}
