// What a person can do to a line of their own, or a bookkeeper to a leaver's.
import icons { Icon }
import widgets/dialog
import widgets/menus
import ../../share/money { Currency }
import ../../src/entries
import ../../src/ledger { LedgerLine }
import ./entry_dialog
import ./layout { Field }
import ./wording

pub view LineMenu(line: LedgerLine, currency: Currency) {
  var is_striking = false
  live amount = currency.format(line.amount.units)
  live name = "{wording.title(line.kind)}, {@amount}, {wording.day_and_clock(line.at)}"

  <menus.Menu aria-label="Change {@name}" class="ghost icon small">
    view label() { <Icon name={icons.pen_line}/> }
    if line.may_correct {
      <menus.MenuItem on.click={entry_dialog.correct(line)}>"Correct…"</menus.MenuItem>
    }
    <menus.MenuItem on.click={@is_striking = true}>"Strike out…"</menus.MenuItem>
  </menus.Menu>
  if @is_striking {
    <dialog.Dialog aria-label="Strike out this line?" on.close={@is_striking = false}>
      <form on.submit={await Server.entries.strike_out(line.id, form)}>
        <h2>"Strike out this line?"</h2>
        <p><b>{@name}</b></p>
        <p>"It stays in the book, struck through, and no longer counts. This can't be undone."</p>
        if not line.may_correct {
          <p>"{line.author} wrote it, so everyone will see your name and your reason beside it."</p>
        }
        <Field label="Why" name="reason" placeholder="Entered twice" autocomplete="off" autofocus/>
        <footer>
          <button type="button" on.click={@is_striking = false}>"Keep it"</button>
          <button class="danger">"Strike it out"</button>
        </footer>
      </form>
    </dialog.Dialog>
  }
}
