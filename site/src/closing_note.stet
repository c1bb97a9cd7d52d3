// Says whether a month is closed, and lets the bookkeeper close it.
import calls
import icons { Icon }
import locale
import widgets/dialog
import ../../src/closing
import ../../src/months { Statement }
import ./wording

pub view ClosingNote(statement: Statement, is_bookkeeper: Bool) {
  if statement.closed is some(closed) {
    <p class="alert closing">
      <Icon name={icons.lock}/>
      "{closed.by} closed this month on {locale.date(closed.on)}. Nobody can add to it or alter it."
    </p>
  } else if is_bookkeeper and statement.status is :ready {
    <CloseButton statement={statement}/>
  } else if is_bookkeeper and statement.status is :waiting {
    <p class="alert closing">"You can close this month once the ones before it are closed."</p>
  }
}

view CloseButton(statement: Statement) {
  var is_asking = false
  live decision = calls.deciding_on(statement.sheet)
  live name = wording.month(statement.sheet.month)

  <div class="alert warning closing">
    <div>
      <p>"This month has ended. Close it once the last receipts are in."</p>
      <LastHoursNote statement={statement}/>
    </div>
    <button class="primary" on.click={@is_asking = true}>
      <Icon name={icons.lock}/>
      "Close {@name}"
    </button>
  </div>

  // This has to follow the book while it's open, which a dialog.confirm can't.
  if @is_asking {
    <dialog.AlertDialog aria-label="Close {@name}?" on.close={@is_asking = false}>
      <form on.submit={await Server.closing.close(@decision.seen)}>
        <h2>"Close {@name}?"</h2>
        <p>{warning(statement)}</p>
        <LastHoursNote statement={statement}/>
        <footer>
          <button type="button" autofocus on.click={@is_asking = false}>"Cancel"</button>
          <button class="primary">"Close it for good"</button>
        </footer>
      </form>
    </dialog.AlertDialog>
  }
}

view LastHoursNote(statement: Statement) {
  if statement.last_hours is some(last_hours) {
    <p class="last-hours">
      match last_hours {
        :uncounted(since) => {
          "The drawer was last counted on {wording.day_and_clock(since)}. "
          <b>"Count it before you close,"</b>
          " in case money has gone since."
        }
        :unbalanced(gap) => {
          "The stretch from {wording.span(gap)} is "
          <b>{wording.difference(statement.currency, gap.difference)}</b>
          ". Closing shuts out this month's receipts for it."
        }
      }
    </p>
  }
}

fn warning(statement: Statement) -> Text {
  final = "Nobody will be able to add to it or alter it, not even you, and it can't be reopened."
  if statement.figures.short == 0 { return final }
  "{statement.currency.format(statement.figures.short)} will stay unexplained. {final}"
}
