// Says whether a month is closed, and lets the bookkeeper close it.
import calls
import icons { Icon }
import locale
import widgets/dialog
import ../../src/closing
import ../../src/months { Statement }
import ./wording

pub view ClosingNote(statement: Statement, is_bookkeeper: Bool) {
  if statement.closed is some(closed) {
    <p class="alert closing">
      <Icon name={icons.lock}/>
      "{closed.by} closed this month on {locale.date(closed.on)}. Nobody can add to it or alter it."
    </p>
  } else if is_bookkeeper and statement.status is :ready {
    <CloseButton statement={statement}/>
  } else if is_bookkeeper and statement.status is :waiting {
    <p class="alert closing">"You can close this month once the ones before it are closed."</p>
  }
}

view CloseButton(statement: Statement) {
  live decision = calls.deciding_on(statement.sheet)
  live name = wording.month(statement.sheet.month)

  <div class="alert warning closing">
    <p>"This month has ended. Close it once the last receipts are in."</p>
    <button
      class="primary"
      on.click={
        if await dialog.confirm(
          "Close {@name}?",
          detail: warning(statement),
          accept: "Close it for good",
        ) {
          await Server.closing.close(@decision.seen)
        }
      }
    >
      <Icon name={icons.lock}/>
      "Close {@name}"
    </button>
  </div>
}

fn warning(statement: Statement) -> Text {
  final = "Nobody will be able to add to it or alter it, not even you, and it can't be reopened."
  if statement.figures.short == 0 { return final }
  "{statement.currency.format(statement.figures.short)} will stay unexplained. {final}"
}
