// Says whether a month is closed, and lets the bookkeeper close it.
import calls
import icons { Icon }
import locale
import widgets/dialog
import ../../src/closing
import ../../src/months { Statement }
import ./wording

// `unanswered` is a number of questions.
pub view ClosingNote(statement: Statement, unanswered: Int, is_bookkeeper: Bool) {
  if statement.closed is some(closed) {
    <p class="alert closing">
      <Icon name={icons.lock}/>
      "{closed.by} closed this month on {locale.date(closed.on)}. Nobody can add to it or alter it."
    </p>
  } else if is_bookkeeper and statement.status is :ready {
    <CloseButton statement={statement} unanswered={unanswered}/>
  } else if is_bookkeeper and statement.status is :waiting {
    <p class="alert closing">"You can close this month once the ones before it are closed."</p>
  }
}

view CloseButton(statement: Statement, unanswered: Int) {
  var is_asking = false
  live decision = calls.deciding_on(statement.revision)
  live name = wording.month(statement.revision.month)

  <div class="alert warning closing">
    <div>
      <p>"This month has ended. Close it once the last receipts are in."</p>
      <LastHoursNote statement={statement}/>
    </div>
    <button class="primary" on.click={@is_asking = true}>
      <Icon name={icons.lock}/>
      "Close {@name}"
    </button>
  </div>

  // This has to follow the book while it's open, which a dialog.confirm can't.
  if @is_asking {
    <dialog.AlertDialog aria-label="Close {@name}?" on.close={@is_asking = false}>
      <form on.submit={await Server.closing.close(@decision.seen)}>
        <h2>"Close {@name}?"</h2>
        <p class="left-open">{left_open(statement, unanswered)}</p>
        <p>
          "Nobody will be able to add to it or alter it, not even you, and it can't be reopened."
        </p>
        <LastHoursNote statement={statement}/>
        <footer>
          <button type="button" autofocus on.click={@is_asking = false}>"Cancel"</button>
          <button class="primary">"Close it for good"</button>
        </footer>
      </form>
    </dialog.AlertDialog>
  }
}

view LastHoursNote(statement: Statement) {
  if statement.last_hours is some(last_hours) {
    <p class="last-hours">
      match last_hours {
        :uncounted(since) => {
          "The drawer was last counted on {wording.day_and_clock(since)}. "
          <b>"Count it before you close,"</b>
          " in case money has gone since."
        }
        :unbalanced(gap) => {
          "The stretch from {wording.times(gap)} is "
          <b>{wording.difference(statement.currency, gap.difference)}</b>
          ". Closing shuts out this month's receipts for it."
        }
      }
    </p>
  }
}

fn left_open(statement: Statement, unanswered: Int) -> Text {
  short = statement.figures.short_split.unexplained
  shortage = if short == 0 { "No shortage" } else { statement.currency.format(short) }
  questions = if unanswered == 0 {
    "No question"
  } else {
    unanswered.with_noun("question", "questions")
  }

  "{shortage} will stay unexplained. {questions} will stay unanswered."
}
