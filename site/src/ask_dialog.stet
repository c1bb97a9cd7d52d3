// The bookkeeper's form for asking someone about a stretch.
import calls
import widgets/dialog
import widgets/toasts
import ../../share/money { Currency }
import ../../src/people
import ../../src/questions
import ../../src/shown_stretch { ShownStretch }
import ./layout { RemarkField }
import ./picked { PickedGaps }

// `gaps` has the stretch, for as long as it's one to ask about.
pub view AskDialog(gaps: List<ShownStretch>, currency: Currency, on.close) {
  live colleagues = Server.people.colleagues()
  live decision = calls.deciding_on(gaps)

  <dialog.AlertDialog aria-label="Ask about this stretch" class="entry" on.close={on.close()}>
    <form
      on.submit={
        _ = await Server.questions.ask(@decision.seen, form)
        toasts.show("Your question has been sent.", kind: :success)
        await on.close()
      }
    >
      <h2>"Ask about this stretch"</h2>
      <PickedGaps gaps={gaps} currency={currency}/>
      <div>
        <label>
          "Whom to ask"
          <select name="person_id" required autofocus>
            <option value="">"Choose…"</option>
            for person in @colleagues else [] { <option value={person.id}>{person.name}</option> }
          </select>
        </label>
      </div>
      <RemarkField label="Your question" name="text">
        "Only they and the bookkeepers see it, and it can't be changed."
      </RemarkField>
      <footer>
        <button type="button" on.click={on.close()}>"Cancel"</button>
        <button class="primary" disabled={gaps.is_empty()}>"Send question"</button>
      </footer>
    </form>
  </dialog.AlertDialog>
}
