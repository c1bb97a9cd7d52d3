// A month's stretches that don't balance, and what the bookkeeper can do about them.
import locale
import ../../share/money { Currency }
import ../../src/duty { DutyReport }
import ../../src/gap { Gap }
import ./ask_dialog { AskDialog }
import ./ledger_day { Stamp }
import ./summary_cards { GapLink }
import ./wording

// `may_act` is true for a bookkeeper, while the month is open.
pub view GapsCard(gaps: List<Gap>, report: DutyReport?, may_act: Bool, currency: Currency) {
  var asking_about: Text? = none
  live unsettled = gaps.filter(it => it.settled is none)

  <div class="card">
    <h2>"Stretches to ask about"</h2>
    if @unsettled.is_empty() {
      <p class="success">"None. {wording.why_none(gaps)}"</p>
    } else {
      <ul class="to-ask">
        for gap in @unsettled {
          <li>
            <div>
              <GapLink gap={gap}/>
              if report?.crews.get(gap.id) is some(names) { <small>{locale.list(names)}</small> }
              if report?.changed_by.get(gap.id) is some(names) and not names.is_empty() {
                <small class="changed">"Counts changed afterwards by {locale.list(names)}"</small>
              }
            </div>
            <Stamp gap={gap} currency={currency}/>
            if may_act {
              <button
                class="small"
                aria-label="Ask about {wording.span(gap)}"
                on.click={@asking_about = gap.id}
              >
                "Ask…"
              </button>
            }
          </li>
        }
      </ul>
    }
  </div>
  if @asking_about is some(id) {
    <AskDialog
      gaps={@unsettled.filter(it => it.id == id)}
      currency={currency}
      on.close={@asking_about = none}
    />
  }
}
