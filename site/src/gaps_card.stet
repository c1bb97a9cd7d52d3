// A month's stretches that don't balance, and what the bookkeeper can do about them.
import calls
import locale
import widgets/toasts
import ../../share/money { Currency }
import ../../share/remark { Remark }
import ../../share/ways { Way }
import ../../src/duty { DutyReport }
import ../../src/settling
import ../../src/shown_stretch { ShownStretch }
import ./ask_dialog { AskDialog }
import ./settle_dialog { SettleDialog, are_a_pair }
import ./stretch_views { Stamp, StretchLink }
import ./wording

// `may_act` is true for a bookkeeper, while the month is open.
pub view GapsCard(
  gaps: List<ShownStretch>,
  report: DutyReport?,
  may_act: Bool,
  currency: Currency,
) {
  var asking_about: Text? = none
  var ticked_ids = Set<Text>()
  var settling_as: Way? = none
  live unsettled = gaps.filter(it => it.settled is none)
  live ticked = @unsettled.filter(it => @ticked_ids.has(it.id))
  live decision = calls.deciding_on(@ticked)

  fn settle(way: Way, note: Remark) {
    match way {
      :written_off => await Server.settling.write_off(@decision.seen, note)
      :miscount => await Server.settling.miscount(@decision.seen, note)
    }

    @settling_as = none
    @ticked_ids = Set()
    toasts.show("Settled.", kind: :success)
  }

  <div class="card">
    <h2>"Stretches to ask about"</h2>
    if @unsettled.is_empty() {
      <p class="success">"None. {wording.why_none(gaps)}"</p>
    } else {
      <ul class="to-ask">
        for gap in @unsettled {
          <li>
            if may_act {
              <label class="tick">
                <input
                  type="checkbox"
                  aria-label="Tick {wording.times(gap)}"
                  checked={@ticked_ids.has(gap.id)}
                  on.change={
                    if checked {
                      @ticked_ids.add(gap.id)
                    } else {
                      _ = @ticked_ids.swap_remove(gap.id)
                    }
                  }
                />
              </label>
            }
            <div class="about">
              <Described gap={gap} report={report}/>
              <div class="verdict">
                <Stamp stretch={gap} currency={currency}/>
                if may_act {
                  <button
                    class="small"
                    aria-label="Ask about {wording.times(gap)}"
                    on.click={@asking_about = gap.id}
                  >
                    "Ask…"
                  </button>
                }
              </div>
            </div>
          </li>
        }
      </ul>
      if may_act {
        <div class="settle" class.has-ticks={not @ticked.is_empty()}>
          <button disabled={@ticked.is_empty()} on.click={@settling_as = :written_off}>
            "Write off…"
          </button>
          <button disabled={not are_a_pair(@ticked)} on.click={@settling_as = :miscount}>
            "Miscount…"
          </button>
          <small>
            "Tick the stretches to settle. A miscount is two that share a count, one short and one over."
          </small>
        </div>
      }
    }
  </div>
  if @asking_about is some(id) {
    <AskDialog
      gaps={@unsettled.filter(it => it.id == id)}
      currency={currency}
      on.close={@asking_about = none}
    />
  }
  if @settling_as is some(way) {
    <SettleDialog
      way={way}
      gaps={@ticked}
      currency={currency}
      on.settle={await settle(way, value)}
      on.close={@settling_as = none}
    />
  }
}

view Described(gap: ShownStretch, report: DutyReport?) {
  <div>
    <StretchLink stretch={gap}/>
    if report?.crews.get(gap.id) is some(names) { <small>{locale.list(names)}</small> }
    if report?.changed_by.get(gap.id) is some(names) and not names.is_empty() {
      <small class="changed">"Counts changed afterwards by {locale.list(names)}"</small>
    }
  </div>
}
