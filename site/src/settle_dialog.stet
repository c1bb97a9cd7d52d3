// The bookkeeper's form for settling the stretches that she has ticked.
import widgets/dialog
import ../../share/money { Currency }
import ../../share/remark { Remark }
import ../../share/ways { Way }
import ../../src/shown_stretch { ShownStretch }
import ./layout { RemarkField }
import ./picked { PickedGaps }
import ./wording

// `gaps` follows the book while this is open.
pub view SettleDialog(
  way: Way,
  gaps: List<ShownStretch>,
  currency: Currency,
  on.settle: Remark,
  on.close,
) {
  live title = if way is :miscount {
    "Settle as a miscount?"
  } else {
    "Write off {gaps.size.with_noun("stretch", "stretches")}?"
  }

  live is_possible = if way is :miscount { are_a_pair(gaps) } else { not gaps.is_empty() }

  fn save(note: Remark) { await on.settle(note) }

  <dialog.AlertDialog aria-label={@title} class="entry" on.close={on.close()}>
    // allow(unchecked-edit): the note is always new, and the caller sends the stretches as seen.
    <form on.submit={await save(form)}>
      <h2>{@title}</h2>
      <PickedGaps gaps={if @is_possible { gaps } else { [] }} currency={currency}/>
      if @is_possible {
        <p class="alert outcome">{outcome(way, gaps, currency)}</p>
      }
      <RemarkField label="Note" name="note" autofocus>
        "Only bookkeepers see it, and it can't be changed."
      </RemarkField>
      <footer>
        <button type="button" on.click={on.close()}>"Cancel"</button>
        <button class="primary" disabled={not @is_possible}>"Settle"</button>
      </footer>
    </form>
  </dialog.AlertDialog>
}

// Whether they could be a miscount.
pub fn are_a_pair(gaps: [ShownStretch]) -> Bool {
  [one, other] = gaps else return false
  (one.id == other.since_id or other.id == one.since_id)
    and ways.are_opposite(one.difference, other.difference)
}

fn outcome(way: Way, gaps: [ShownStretch], currency: Currency) -> Text {
  if way is :written_off {
    (short, over) = (gaps.sum(it => max(0, -it.difference)), gaps.sum(it => max(0, it.difference)))
    sums = [-short, over].filter(it => it != 0).map(it => wording.difference(currency, it))
    return "This writes off {sums.join(" and ")}, which stays in the totals by who was on duty."
  }

  miscounted = currency.format(ways.miscounted(gaps[0].difference, gaps[1].difference))
  rest = gaps.sum(it => it.difference)
  written_off = if rest == 0 { "Nothing" } else { "The other {wording.difference(currency, rest)}" }
  "{miscounted} is a miscount in each, and leaves the totals by who was on duty. {written_off} is written off."
}
