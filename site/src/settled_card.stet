// A month's settled stretches, with how and by whom.
import ../../share/money { Currency }
import ../../src/gap { Gap }
import ./ledger_day { Stamp }
import ./summary_cards { GapLink }
import ./wording

pub view SettledCard(gaps: List<Gap>, currency: Currency) {
  <div class="card records" id="settled">
    <h2>"Settled"</h2>
    <ul>
      // In the book's order, a miscount's two stretches are together.
      for gap in gaps.sorted_by(it => (it.until.date, it.until.time)) {
        settled = gap.settled else continue
        <li>
          <div class="stretch"><GapLink gap={gap}/><Stamp gap={gap} currency={currency}/></div>
          <p class="how">
            {wording.settled(settled)}
            if settled.way is :miscount {
              ": {wording.miscount(currency, settled.miscounted, gap.difference.abs() - settled.miscounted)}"
            }
          </p>
        </li>
      }
    </ul>
  </div>
}
