// The stretches that a dialog is about, as they are now.
import ../../share/money { Currency }
import ../../src/shown_stretch { ShownStretch }
import ./stretch_views { Stamp }
import ./wording

pub view PickedGaps(gaps: List<ShownStretch>, currency: Currency) {
  if gaps.is_empty() {
    <p class="alert warning">
      "What you picked has changed, or has been settled. Cancel, and look again."
    </p>
  } else {
    <ul class="picked">
      for gap in gaps {
        <li><span>{wording.times(gap)}</span><Stamp stretch={gap} currency={currency}/></li>
      }
    </ul>
  }
}
