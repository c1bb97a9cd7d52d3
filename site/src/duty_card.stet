// The bookkeeper's table of shortages by who was on duty.
import icons { Icon }
import extra/data_table
import ../../share/money { Currency }
import ../../src/duty { DutyTotal }

pub view DutyCard(totals: List<DutyTotal>, currency: Currency) {
  live columns = [
    data_table.column("name", "On duty"),
    data_table.column("stretches", "Stretches worked"),
    data_table.column("short_stretches", "Came up short"),
    data_table.column("short", "Short in all"),
    data_table.column("share", "Even share"),
    data_table.column("over", "Over in all"),
  ]
  live table = data_table.table(totals, it => "{it.worker}", @columns, is_paged: false)

  <div class="card" id="duty">
    <header class="row">
      <h2>"Shortages by who was on duty"</h2>
      <span class="badge end"><Icon name={icons.eye_off}/>"Staff can't see this"</span>
    </header>
    <data_table.Table
      table={@table}
      label="Shortages by who was on duty"
      empty="No stretch ended in this month."
    >
      view cell(total, field) {
        match field {
          "short" => "{currency.format(total.short)}"
          "share" => <b>{currency.format(total.share)}</b>
          "over" => "{currency.format(total.over)}"
          else => "{@table.cell_text(total, field)}"
        }
      }
    </data_table.Table>
    <p class="muted">
      "An even share divides each shortage among everyone who was on duty. It shows whom to ask, and not who is at fault."
    </p>
  </div>
}
