// Every month in the book, with its main figures.
import extra/data_table
import ../../src/months { Status }
import ./layout { Shell }
import ./wording

view MonthsScreen() at "/months" in Shell {
  live months = await Server.months.list()
  live columns = [
    data_table.column("month", "Month"),
    data_table.column("status", "Status", cell_class: "card-top"),
    data_table.column("takings", "Takings"),
    data_table.column("paid_out", "Paid out"),
    data_table.column("short", "Short"),
    data_table.column("over", "Over"),
  ]
  live table = data_table.table(@months.rows, row => "{row.month}", @columns, is_paged: false)

  <title>"Months"</title>
  <h1>"Months"</h1>
  <div class="card">
    <data_table.Table table={@table} label="Months">
      view cell(row, field) {
        currency = @months.currency
        match field {
          "month" => <a class="row-link" href="/months/{row.month}">{wording.month(row.month)}</a>
          "status" => <StatusBadge status={row.status}/>
          "takings" => "{currency.format(row.takings)}"
          "paid_out" => "{currency.format(row.paid_out)}"
          "short" => <span class.danger={row.short > 0}>{currency.format(row.short)}</span>
          else => "{currency.format(row.over)}"
        }
      }
    </data_table.Table>
  </div>
}

pub view StatusBadge(status: Status) {
  match status {
    :running => <span class="badge primary">"This month"</span>
    :waiting | :ready => <span class="badge warning">"Still open"</span>
    :closed => <span class="badge">"Closed"</span>
  }
}
