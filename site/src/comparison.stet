// The whole year with the stock levels, beside the same year with none.
import fields
import extra/data_table
import ./bank
import ./outlook { Outlook }

data Row { levels: Text, expired: Text, missed: Text, substituted: Text }
Row is fields.Fields

const columns = [
  data_table.column("levels", "With", sortable: false),
  data_table.column("expired", "Expired", sortable: false, numeric: true),
  data_table.column("missed", "Missed", sortable: false, numeric: true),
  data_table.column("substituted", "Substituted", sortable: false, numeric: true),
]

fn row_of(levels: Str, outlook: Outlook) -> Row {
  Row {
    levels,
    expired: outlook.expired.with_commas(),
    missed: outlook.missed.with_commas(),
    substituted: outlook.substituted.with_commas(),
  }
}

pub view Comparison() {
  live rows: List<Row> = [
    row_of("These levels", bank.with_levels),
    row_of("No levels", bank.without_levels),
  ]
  live table = data_table.table(@rows, row => row.levels, columns)

  <div class="comparison">
    <h3>"The whole year, before any swaps"</h3>
    <data_table.Table
      table={@table}
      label="With these levels and with none"
      cards={false}
      class="figures"
    />
  </div>
}
