// The chosen period's figures for each type, and in total.
import fields
import extra/data_table
import ./bank
import ./blood { BloodType }
import ./focus
import ./movements { movements }

data Row {
  type: Text,
  arrived: Text,
  declined: Text,
  topped_up: Text,
  expired: Text,
  missed: Text,
  substituted: Text,
}

Row is fields.Fields

const columns = [
  data_table.column("type", "Type", sortable: false),
  data_table.column("arrived", "Arrived", sortable: false, numeric: true),
  data_table.column("declined", "Declined", sortable: false, numeric: true),
  data_table.column("topped_up", "Topped up", sortable: false, numeric: true),
  data_table.column("expired", "Expired", sortable: false, numeric: true),
  data_table.column("missed", "Missed", sortable: false, numeric: true),
  data_table.column("substituted", "Substituted", sortable: false, numeric: true),
]

fn row_of(only: BloodType?) -> Row {
  counts = movements(bank.ledger, focus.period, only)
  Row {
    type: only?.label else "Total",
    arrived: counts.arrived.with_commas(),
    declined: counts.declined.with_commas(),
    topped_up: counts.topped_up.with_commas(),
    expired: counts.expired.with_commas(),
    missed: counts.missed.with_commas(),
    substituted: counts.substituted.with_commas(),
  }
}

pub view ByType() {
  live rows = BloodType.all.map(type => row_of(type)) + [row_of(none)]
  live table = data_table.table(@rows, row => row.type, columns)

  <div class="by-type">
    <h3>"By type: {focus.period.label()}"</h3>
    <data_table.Table table={@table} label="By type" cards={false} class="figures"/>
    <p>
      "Arrived includes top-ups. Missed and substituted go by the type that was ordered. These follow your swaps."
    </p>
  </div>
}
