// The period's expired units as a table, which is also the way to select one from the keyboard.
import fields
import extra/data_table
import ./bank
import ./calendar { Minute, date_text, day_of }
import ./focus
import ./trace_panel { go_to_trace }
import ./words
import ./year { UnitId }

data Row { unit: UnitId, type: Text, expired: Minute, verdict: Text, swaps: Int? }
Row is fields.Fields

const columns = [
  data_table.column("unit", "Unit", width: 84),
  data_table.column("type", "Type", width: 76),
  data_table.column("expired", "Expired", width: 92),
  data_table.column("verdict", "Verdict", width: 124),
  data_table.column("swaps", "Swaps", width: 88, numeric: true),
]

fn row_of(unit: UnitId) -> Row {
  stay = bank.stays[unit]
  Row {
    unit,
    type: stay.type.label,
    expired: stay.expires,
    verdict: bank.unit_fates[unit].label,
    swaps: bank.chain_lengths[unit],
  }
}

pub view WasteList() {
  live rows = bank.wasted_in(focus.period).map(row_of)
  live table =
    data_table.table(@rows, row => "{row.unit}", columns, default_sort: "expired", is_paged: false)

  <section class="panel waste-list" aria-labelledby="list-title">
    <header>
      <h2 id="list-title">"Expired units"</h2>
      <p>
        "{focus.period.label()}: {@rows.size.with_noun("unit", "units")}, each with the fewest swaps that would save it."
      </p>
    </header>
    <data_table.Table
      table={@table}
      label="Expired units"
      empty="Nothing expired in this period."
      cards={false}
      class="rows"
    >
      view cell(row, field) {
        match field {
          "unit" => <button
            class="link"
            aria-current={focus.selected == row.unit}
            on.click={go_to_trace(row.unit)}
          >
            {words.unit_name(row.unit)}
          </button>
          "expired" => "{date_text(day_of(row.expired))}"
          "verdict" => <span class="fate {bank.unit_fates[row.unit].name}">{row.verdict}</span>
          "swaps" => if row.swaps is some(count) { "{count}" } else { "no chain" }
          else => "{row.type}"
        }
      }
    </data_table.Table>
  </section>
}
