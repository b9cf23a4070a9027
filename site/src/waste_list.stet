// The period's expired and saved units as a table, which is also the way to select one from the
// keyboard.
import fields
import extra/data_table
import ./bank
import ./calendar { Minute, date_text, day_of }
import ./fates { Fate }
import ./focus
import ./words
import ./year { UnitId }

// The table sorts by a column's own field, so `verdict` has the words that are shown for `fate`.
data Row { unit: UnitId, type: Text, expired: Minute, fate: Fate, verdict: Text, swaps: Int? }
Row is fields.Fields

const columns = [
  data_table.column("unit", "Unit", width: 84),
  data_table.column("type", "Type", width: 76),
  data_table.column("expired", "Expired", width: 92),
  data_table.column("verdict", "Verdict", width: 124),
  data_table.column("swaps", "Swaps", width: 88, numeric: true),
]

fn row_of(unit: UnitId) -> Row {
  (stay, fate) = (bank.stays[unit], bank.unit_fates[unit])
  Row {
    unit,
    type: stay.type.label,
    expired: stay.expires,
    fate,
    verdict: fate.short,
    swaps: bank.chain_lengths[unit],
  }
}

fn title_of(expired: Int, saved: Int) -> Str {
  if saved == 0 { return "Expired units" }
  if expired == 0 { "Saved units" } else { "Expired and saved units" }
}

fn contents_of(expired: Int, saved: Int) -> Text {
  units = (expired + saved).with_noun("unit", "units")
  if saved == 0 {
    return "{units}, each with the fewest swaps that would save it."
  }

  if expired == 0 {
    return "{units}, each with the day that it would have expired."
  }

  "{units}, {expired.with_commas()} expired and {saved} saved. An expired one has the fewest swaps that would save it, and a saved one the day that it would have expired."
}

pub view WasteList() {
  live rows = bank.listed_in(focus.period).map(row_of)
  live saved = @rows.count(row => row.fate == :saved)
  live expired = @rows.size - @saved
  live title = title_of(@expired, @saved)
  live table =
    data_table.table(@rows, row => "{row.unit}", columns, default_sort: "expired", is_paged: false)

  <section class="panel waste-list" aria-labelledby="list-title">
    <header>
      <h2 id="list-title">{@title}</h2>
      <p>"{focus.period.label()}: {contents_of(@expired, @saved)}"</p>
    </header>
    <data_table.Table
      table={@table}
      label={@title}
      empty="Nothing expired in this period."
      cards={false}
      class="rows"
    >
      view cell(row, field) {
        match field {
          "unit" => <button
            class="link"
            aria-current={focus.selected == row.unit}
            on.click={focus.go_to_trace(row.unit)}
          >
            {words.unit_name(row.unit)}
          </button>
          "expired" => "{date_text(day_of(row.expired))}"
          "verdict" => <span class="fate {row.fate.name}">{row.verdict}</span>
          "swaps" => if row.swaps is some(count) {
            "{count}"
          } else if row.fate.is_waste() {
            "no chain"
          }
          else => "{row.type}"
        }
      }
    </data_table.Table>
  </section>
}
