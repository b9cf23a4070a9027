// What the chart's tips say, as a table, for a reader who has no pointer to rest on a mark.
import fields
import icons { Icon }
import extra/data_table
import ./bank
import ./calendar { Minute }
import ./focus
import ./words
import ./year { UnitId }

data Row { id: Text, time: Minute, told: Text, traceable: UnitId? = none }
Row is fields.Fields

const columns = [data_table.column("told", "Units and orders, as they came", sortable: false)]

fn rows_in_sight() -> List<Row> {
  var rows = List<Row>()
  for stay in bank.stays {
    if not stay.overlaps(focus.window) { continue }
    fate = bank.unit_fates[stay.id]
    rows.push(Row {
      id: "unit {stay.id}",
      time: stay.arrives,
      told: words.describe_unit(stay, fate),
      traceable: if fate.is_traceable() { stay.id } else { none },
    })
  }

  for id, order in bank.year.orders {
    if not focus.window.has(order.time) { continue }
    told = words.describe_order(id, order, bank.ledger.unit_for[id])
    rows.push(Row { id: "order {id}", time: order.time, told })
  }

  rows.sorted_by(row => row.time)
}

pub view Transcript() {
  var is_open = false

  <section class="panel stack transcript">
    <button class="ghost" aria-expanded={@is_open} on.click={@is_open = not @is_open}>
      <Icon name={if @is_open { icons.chevron_down } else { icons.chevron_right }}/>
      "The chart in words"
    </button>
    if @is_open { <Rows/> }
  </section>
}

view Rows() {
  live rows = rows_in_sight()
  live table = data_table.table(@rows, row => row.id, columns)

  <div class="stack">
    <data_table.Search table={@table} label="Find a unit or an order"/>
    <data_table.Table table={@table} label="Units and orders" cards={false} class="rows">
      view cell(row, _) {
        <span class="told">{row.told}</span>
        if row.traceable is some(unit) {
          " "
          <button
            class="link"
            aria-label="Trace {words.unit_in_sentence(unit)}"
            on.click={focus.go_to_trace(unit)}
          >
            "Trace"
          </button>
        }
      }
    </data_table.Table>
    <data_table.Footer table={@table}/>
  </div>
}
