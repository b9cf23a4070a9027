// The stock levels, beside what they lead to.
import fields
import extra/data_table
import ./advice { Advice }
import ./blood { BloodType }
import ./by_type { ByType }
import ./choices
import ./comparison { Comparison }
import ./levels { highest_maximum, highest_minimum }

pub view LevelsPanel() {
  <section class="panel levels" aria-labelledby="levels-title">
    <header>
      <h2 id="levels-title">"Stock levels"</h2>
      <p>
        "At each delivery, the bank takes the freshest units of a type until it has its maximum, and declines the rest. If it's still under its minimum, it's topped up."
      </p>
    </header>
    <div class="settings">
      <h3>"Levels"</h3>
      <LevelTable/>
    </div>
    <ByType/>
    <div class="stack whole-year">
      <Comparison/>
      <Advice/>
    </div>
  </section>
}

data Row { type: BloodType }
Row is fields.Fields

const columns = [
  data_table.column("type", "Type", sortable: false),
  data_table.column("minimum", "Minimum", sortable: false, has_data: false),
  data_table.column("maximum", "Maximum", sortable: false, has_data: false),
]

view LevelTable() {
  live table =
    data_table.table(BloodType.all.map(type => Row { type }), row => row.type.name, columns)

  <data_table.Table table={@table} label="Levels" cards={false} class="figures">
    view cell(row, field) {
      match field {
        "minimum" => <MinimumField type={row.type}/>
        "maximum" => <MaximumField type={row.type}/>
        else => "{row.type.label}"
      }
    }
  </data_table.Table>
}

view MinimumField(type: BloodType) {
  live level = choices.setup.levels.of(type)

  <select
    aria-label="Minimum for {type.label}"
    class.set={@level.minimum > 0}
    value={@level.minimum}
    on.change={choices.set_level(type, @level.with_minimum(value))}
  >
    for count in 0..=highest_minimum { <option value={count}>{count}</option> }
  </select>
}

view MaximumField(type: BloodType) {
  live level = choices.setup.levels.of(type)

  <select
    aria-label="Maximum for {type.label}"
    class.set={@level.maximum is not none}
    value={@level.maximum}
    on.change={choices.set_level(type, @level.with_maximum(value))}
  >
    for count in 0..=highest_maximum { <option value={count}>{count}</option> }
    <option value="">"None"</option>
  </select>
}
