// The table of acceptable substitutions, with a box to tick for each pair of types.
import ./blood { BloodType, Preset, Substitutions }

pub view SubstitutionTable(
  substitutions: Substitutions,
  own_table: Substitutions?,
  on.change: Substitutions,
) {
  fn set(unit: BloodType, order: BloodType, is_allowed: Bool) {
    var changed = copy substitutions
    changed.set(unit, order, is_allowed)
    on.change(changed)
  }

  <table class="substitutions" aria-label="Acceptable substitutions">
    <thead>
      <tr>
        <th scope="col" rowspan="2">"An order for"</th>
        <th scope="colgroup" colspan={BloodType.all.size}>"accepts a unit of"</th>
      </tr>
      <tr class="types">
        for unit in BloodType.all { <th scope="col">{unit.label}</th> }
      </tr>
    </thead>
    <tbody>
      for order in BloodType.all {
        <tr class="types">
          <th scope="row">{order.label}</th>
          for unit in BloodType.all {
            <td>
              <label>
                <input
                  type="checkbox"
                  aria-label="Give {unit.label} for {order.label}"
                  checked={substitutions.allows(unit, order)}
                  disabled={unit == order}
                  on.change={set(unit, order, checked)}
                />
              </label>
            </td>
          }
        </tr>
      }
    </tbody>
  </table>
  <div class="presets" role="group" aria-label="Ready-made tables, and yours">
    for preset in Preset.all {
      <button
        class="small"
        aria-pressed={substitutions == preset.substitutions()}
        on.click={on.change(preset.substitutions())}
      >
        {preset.label}
      </button>
    }
    <button
      class="small own"
      disabled={own_table is none}
      aria-pressed={own_table == substitutions}
      on.click={if own_table is some(own) { on.change(own) }}
    >
      "Your table"
    </button>
  </div>
}
