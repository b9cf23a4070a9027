// The settings that the year is played under, beside the totals that they lead to.
import icons { Icon }
import ./bank
import ./choices
import ./invent { least_supply, most_supply }
import ./kept { Setup }
import ./scrolling { ScrollGuard }
import ./substitution_table { SubstitutionTable }

pub view SetupPanel() {
  live setup = choices.setup

  <section class="panel setup" aria-labelledby="setup-title">
    <header>
      <h2 id="setup-title">"Change the rules"</h2>
      <p>"Each change replays the whole year, and its totals are shown here."</p>
    </header>
    <div class="stack">
      <SubstitutionTable
        substitutions={@setup.substitutions}
        own_table={choices.own_table}
        on.change={choices.set_up(Setup { ..@setup, substitutions: value })}
      />
    </div>
    <div class="stack levers">
      <Outcome/>
      <Percentage
        label="Supply"
        hint="Deliveries, against what the wards order in a typical year."
        percent={@setup.supply}
        least={least_supply}
        most={most_supply}
        on.change={choices.set_up(Setup { ..@setup, supply: value })}
      />
      <Percentage
        label="Hasty issues"
        hint="Orders that are handed the freshest unit, and not the oldest."
        percent={@setup.haste}
        least={0}
        most={100}
        on.change={choices.set_up(Setup { ..@setup, haste: value })}
      />
      <div class="years">
        <button class="small" on.click={choices.set_up(Setup { ..@setup, seed: @setup.seed +% 1 })}>
          <Icon name={icons.dices}/> "Another year"
        </button>
        <button class="ghost small" disabled={choices.is_untouched} on.click={choices.start_over()}>
          "Start over"
        </button>
      </div>
    </div>
  </section>
}

view Outcome() {
  live counts = bank.year_tally

  <dl class="outcome" aria-label="The whole year" aria-live="polite">
    <div class="avoidable"><dt>"Avoidable"</dt><dd>{@counts.avoidable.with_commas()}</dd></div>
    <div class="oversupply"><dt>"Oversupply"</dt><dd>{@counts.oversupply.with_commas()}</dd></div>
    <div class="missed"><dt>"Missed"</dt><dd>{@counts.missed.with_commas()}</dd></div>
  </dl>
}

// The figure follows the thumb, but the change is only sent when it's let go, as one step to undo.
view Percentage(label: Str, hint: Str, percent: Int, least: Int, most: Int, on.change: Int) {
  var shown = percent

  task follow_percent {
    restart on percent

    @shown = percent
  }

  <ScrollGuard on.scroll={@shown = percent}>
    <label>
      <span class="lever">{label} <b>"{@shown}%"</b></span>
      <input
        type="range"
        aria-label={label}
        min={least}
        max={most}
        step="5"
        value={edit @shown}
        on.change={on.change(@shown)}
      />
      <small>{hint}</small>
    </label>
  </ScrollGuard>
}
