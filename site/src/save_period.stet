// The button that saves all of the chosen period's avoidable units, as one change to undo.
import ./bank
import ./choices
import ./focus

pub view SavePeriod() {
  live units = bank.avoidable_in(focus.period)

  <button class="small save-period" disabled={@units.is_empty()} on.click={choices.save(@units)}>
    if @units.is_empty() {
      "No avoidable waste in this period"
    } else {
      "Save this period's {@units.size.with_noun("avoidable unit", "avoidable units")}"
    }
  </button>
}
