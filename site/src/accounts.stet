// The figures for the chosen period.
import icons { Icon }
import ./bank
import ./calendar { days_in_year }
import ./choices
import ./focus
import ./stock

pub view PeriodHeading() {
  <div class="heading">
    <button
      class="ghost icon small"
      aria-label="Earlier"
      disabled={focus.period.first == 0}
      on.click={focus.show(focus.period.step(false))}
    >
      <Icon name={icons.chevron_left}/>
    </button>
    <button
      class="ghost icon small"
      aria-label="Later"
      disabled={focus.period.last == days_in_year - 1}
      on.click={focus.show(focus.period.step(true))}
    >
      <Icon name={icons.chevron_right}/>
    </button>
    <h2 id="period">{focus.period.label()}</h2>
  </div>
}

pub view WasteSplit() {
  live counts = bank.tally_of(focus.period)

  <div class="waste-split">
    <div class="bar" aria-hidden="true">
      <i class="saved" style.flex-grow={@counts.saved}></i>
      <i class="avoidable" style.flex-grow={@counts.avoidable}></i>
      <i class="oversupply" style.flex-grow={@counts.oversupply}></i>
    </div>
    if @counts.saved > 0 {
      <p
        class="saved"
        tabindex="0"
        data-tip="These would have expired, but your swaps put them to use."
      >
        <b>{@counts.saved.with_commas()}</b>" saved"
      </p>
    }
    <p
      class="avoidable"
      tabindex="0"
      data-tip="With hindsight, every one of these could have filled a missed order."
    >
      <b>{@counts.avoidable.with_commas()}</b>" avoidable"
    </p>
    <p
      class="oversupply"
      tabindex="0"
      data-tip="The best plan for filling missed orders has no use for these."
    >
      <b>{@counts.oversupply.with_commas()}</b>" oversupply"
    </p>
    <p class="missed" tabindex="0" data-tip={why_missed(choices.steps_have_take_back)}>
      <b>{@counts.missed.with_commas()}</b>" missed"
    </p>
  </div>
}

// An order that's missed again may come while another unit's swaps keep an acceptable one waiting.
fn why_missed(steps_have_take_back: Bool) -> Str {
  if not steps_have_take_back {
    return "Nothing acceptable was on the shelf when these orders came."
  }

  "Before any swaps, nothing acceptable was on the shelf when these orders came. Your swaps may now be holding a unit for a later order."
}

pub view StockBalance() {
  live balance = stock.balance(bank.stays, focus.period)

  <p class="balance">
    <b>{@balance.opening.with_commas()}</b>" opening + "
    <b>{@balance.arrivals.with_commas()}</b>" arrived = "
    <b>{@balance.issues.with_commas()}</b>" issued + "
    <b>{@balance.expiries.with_commas()}</b>" expired + "
    <b>{@balance.closing.with_commas()}</b>" closing"
  </p>
}
