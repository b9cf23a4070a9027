// Tells the selected unit's story, and what the search for a chain found.
import icons { Icon }
import ./bank
import ./browsing { Browse }
import ./calendar { time_text }
import ./chains { Swap, trace_unit }
import ./choices
import ./consequences
import ./focus
import ./save_period { SavePeriod }
import ./words
import ./year { UnitId }

pub view TracePanel() {
  <section id="trace" class="panel trace" aria-label="The selected unit" tabindex="-1">
    // This comes before the story, whose length varies, so that "Next" doesn't move.
    <Browse/>
    <div class="story" aria-live="polite">
      if focus.selected is some(unit) {
        <Heading unit={unit}/>
        match focus.finding {
          some(:chain(swaps)) => <Chain unit={unit} swaps={swaps}/>
          some(:no_chain(tried)) if had_chain(unit) => <LostChain tried={tried.size}/>
          some(:no_chain(tried)) => <NoChain unit={unit} tried={tried.size}/>
          none => <Saved unit={unit}/>
        }
      } else {
        <Invitation/>
      }
    </div>
    <footer>
      if focus.selected is not none {
        <p class="hint">"Select any thick line to trace another unit."</p>
      }
      <SavePeriod/>
    </footer>
  </section>
}

view Invitation() {
  <h2>"Could it have been saved?"</h2>
  <p>
    "Each line is a unit, from its arrival to its use. The thick ones expired instead. Select one to look for a chain of swaps."
  </p>
  <p>
    "In a chain, the wasted unit takes over an order that another unit filled. That frees the other unit for a second order, and so on, until one of them reaches an order that was missed."
  </p>
  <p>
    <b class="avoidable">"Avoidable waste"</b>
    " is the most units that could all have been saved together, with hindsight. The rest is "
    <b class="oversupply">"oversupply"</b>"."
  </p>
}

view Heading(unit: UnitId) {
  live stay = bank.stays[unit]
  live fate = bank.unit_fates[unit]

  <header>
    <h2>"{words.unit_name(unit)}, {@stay.type.label}"</h2>
    <span class="verdict {@fate.name}">{@fate.label}</span>
    <button class="ghost icon small" aria-label="Clear the selection" on.click={focus.select(none)}>
      <Icon name={icons.x}/>
    </button>
  </header>
  <dl class="dates">
    <dt>"Arrived"</dt>
    <dd>{time_text(@stay.arrives)}</dd>
    <dt>
      if @stay.is_issued { "Issued" } else { "Expired" }
    </dt>
    <dd>{time_text(@stay.leaves)}</dd>
  </dl>
}

view Chain(unit: UnitId, swaps: List<Swap>) {
  <h3>"{swaps.size.with_noun("swap", "swaps")} would have saved it"</h3>
  <ol class="swaps">
    for i, swap in swaps key i { <SwapInWords number={i + 1} swap={swap}/> }
  </ol>
  if bank.unit_fates[unit] == :oversupply {
    <p class="rivalry">
      "It still counts as oversupply, since other expired units need the same missed orders. Save this one, and one of those can't be saved."
    </p>
  }
  <button class="primary" on.click={choices.save([unit])}>"Make the swaps"</button>
}

view Saved(unit: UnitId) {
  if bank.ledger.order_for[unit] is some(id) {
    order = bank.year.orders[id]
    <h3>"Saved"</h3>
    <p class="reason">
      "It now fills the {words.order_name(order)}. One order fewer is missed, and every order that was filled still is."
    </p>
    <Progress/>
    <Consequence unit={unit}/>
    <button on.click={choices.take_back(unit)}>"Take back its swaps"</button>
  }
}

view Consequence(unit: UnitId) {
  live found = consequences.of_taking_back(bank.original, choices.current, unit)
  live order = bank.year.orders[@found.missed]

  <p class="consequence">
    "Taking it back changes {@found.changed.with_noun("order", "orders")}, and the {words.order_name(@order)} is missed again."
  </p>
  if @found.is_crossed {
    <p class="crossing">"Other swaps have crossed its chain, so this won't simply reverse it."</p>
  }
}

view Progress() {
  live saved = bank.year_tally.saved
  live possible = @saved + bank.year_tally.avoidable

  <label class="score">
    "{@saved} saved, of a possible {@possible} this year"
    <progress value={@saved} max={@possible}></progress>
  </label>
}

view SwapInWords(number: Int, swap: Swap) {
  live order = bank.year.orders[swap.order]

  <li>
    <span class="numeral" aria-hidden="true">{number}</span>
    <p>
      <b>"{words.unit_name(swap.unit)} ({bank.year.units[swap.unit].type.label})"</b>
      if bank.ledger.unit_for[swap.order] is some(freed) {
        " takes the {words.order_name(@order)}, which frees {words.unit_in_sentence(freed)}."
      } else {
        " fills the "
        <b class="missed">"missed {words.order_kind(@order)}"</b>
        " {words.order_time(@order)}."
      }
    </p>
  </li>
}

// Only a saved unit is ever wasted again, so one that's unused now was unused in the year as it
// happened.
fn had_chain(unit: UnitId) -> Bool { trace_unit(bank.original, unit) is :chain(_) }

view LostChain(tried: Int) {
  <h3>"Your swaps have left it no chain"</h3>
  <p class="reason">
    "It could have been saved in the year as it happened. Swaps that start from it now reach {tried.with_noun("order", "orders")}, but none that's still missed. Those in view are ringed."
  </p>
}

// The unit might still stand in for one that outlasts the year, so this says no more than the
// search has shown.
view NoChain(unit: UnitId, tried: Int) {
  <h3>"No swaps lead from it to a missed order"</h3>
  if tried == 0 {
    <p class="reason">
      "No order that accepts {bank.year.units[unit].type.label} came while it was in date."
    </p>
  } else {
    <p class="reason">
      "Swaps that start from it can reach {tried.with_noun("order", "orders")}, but none that was missed. Those in view are ringed. Using it would only have left another unit unused."
    </p>
  }
}
