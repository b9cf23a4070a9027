// The chart, in which each unit is a line from its arrival to its use or expiry.
import browser
import ./bank
import ./calendar { day, hour, is_weekend, time_text }
import ./chain_marks { ChainMarks }
import ./focus
import ./lanes
import ./positions { x_of, y_of_order }
import ./scrolling { ScrollGuard, WayBack }
import ./stock { Stay }
import ./words
import ./year { Order, OrderId, UnitId }

// Past this many days, the marks shrink and the weekends go unshaded.
const most_roomy_days = 70

pub view Lifelines() {
  var way_back = WayBack()  // It's marked for as long as a drag lasts.
  live in_sight = bank.stays.filter(stay => stay.overlaps(focus.window))

  fn scrub(event: PointerEvent) {
    if @way_back.is_marked() {
      focus.move_cursor(lanes.hour_at(focus.window, event.x / event.width))
    }
  }

  <div class="lane-names" aria-hidden="true">
    for lane in bank.layout.lanes {
      <b style.height="{lane.height}px">{lane.type.label}</b>
    }
  </div>
  <div class="axis" aria-hidden="true">
    // A label that's too near the edge would be cut off.
    for today in lanes.ticks(focus.window) if x_of(today * day) < 93.0 {
      <span style.left="{x_of(today * day)}%">{lanes.tick_label(focus.window, today)}</span>
    }
  </div>
  <CursorSlider/>
  <svg
    class="lifelines"
    class.crowded={focus.window.days() > most_roomy_days}
    height={bank.layout.height}
    role="img"
    aria-label="The lifelines of {@in_sight.size.with_noun("unit", "units")}"
    on.pointerdown={
      if event.button == 0 { @way_back.mark() } else { @way_back.forget() }
      scrub(event)
    }
    on.pointermove={scrub(event)}
    on.pointerup={@way_back.forget()}
    on.pointercancel={
      @way_back.go_back()
      @way_back.forget()
    }
  >
    <Backdrop/>
    <g class="marks" class.dimmed={focus.finding is not none}>
      for stay in @in_sight key stay.id { <Lifeline stay={stay}/> }
      for id, order in bank.year.orders key id {
        if focus.window.has(order.time) { <OrderMark id={id} order={order}/> }
      }
    </g>
    <Margins/>
    <ChainMarks/>
    <line class="cursor" x1="{x_of(focus.cursor)}%" x2="{x_of(focus.cursor)}%" y2="100%"/>
  </svg>
}

view CursorSlider() {
  var way_back = WayBack()

  <ScrollGuard on.land={@way_back.mark()} on.scroll={@way_back.go_back()}>
    <input
      class="cursor-slider"
      type="range"
      aria-label="Cursor"
      aria-valuetext={time_text(focus.cursor)}
      min={focus.window.start() / hour}
      max={focus.window.end() / hour}
      value={focus.cursor / hour}
      on.input={focus.move_cursor(value * hour)}
    />
  </ScrollGuard>
}

view Backdrop() {
  if focus.window.days() <= most_roomy_days {
    for today in focus.window.first..=focus.window.last {
      if is_weekend(today) {
        <rect
          class="weekend"
          x="{x_of(today * day)}%"
          width="{100.0 / F64(focus.window.days())}%"
          height="100%"
        />
      }
    }
  }
  for today in lanes.ticks(focus.window) {
    <line class="rule" x1="{x_of(today * day)}%" x2="{x_of(today * day)}%" y2="100%"/>
  }
  for lane in bank.layout.lanes {
    <line class="rule" x2="100%" y1={F64(lane.top) + 0.5} y2={F64(lane.top) + 0.5}/>
  }
}

// These veil the days that are drawn only for the selection's sake.
view Margins() {
  <rect class="margin" width="{x_of(focus.period.start())}%" height="100%"/>
  <rect
    class="margin"
    x="{x_of(focus.period.end())}%"
    width="{100.0 - x_of(focus.period.end())}%"
    height="100%"
  />
}

view Lifeline(stay: Stay) {
  live fate = bank.unit_fates[stay.id]
  live y = bank.layout.unit_y[stay.id]

  <g class="unit {@fate.name}" data-unit={stay.id} data-tip={words.describe_unit(stay, @fate)}>
    if stay.is_issued {
      <line class="unspent" x1="{x_of(stay.leaves)}%" x2="{x_of(stay.expires)}%" y1={@y} y2={@y}/>
    }
    <line class="life" x1="{x_of(stay.arrives)}%" x2="{x_of(stay.leaves)}%" y1={@y} y2={@y}/>
    if @fate.is_waste() {
      <line
        class="expiry"
        x1="{x_of(stay.expires)}%"
        x2="{x_of(stay.expires)}%"
        y1={@y - 3}
        y2={@y + 3}
      />
    }
    if @fate.is_traceable() {
      <rect
        class="target"
        role="presentation"
        x="{x_of(stay.arrives)}%"
        width="{x_of(stay.leaves) - x_of(stay.arrives)}%"
        y={F64(@y) - 3.5}
        height="7"
        on.pointerdown={event.stop_propagation()}
        on.click={focus.select(stay.id)}
      />
    }
  </g>
}

view OrderMark(id: OrderId, order: Order) {
  live filler = bank.ledger.unit_for[id]

  <circle
    class="order"
    class.missed={@filler is none}
    class.swapped={@filler != bank.original.unit_for[id]}
    class.substituted={@filler is some(unit) and bank.year.units[unit].type != order.type}
    cx="{x_of(order.time)}%"
    cy={y_of_order(id)}
    r="2.6"
    data-order={id}
    data-tip={words.describe_order(id, order, @filler)}
  >
    if @filler is some(unit) and bank.unit_fates[unit] == :saved {
      <SelectOnClick key={unit} unit={unit}/>
    }
  </circle>
}

// Makes the dot that it's inside select this unit, for as long as it's there.
//
// The dot can't have the handlers in its markup. If every dot had them, a phone would send taps
// near a thick line astray, since it moves a tap to the nearest thing that has one. And if a saved
// unit's dot were a different element, it wouldn't slide to its line when the swaps are made.
view SelectOnClick(unit: UnitId) {
  fn listen(dot: Element) {
    dot.on_pointerdown(event => event.stop_propagation())
    dot.on_click(_ => focus.select(unit))
  }

  // This draws nothing, and is here to own the listeners: Stet removes them when it goes.
  <desc
    class="selects"
    on.mount={listen(element.parent_element else panic("it's inside a dot"))}
  ></desc>
}

pub view Legend() {
  <ul class="legend">
    <li><i class="key issued"></i>"Issued"</li>
    <li><i class="key issued substituted"></i>"Substituted"</li>
    <li><i class="key unspent"></i>"Life left"</li>
    <li><i class="key avoidable"></i>"Avoidable waste"</li>
    <li><i class="key oversupply"></i>"Oversupply"</li>
    if bank.year_tally.saved > 0 { <li><i class="key saved"></i>"Saved or swapped"</li> }
    <li><i class="key missed"></i>"Missed order"</li>
  </ul>
}
