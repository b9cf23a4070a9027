// The chart, in which each unit is a line from its arrival to its use or expiry.
import browser
import ./bank
import ./calendar { Minute, day, hour, is_weekend, time_text }
import ./chain_marks { ChainMarks }
import ./focus
import ./lanes { percent_across }
import ./scrolling { ScrollGuard, WayBack }
import ./stock { Stay }
import ./words
import ./year { Order, OrderId, UnitId }

// Past this many days, the marks shrink and the weekends go unshaded.
const most_roomy_days = 70

pub fn x_of(time: Minute) -> F64 { percent_across(focus.window, time) }

// An order sits on the line of the unit that filled it, or else along the top of its own lane.
pub fn y_of_order(id: OrderId) -> Int {
  unit = bank.ledger.unit_for[id] else return bank.layout.missed_y(bank.year.orders[id].type)
  bank.layout.unit_y[unit]
}

pub view Lifelines() {
  var way_back = WayBack()  // It's marked for as long as a drag lasts.
  live in_sight = bank.stays.filter(stay => stay.overlaps(focus.window))

  fn scrub(event: PointerEvent) {
    if @way_back.is_marked() {
      focus.move_cursor(lanes.hour_at(focus.window, event.x / event.width))
    }
  }

  <div class="lane-names" aria-hidden="true">
    for lane in bank.layout.lanes {
      <b style.height="{lane.height}px">{lane.type.label}</b>
    }
  </div>
  <div class="axis" aria-hidden="true">
    // A label that's too near the edge would be cut off.
    for today in lanes.ticks(focus.window) if x_of(today * day) < 93.0 {
      <span style.left="{x_of(today * day)}%">{lanes.tick_label(focus.window, today)}</span>
    }
  </div>
  <CursorSlider/>
  <svg
    class="lifelines"
    class.crowded={focus.window.days() > most_roomy_days}
    height={bank.layout.height}
    role="img"
    aria-label="The lifelines of {@in_sight.size.with_noun("unit", "units")}"
    on.pointerdown={
      if event.button == 0 { @way_back.mark() } else { @way_back.forget() }
      scrub(event)
    }
    on.pointermove={scrub(event)}
    on.pointerup={@way_back.forget()}
    on.pointercancel={
      @way_back.go_back()
      @way_back.forget()
    }
  >
    <Backdrop/>
    <g class="marks" class.dimmed={focus.finding is not none}>
      for stay in @in_sight key stay.id { <Lifeline stay={stay}/> }
      for id, order in bank.year.orders key id {
        if focus.window.has(order.time) { <OrderMark id={id} order={order}/> }
      }
    </g>
    <Margins/>
    <ChainMarks/>
    <line class="cursor" x1="{x_of(focus.cursor)}%" x2="{x_of(focus.cursor)}%" y2="100%"/>
  </svg>
}

view CursorSlider() {
  var way_back = WayBack()

  <ScrollGuard on.land={@way_back.mark()} on.scroll={@way_back.go_back()}>
    <input
      class="cursor-slider"
      type="range"
      aria-label="Cursor"
      aria-valuetext={time_text(focus.cursor)}
      min={focus.window.start() / hour}
      max={focus.window.end() / hour}
      value={focus.cursor / hour}
      on.input={focus.move_cursor(value * hour)}
    />
  </ScrollGuard>
}

view Backdrop() {
  if focus.window.days() <= most_roomy_days {
    for today in focus.window.first..=focus.window.last {
      if is_weekend(today) {
        <rect
          class="weekend"
          x="{x_of(today * day)}%"
          width="{100.0 / F64(focus.window.days())}%"
          height="100%"
        />
      }
    }
  }
  for today in lanes.ticks(focus.window) {
    <line class="rule" x1="{x_of(today * day)}%" x2="{x_of(today * day)}%" y2="100%"/>
  }
  for lane in bank.layout.lanes {
    <line class="rule" x2="100%" y1={F64(lane.top) + 0.5} y2={F64(lane.top) + 0.5}/>
  }
}

// These veil the days that are drawn only for the selection's sake.
view Margins() {
  <rect class="margin" width="{x_of(focus.period.start())}%" height="100%"/>
  <rect
    class="margin"
    x="{x_of(focus.period.end())}%"
    width="{100.0 - x_of(focus.period.end())}%"
    height="100%"
  />
}

view Lifeline(stay: Stay) {
  live fate = bank.unit_fates[stay.id]
  live y = bank.layout.unit_y[stay.id]

  <g class="unit {@fate.name}" data-unit={stay.id} data-tip={words.describe_unit(stay, @fate)}>
    if stay.is_issued {
      <line class="unspent" x1="{x_of(stay.leaves)}%" x2="{x_of(stay.expires)}%" y1={@y} y2={@y}/>
    }
    <line class="life" x1="{x_of(stay.arrives)}%" x2="{x_of(stay.leaves)}%" y1={@y} y2={@y}/>
    if @fate.is_waste() {
      <line
        class="expiry"
        x1="{x_of(stay.expires)}%"
        x2="{x_of(stay.expires)}%"
        y1={@y - 3}
        y2={@y + 3}
      />
    }
    if @fate.is_traceable() {
      <rect
        class="target"
        role="presentation"
        x="{x_of(stay.arrives)}%"
        width="{x_of(stay.leaves) - x_of(stay.arrives)}%"
        y={F64(@y) - 3.5}
        height="7"
        on.pointerdown={event.stop_propagation()}
        on.click={focus.select(stay.id)}
      />
    }
  </g>
}

view OrderMark(id: OrderId, order: Order) {
  live filler = bank.ledger.unit_for[id]

  <circle
    class="order"
    class.missed={@filler is none}
    class.swapped={@filler != bank.original.unit_for[id]}
    class.substituted={@filler is some(unit) and bank.year.units[unit].type != order.type}
    cx="{x_of(order.time)}%"
    cy={y_of_order(id)}
    r="2.6"
    data-order={id}
    data-tip={words.describe_order(id, order, @filler)}
  />
  if @filler is some(unit) and bank.unit_fates[unit] == :saved {
    <SavedDot order={id} unit={unit}/>
  }
}

// Has the dot of a saved unit's order select that unit. No other dot may have a handler, since a
// phone moves a tap to the nearest thing that has one, and taps near a thick line would go astray.
view SavedDot(order: OrderId, unit: UnitId) {
  fn listen() {
    dot = document.element("circle[data-order='{order}']")
    dot.on_pointerdown(event => event.stop_propagation())
    dot.on_click(_ => focus.select(unit))
  }

  <g class="saved-dot" key={unit} on.mount={listen()}></g>
}

pub view Legend() {
  <ul class="legend">
    <li><i class="key issued"></i>"Issued"</li>
    <li><i class="key issued substituted"></i>"Substituted"</li>
    <li><i class="key unspent"></i>"Life left"</li>
    <li><i class="key avoidable"></i>"Avoidable waste"</li>
    <li><i class="key oversupply"></i>"Oversupply"</li>
    if bank.year_tally.saved > 0 { <li><i class="key saved"></i>"Saved or swapped"</li> }
    <li><i class="key missed"></i>"Missed order"</li>
  </ul>
}
