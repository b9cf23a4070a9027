// What's drawn over the chart for the selected unit. A chain is a staircase, which follows each
// unit to the order that it would take, and steps across to the unit that this frees.
import ./bank
import ./chains { Swap }
import ./focus
import ./positions { x_of, x_of_order, y_of_order }
import ./year { OrderId, UnitId }

pub view ChainMarks() {
  if focus.selected is some(unit) {
    // The key makes the staircase draw itself afresh for each unit.
    <g class="chain" key={unit}>
      <Halo unit={unit}/>
      if focus.finding is some(:no_chain(tried)) {
        for order in tried { <DeadEnd order={order}/> }
      }
      for i, swap in focus.chain key i { <Stair index={i} swap={swap}/> }
      for i, swap in focus.chain key i { <Badge index={i} swap={swap}/> }
    </g>
  }
}

view Halo(unit: UnitId) {
  live stay = bank.stays[unit]
  live y = bank.layout.unit_y[unit]

  <g class={bank.unit_fates[unit].name}>
    <line class="halo" x1="{x_of(@stay.arrives)}%" x2="{x_of(@stay.leaves)}%" y1={@y} y2={@y}/>
    <line class="core" x1="{x_of(@stay.arrives)}%" x2="{x_of(@stay.leaves)}%" y1={@y} y2={@y}/>
  </g>
}

view DeadEnd(order: OrderId) {
  <circle class="dead-end" cx="{x_of_order(order)}%" cy={y_of_order(order)} r="5"/>
}

view Stair(index: Int, swap: Swap) {
  live x = x_of_order(swap.order)
  live y = bank.layout.unit_y[swap.unit]

  <g class="stair" style.--step={index}>
    // Every unit but the first sets out from the order that it has lost.
    if index > 0 {
      <line
        class="tread"
        x1="{x_of(bank.stays[swap.unit].leaves)}%"
        x2="{@x}%"
        y1={@y}
        y2={@y}
        pathLength="1"
      />
    }
    <line class="riser" x1="{@x}%" x2="{@x}%" y1={@y} y2={y_of_order(swap.order)} pathLength="1"/>
    <circle
      class="landing"
      class.goal={bank.ledger.unit_for[swap.order] is none}
      cx="{@x}%"
      cy={y_of_order(swap.order)}
      r="3.5"
    />
  </g>
}

view Badge(index: Int, swap: Swap) {
  <svg
    class="swap-number"
    x="{x_of_order(swap.order)}%"
    y={bank.layout.unit_y[swap.unit]}
    style.--step={index}
  >
    <circle r="7.5"/>
    <text y="3.6">{index + 1}</text>
  </svg>
}
