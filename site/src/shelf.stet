// The shelf at the cursor, by type and days left. Its rows line up with the chart's lanes.
import icons { Icon }
import ./bank
import ./calendar { time_text }
import ./focus
import ./invent { most_days_left }
import ./lanes { Lane }
import ./stock { Stay }
import ./words

pub view Shelf() {
  live stocked = stock.shelf(bank.stays, focus.cursor)

  <div class="shelf">
    <header>
      <div>
        <h3>"{@stocked.size} on the shelf"</h3>
        <p>{time_text(focus.cursor)}</p>
      </div>
      <button
        class="icon small"
        aria-label={if focus.is_playing { "Pause" } else { "Play" }}
        on.click={focus.toggle_play()}
      >
        <Icon name={if focus.is_playing { icons.pause } else { icons.play }}/>
      </button>
    </header>
    <table aria-label="The shelf, by type and days left">
      <thead>
        <tr>
          <th class="type" scope="col" rowspan="2">"Type"</th>
          <th scope="colgroup" colspan={most_days_left + 1}>"Days left"</th>
          <th scope="col" rowspan="2">"All"</th>
        </tr>
        <tr>
          for days in 0..=most_days_left {
            <th scope="col" tabindex="0" data-tip={words.describe_days_left(days)}>{days}</th>
          }
        </tr>
      </thead>
      <tbody>
        for lane in bank.layout.lanes {
          <Row lane={lane} stays={@stocked.filter(stay => stay.type == lane.type)}/>
        }
      </tbody>
    </table>
  </div>
}

view Row(lane: Lane, stays: List<Stay>) {
  <tr style.--lane-height="{lane.height}px">
    <th class="type" scope="row">{lane.type.label}</th>
    for days in 0..=most_days_left {
      due = stays.filter(stay => stay.days_left(focus.cursor) == days)
      <td class="bags" class.last-day={days == 0}>
        <span class="sr-only">{due.size}</span>
        <div>
          for stay in due key stay.id { <Bag stay={stay}/> }
        </div>
      </td>
    }
    <td class="total" class.none={stays.is_empty()}>{stays.size}</td>
  </tr>
}

view Bag(stay: Stay) {
  live fate = bank.unit_fates[stay.id]

  if @fate.is_traceable() {
    <button
      class="plain bag {@fate.name}"
      aria-label="Trace {words.unit_in_sentence(stay.id)} from the shelf"
      aria-pressed={focus.selected == stay.id}
      data-tip={words.describe_unit(stay, @fate)}
      on.click={focus.select(stay.id)}
    ></button>
  } else {
    <i class="bag {@fate.name}" data-tip={words.describe_unit(stay, @fate)}></i>
  }
}
