// The whole year by weeks, with waste above the line and missed orders below it. It's also where
// the period is chosen.
import widgets/range_slider { Range }
import ./bank
import ./calendar { Month, Period, days_in_year, whole_year }
import ./focus
import ./lanes { percent_across }
import ./scrolling { ScrollGuard, WayBack }
import ./tally { Tally }
import ./words

// A press that moves no further than this many pixels is a click.
const click_slop = 4.0

pub view YearStrip() {
  <section class="panel year" aria-label="The year by weeks">
    <div class="year-key" aria-hidden="true">
      <span>"Expired ↑"</span>
      <span>"Missed ↓"</span>
    </div>
    <div class="strip">
      <Weeks/>
      <Thumbs/>
    </div>
    <button
      class="ghost small"
      aria-pressed={focus.period == whole_year}
      on.click={focus.show(whole_year)}
    >
      "All year"
    </button>
    <div class="months">
      for month in Month.all {
        <button
          class="ghost small"
          style.flex-grow={month.days}
          aria-label={month.label}
          aria-pressed={focus.period == month.period()}
          on.click={focus.show(month.period())}
        >
          <span class="wide-only">{month.short}</span>
          <span class="narrow-only">{month.short.first_bytes(1)}</span>
        </button>
      }
    </div>
  </section>
}

data Drag { pointer: Int, from_x: F64, has_moved: Bool = false }

fn day_at(x: F64, width: F64) -> Int {
  (x / width * F64(days_in_year)).floor().to_int_clamped(0, days_in_year - 1)
}

view Weeks() {
  var drag: Drag? = none
  var way_back = WayBack()
  live tallies = calendar.weeks().map(week => (week, bank.tally_of(week)))
  live tallest =
    @tallies.map(((_, counts)) => max(counts.expired() + counts.saved, counts.missed)).max() else 0

  fn press(event: PointerEvent) {
    is_second_finger = @drag is some(held) and held.pointer != event.id
    if event.button == 0 and not is_second_finger {
      @drag = Drag { pointer: event.id, from_x: event.x }
      @way_back.mark()
    }
  }

  fn move(event: PointerEvent) {
    held = @drag else return
    if held.pointer != event.id { return }
    if not held.has_moved and (event.x - held.from_x).abs() <= click_slop { return }
    focus.show(Period.between(day_at(held.from_x, event.width), day_at(event.x, event.width)))
    @drag = Drag { ..held, has_moved: true }
  }

  fn lift(event: PointerEvent) {
    if @drag?.pointer != event.id { return }
    held = @drag.take() else return
    if not held.has_moved { focus.show(calendar.week_of(day_at(event.x, event.width))) }
  }

  fn cancel() {
    if @drag.take() is not none { @way_back.go_back() }
  }

  <svg
    class="weeks"
    role="img"
    aria-label="Expired units and missed orders in each week. Drag across it to choose a period."
    on.pointerdown={press(event)}
    on.pointermove={move(event)}
    on.pointerup={lift(event)}
    on.pointercancel={cancel()}
  >
    <rect
      class="chosen"
      x="{left_of(focus.period)}%"
      width="{width_of(focus.period)}%"
      height="100%"
      rx="3"
    />
    for i, (week, counts) in @tallies key i {
      <Week week={week} counts={counts} scale={45.0 / F64(max(@tallest, 1))}/>
    }
  </svg>
}

fn left_of(period: Period) -> F64 { percent_across(whole_year, period.start()) }

fn width_of(period: Period) -> F64 { percent_across(whole_year, period.end()) - left_of(period) }

// `scale` is the height of one unit or order, as a percentage of the strip's.
view Week(week: Period, counts: Tally, scale: F64) {
  live saved = F64(counts.saved) * scale
  live avoidable = F64(counts.avoidable) * scale
  live oversupply = F64(counts.oversupply) * scale

  <svg
    class="week"
    x="{left_of(week)}%"
    width="{width_of(week)}%"
    data-tip={words.describe_period(week, counts)}
  >
    <rect class="saved" x="12%" width="76%" y="{46.0 - @saved}%" height="{@saved}%"/>
    <rect
      class="avoidable"
      x="12%"
      width="76%"
      y="{46.0 - @saved - @avoidable}%"
      height="{@avoidable}%"
    />
    <rect
      class="oversupply"
      x="12%"
      width="76%"
      y="{46.0 - @saved - @avoidable - @oversupply}%"
      height="{@oversupply}%"
    />
    <rect class="missed" x="12%" width="76%" y="54%" height="{F64(counts.missed) * scale}%"/>
  </svg>
}

fn range_of(period: Period) -> Range { Range { low: period.first, high: period.last } }

// The slider adjusts either end of the period, and works from the keyboard.
view Thumbs() {
  var range = range_of(focus.period)
  var way_back = WayBack()

  task follow_period {
    restart on focus.period

    @range = range_of(focus.period)
  }

  fn put_back() {
    @way_back.go_back()
    @range = range_of(focus.period)
  }

  <ScrollGuard on.land={@way_back.mark()} on.scroll={put_back()}>
    <range_slider.Slider
      class="thumbs"
      aria-label="Period"
      low_label="First day"
      high_label="Last day"
      max={days_in_year - 1}
      value={edit @range}
      on.input={focus.show(Period.between(@range.low, @range.high))}
    />
  </ScrollGuard>
}
