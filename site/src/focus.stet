// What the reader is looking at: a period, an hour and perhaps a wasted unit.
import ./bank
import ./calendar { Minute, Month, Period, day, day_of, hour, whole_year }
import ./chains { Finding, Swap, trace_unit }
import ./example
import ./year { Unit, UnitId }

// The same id can stand for another unit once the setup has changed, so this has the unit too.
data Pick { id: UnitId, unit: Unit }

// The page opens on a chain, in the month when its unit expired.
var pick: Pick? = pick_of(example.clearest(bank.ledger, bank.avoidable_in(whole_year)))
pub var period = month_of_expiry(@pick?.id)
pub var is_playing = false
var cursor_time: Minute = midday_of(@period)

pub live selected: UnitId? = if @pick is some(pick) and is_traceable(pick) { pick.id } else { none }
pub live finding: Finding? = find(@selected)
pub live chain: List<Swap> = if @finding is some(:chain(swaps)) { swaps } else { [] }

// The days that the selected unit and its chain take up.
pub live traced_days: Period? = @selected.map(unit => days_of(unit, @chain))

// The chart shows the period, and any further days that the selection needs.
pub live window: Period = @period.joined(@traced_days else @period)

// The cursor can rest on both ends of the chart, where the shelf is the opening or closing stock.
pub live cursor: Minute = @cursor_time.clamp(@window.start(), @window.end())

fn midday_of(days: Period) -> Minute { (days.first + days.last) / 2 * day + 12 * hour }

fn pick_of(id: UnitId?) -> Pick? { id.map(it => Pick { id: it, unit: bank.year.units[it] }) }

fn is_traceable(picked: Pick) -> Bool {
  bank.year.units.get(picked.id) == picked.unit and bank.unit_fates[picked.id].is_traceable()
}

fn find(unit: UnitId?) -> Finding? {
  id = try unit
  if bank.ledger.is_unused(id) { trace_unit(bank.ledger, id) } else { none }
}

fn days_of(id: UnitId, swaps: [Swap]) -> Period {
  unit = bank.year.units[id]
  var days = Period.between(day_of(unit.arrives), day_of(unit.expires))
  for swap in swaps {
    // The extra day keeps the swap's number from being cut off at the chart's edge.
    today = day_of(bank.year.orders[swap.order].time)
    days = days.joined(Period.between(today, today + 1))
  }

  days
}

fn month_of_expiry(unit: UnitId?) -> Period {
  id = unit else return Month.january.period()
  calendar.month_of(day_of(bank.stays[id].expires)).period()
}

// The selection stays only if some of its line is in the new period.
pub fn show(chosen: Period) {
  @period = chosen
  @is_playing = false
  if not chosen.has(@cursor_time) { @cursor_time = midday_of(chosen) }
  if not (@selected is some(unit) and bank.stays[unit].overlaps(chosen)) { @pick = none }
}

// All that a drag can change, so that scrolling.stet can put it back.
pub type Bookmark { pick: Pick?, period: Period, cursor_time: Minute, is_playing: Bool }

pub fn bookmark() -> Bookmark {
  Bookmark { pick: @pick, period: @period, cursor_time: @cursor_time, is_playing: @is_playing }
}

pub fn return_to(earlier: Bookmark) {
  @pick = earlier.pick
  @period = earlier.period
  @cursor_time = earlier.cursor_time
  @is_playing = earlier.is_playing
}

pub fn select(unit: UnitId?) { @pick = pick_of(unit) }

// Selects a unit from a list, and takes the reader to its panel, which may be far away.
pub fn go_to_trace(unit: UnitId) {
  select(unit)
  Window.focus("trace")
  Window.scroll_into_view("trace")
}

// Selects the avoidable unit that expires next, starting over at the year's end, and goes to its
// month if it's outside the period.
pub fn select_next_avoidable() {
  claim never uses Storage

  after = if @selected is some(unit) {
    (bank.stays[unit].expires, Int(unit))
  } else {
    (@period.start(), -1)
  }

  all = bank.avoidable_in(whole_year)
  next = all.first_where(unit => (bank.stays[unit].expires, Int(unit)) > after)
    else all.first()
    else return
  if not @period.has(bank.stays[next].expires) { show(month_of_expiry(next)) }
  select(next)
}

// Puts the cursor on the hour that a time falls in.
pub fn move_cursor(time: Minute) {
  @cursor_time = time - time.floor_mod(hour)
  @is_playing = false
}

pub fn toggle_play() {
  if not @is_playing and @cursor == @window.end() { @cursor_time = @window.start() }
  @is_playing = not @is_playing
}

// A long period takes bigger steps, so that it plays in about as long as a month does.
task play {
  run while @is_playing

  while @cursor < @window.end() {
    await sleep(50ms)
    @cursor_time = @cursor + hour * max(1, @window.days() / 30)
  }

  @is_playing = false
}
