// What the reader is looking at: a period, and an hour in it.
import ./calendar { Minute, Month, Period, day, hour }

pub var period = Month.april.period()
pub var is_playing = false
var cursor_time: Minute = midday_of(Month.april.period())

// The cursor can rest on both ends of the chart, where the shelf is the opening or closing stock.
pub live cursor: Minute = @cursor_time.clamp(@period.start(), @period.end())

fn midday_of(days: Period) -> Minute { (days.first + days.last) / 2 * day + 12 * hour }

pub fn show(chosen: Period) {
  @period = chosen
  @is_playing = false
  if not chosen.has(@cursor_time) { @cursor_time = midday_of(chosen) }
}

// Puts the cursor on the hour that a time falls in.
pub fn move_cursor(time: Minute) {
  @cursor_time = time - time.floor_mod(hour)
  @is_playing = false
}

pub fn toggle_play() {
  if not @is_playing and @cursor == @period.end() { @cursor_time = @period.start() }
  @is_playing = not @is_playing
}

task play {
  run while @is_playing

  while @cursor < @period.end() {
    await sleep(50ms)
    @cursor_time = @cursor + hour
  }

  @is_playing = false
}
