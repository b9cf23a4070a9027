// The buttons that go on to the next avoidable unit, and that fit the period to the selected one.
import browser
import icons { Icon }
import page
import ./bank
import ./focus

fn browse_top() -> F64 {
  page.rect(".browse")?.y else panic("these buttons are always drawn")
}

// "Next" has to stay under the pointer, however often it's pressed.
pub view Browse() {
  var slack = 0.0

  // On a narrow screen the chart is above it, and may gain or lose a line. The page scrolls by as
  // much, and a margin makes up for what it can't, as when it's already at the top.
  action select_next() {
    queue if running

    top = browse_top()
    focus.select_next_avoidable()
    @slack = 0.0
    await next_draw()
    window.scroll_by(top: browse_top() - top, behavior: :instant)
    @slack = top - browse_top()
  }

  <div class="browse" style.margin-top="{@slack}px">
    <button class="small" disabled={bank.year_tally.avoidable == 0} on.click={select_next()}>
      "Next avoidable unit" <Icon name={icons.arrow_right}/>
    </button>
    if focus.traced_days is some(days) {
      <button class="ghost small" disabled={focus.period == days} on.click={focus.show(days)}>
        <Icon name={icons.zoom_in}/> "Zoom to fit"
      </button>
    }
  </div>
}
