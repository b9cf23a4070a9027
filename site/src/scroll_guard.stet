// Keeps a scroll from moving the slider that it starts on.
//
// A slider jumps to a finger as soon as it lands, before the browser knows that it's a scroll. It
// may go on following the finger after that, and sends its change when the finger lifts.
import ./focus { Bookmark }

// `on.scroll` has to put the slider back. It's sent where the reader was when the finger landed.
pub view ScrollGuard(children: view(), on.scroll: Bookmark) {
  var before = focus.bookmark()
  var is_pressed = false
  var is_scrolling = false

  <div
    style.display="contents"
    on.pointerdown={
      @before = focus.bookmark()
      @is_pressed = true
    }
    on.pointerup={@is_pressed = false}
    on.touchstart={
      // A finger that lands while the page is already scrolling has no pointer events.
      @is_scrolling = not @is_pressed
      if @is_scrolling { @before = focus.bookmark() }
    }
    on.pointercancel={
      @is_pressed = false
      @is_scrolling = event.touch
      on.scroll(@before)
    }
    on.input={if @is_scrolling { on.scroll(@before) }}
    on.touchend={@is_scrolling = false}
    on.touchcancel={@is_scrolling = false}
  >
    children()
  </div>
}
