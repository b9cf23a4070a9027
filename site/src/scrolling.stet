// A scroll only scrolls, wherever it starts.
//
// A control follows a finger as soon as it lands, before the browser knows that it's a scroll. So
// each one that moves the reader's focus marks a `WayBack` then, and takes it if the page scrolls.
// A rule's slider needs none, since it has sent no change yet, and just shows the rule again.
//
// Controls differ in how they learn of the scroll. The chart and the strip follow pointer events
// themselves, and those end with a pointercancel. A slider is moved by the browser, which may go on
// moving it after that, so it needs a `ScrollGuard`.
import ./focus { Bookmark }

// Where the reader was when a press began.
pub type WayBack { to: Bookmark? = none }

pub fn WayBack.new() -> WayBack { WayBack {} }

pub fn WayBack.mark(edit self) { @to = focus.bookmark() }

pub fn WayBack.is_marked(self) -> Bool { @to is not none }

pub fn WayBack.forget(edit self) { @to = none }

// The mark stays, since a slider may have to be put back several times in one scroll.
pub fn WayBack.go_back(self) {
  if @to is some(bookmark) { focus.return_to(bookmark) }
}

// Watches the slider inside it. `on.land` comes before a press moves the slider. `on.scroll` has to
// put it back, and comes when the press turns out to be a scroll, and after each further move.
pub view ScrollGuard(children: view(), on.land, on.scroll) {
  var is_pressed = false
  var is_scrolling = false

  <div
    style.display="contents"
    on.pointerdown={
      on.land()
      @is_pressed = true
    }
    on.pointerup={@is_pressed = false}
    on.touchstart={
      // A finger that lands while the page is already scrolling has no pointer events.
      @is_scrolling = not @is_pressed
      if @is_scrolling { on.land() }
    }
    on.pointercancel={
      @is_pressed = false
      @is_scrolling = event.touch
      on.scroll()
    }
    on.input={if @is_scrolling { on.scroll() }}
    on.touchend={@is_scrolling = false}
    on.touchcancel={@is_scrolling = false}
  >
    children()
  </div>
}
