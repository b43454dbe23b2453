// A box that ignores clicks and taps just after it appears, since they were probably meant for the
// controls that it has replaced. Keys work at once.
import browser

const settling_time = 1s

pub view LateClickGuard(children: view(), ...div) {
  var appeared_at = Clock.monotonic()

  // When the press that's on its way to being a click began, if it began in this box.
  var pressed_at: MonotonicTime? = none

  fn is_too_soon() -> Bool {
    (@pressed_at else Clock.monotonic()) - @appeared_at < settling_time
  }

  // It hears a click before any button in the box does. One that a key makes has no count.
  fn screen_click(click: browser.PointerEvent) {
    if click.detail > 0 and is_too_soon() { click.stop_propagation() }
    @pressed_at = none
  }

  <div
    // A press's events come in this order. The second is the one that would move the focus.
    on.pointerdown={@pressed_at = Clock.monotonic()}
    on.mousedown={if is_too_soon() { event.prevent_default() }}
    on.mount={element.on_click(click => screen_click(click), capture: true)}
    ...
  >
    children()
  </div>
}
