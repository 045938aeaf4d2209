// When a click makes a button go away, a second press at that spot does nothing to whatever has
// taken its place.
import browser
import shading { Vec2, vec2 }

const longest_gap_ms = 500.0

// How many pixels apart two presses can be and still be at one spot.
const mouse_reach: F32 = 10
const finger_reach: F32 = 24

// Where and when a pointer was let go. The time is the event's own, since what a button does can
// hold the page up for longer than a double click takes.
data Lift { at: Vec2, time: F64 }

data Click { button: Element, lift: Lift }

var last_lift: Lift? = none
var last_click: Click? = none

// Whether the latest press came at the spot of the last click, and soon after it.
var is_second = false

// It goes around all of the page. The picture acts on a press before that gets here, so it has to
// ask `is_stray` for itself.
pub view Guard(children: view(), ...main) {
  <main
    on.mount={stop_strays(element)}
    on.pointerdown={@is_second = repeats_last_click(event)}
    on.pointerup={@last_lift = Lift { at: pixel_of(event), time: event.time_stamp }}
    ...
  >
    children()
  </main>
}

pub fn is_stray(press: PointerEvent) -> Bool { repeats_last_click(press) and has_button_gone() }

fn repeats_last_click(press: PointerEvent) -> Bool {
  first = @last_click?.lift else return false
  reach = if press.touch or press.pen { finger_reach } else { mouse_reach }
  press.time_stamp - first.time <= longest_gap_ms and (pixel_of(press) - first.at).length() <= reach
}

fn pixel_of(event: PointerEvent) -> Vec2 { vec2(F32(event.client_x), F32(event.client_y)) }

// It may have been removed, moved or covered by a dialog.
fn has_button_gone() -> Bool {
  click = @last_click else return false
  not click.button.contains(document.element_from_point(F64(click.lift.at.x), F64(click.lift.at.y)))
}

// These hear an event before its target does. A slider moves as a press begins, and the other
// controls act on a click.
fn stop_strays(page: HTMLElement) {
  page.on_mousedown(event => _ = stop_if_stray(event), capture: true)
  page.on_touchstart(event => _ = stop_if_stray(event), capture: true, passive: false)
  page.on_click(event => hear_click(event), capture: true)
}

fn hear_click(event: browser.PointerEvent) {
  is_by_key = event.detail == 0
  if is_by_key or stop_if_stray(event) { return }
  if event.target_element?.closest("button") is some(button) and @last_lift is some(lift) {
    @last_click = Click { button, lift }
  }
}

fn stop_if_stray(event: Event) -> Bool {
  if not (@is_second and has_button_gone()) { return false }
  event.prevent_default()
  event.stop_propagation()
  true
}
