// The picture, and the two ways to drag across it: with a pointer, or with keys that move a
// crosshair.
import browser
import shading { Vec2, round, saturate, vec2 }
import ./double_click
import ./session { Spot }

// An arrow key moves the crosshair by this many pixels, or with Shift by one.
const key_step: F32 = 8
const middle = vec2(0.5, 0.5)

// It's in fractions of the window, so that it stays in view when that's resized.
var crosshair = middle

pub view Stage() {
  // A click doesn't give it the focus, so a stray key can't use a tool where nobody is looking.
  <canvas
    role="img"
    aria-label="A mast on a mountain top, growing white feathers of ice into a freezing fog."
    tabindex="0"
    on.mount={await session.play(element)}
    on.mousedown={event.prevent_default()}
    on.pointerdown={
      if event.button == 0 and not double_click.is_stray(event) {
        session.press(:pointer(event.id), spot_of(event))
      }
    }
    on.pointermove={session.move(:pointer(event.id), spot_of(event))}
    on.pointerup={session.lift(:pointer(event.id), spot_of(event))}
    on.pointercancel={session.cancel(:pointer(event.id))}
    on.keydown={press_key(event)}
    on.keyup={if event.key == " " { session.lift(:keys, spot_of_crosshair()) }}
    on.blur={session.cancel(:keys)}
  ></canvas>
  <div class="crosshair" style.left="{@crosshair.x * 100}%" style.top="{@crosshair.y * 100}%">
    if @crosshair == middle {
      <small>"Move with the arrow keys, and hold Space to drag."</small>
    }
  </div>
}

fn press_key(event: KeyEvent) {
  if event.ctrl or event.alt or event.meta { return }
  step = if event.shift { 1 } else { key_step }
  match event.key {
    "ArrowLeft" => move_crosshair(vec2(-step, 0))
    "ArrowRight" => move_crosshair(vec2(step, 0))
    "ArrowUp" => move_crosshair(vec2(0, -step))
    "ArrowDown" => move_crosshair(vec2(0, step))
    " " => if not event.repeat { session.press(:keys, spot_of_crosshair()) }
    "Escape" => session.cancel(:keys)
    else => return
  }

  event.prevent_default()
}

fn move_crosshair(pixels: Vec2) {
  @crosshair = (@crosshair + pixels / window_size()).map(saturate)
  session.move(:keys, spot_of_crosshair())
}

// It's rounded to a pixel, so that a loop which comes back to its start is closed.
fn spot_of_crosshair() -> Spot {
  Spot { pixel: (@crosshair * window_size()).map(round), window: window_size() }
}

fn spot_of(event: PointerEvent) -> Spot {
  size = vec2(F32(event.width), F32(event.height)).max(vec2(1, 1))
  Spot { pixel: vec2(F32(event.x), F32(event.y)), window: size }
}

// The picture fills the window.
fn window_size() -> Vec2 {
  (width, height) = Window.size()
  vec2(F32(width), F32(height)).max(vec2(1, 1))
}
