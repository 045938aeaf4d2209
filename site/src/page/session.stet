// The page's state. It passes input to the world, steps it 60 times a second, and draws each frame.
import browser
import gpu
import graphics
import router
import shading { Vec2 }
import ../camera
import ../controls { Controls, Gesture, Order, Stroke }
import ../draw/picture
import ../game { Report }
import ../scene { ticks_per_second }
import ../storm { Tally }
import ../trial { Outcome }
import ../world { World }

const tick_ms = 1000.0 / F64(ticks_per_second)

// A pointer that has moved this many pixels, or fewer, may only have slipped.
const widest_slip: F32 = 10

pub var has_gpu: Bool? = none
pub var settings = Controls {}
pub var tally = Tally {}
pub var report = Report {}
pub var outcome = Outcome.untried
pub var is_friends_night = false
pub var is_link_damaged = false

// What has come in since the last frame, in the order that it came.
var inputs: List<Input> = []
var drag: Drag? = none

type Input = order(Order) | gesture(Gesture)

pub type Hand = pointer(id: Int) | keys

// A pixel of a window, and that window's size.
pub data Spot { pixel: Vec2, window: Vec2 }

fn Spot.place(self) -> Vec2 { camera.place_at(@pixel, @window) }

// Only the first finger or key to go down counts.
data Drag { hand: Hand, from: Spot, has_strayed: Bool = false }

fn Drag.stroke_to(self, to: Spot) -> Stroke {
  Stroke {
    from: @from.place(),
    to: to.place(),
    has_strayed: @has_strayed,
    window_bottom: camera.bottom_row(to.window),
  }
}

pub fn send(order: Order) { @inputs.push(:order(order)) }

fn send_gesture(gesture: Gesture) { @inputs.push(:gesture(gesture)) }

pub fn adjust(change: fn(edit Controls)) {
  var changed = @settings
  change(edit changed)
  @settings = changed
}

pub fn press(hand: Hand, at: Spot) {
  if @drag is not none { return }
  @drag = Drag { hand, from: at }
  send_gesture(:press(at.place()))
  move(hand, at)
}

pub fn move(hand: Hand, at: Spot) {
  var held = drag_by(hand) else return
  if (at.pixel - held.from.pixel).length() > widest_slip { held.has_strayed = true }
  @drag = held
  send_gesture(:drag(held.stroke_to(at)))
}

pub fn lift(hand: Hand, at: Spot) {
  held = drag_by(hand) else return
  send_gesture(:finish(held.stroke_to(at)))
  @drag = none
}

pub fn cancel(hand: Hand) {
  if drag_by(hand) is none { return }
  send_gesture(:cancel)
  @drag = none
}

fn drag_by(hand: Hand) -> Drag? {
  if @drag?.hand == hand { @drag } else { none }
}

// The page's own address, which a link to it begins with.
pub fn page_address() -> Text { "{window.origin}{router.url.cut('#').0.cut('?').0}" }

// A link that's pasted over the address doesn't reload the page.
task follow_address {
  restart on router.url

  send(:open_link(page_address(), router.url.cut('#').1 else ""))
}

// A browser may take its GPU away, as after a long sleep, and then have none for a while.
task find_gpu {
  loop {
    @has_gpu = await gpu.start()
    if @has_gpu == true {
      await gpu.lost()
      @has_gpu = none
    }

    await sleep(2s)
  }
}

// The world is a local, since a var's long lists would be copied on every frame.
pub fn play(canvas: HTMLCanvasElement) {
  var world = World(Random.below(1_000_000_000))
  var last_frame = await Window.next_frame(), unspent = tick_ms / 4.0
  loop {
    now = await Window.next_frame()

    // Ticks are all the same length. A hidden tab gets no frames, so the gap is limited.
    unspent = min(unspent + now - last_frame, 6.25 * tick_ms)
    last_frame = now
    ticks = (unspent / tick_ms).floor().to_int_clamped(0, 6)
    unspent -= F64(ticks) * tick_ms
    advance(edit world, ticks)

    if @has_gpu == true {
      graphics.resize_to_display(canvas, most_pixels: 3_000_000)
      picture.draw(world, @settings, canvas)
    }
  }
}

fn advance(edit world: World, ticks: Int) {
  var current = @settings
  for input in replace(edit @inputs, []) {
    match input {
      :order(order) => world.obey(order, edit current)
      :gesture(gesture) => world.follow(gesture, edit current)
    }
  }

  world.run_frame(ticks, edit current)
  @settings = current
  @tally = world.studio.scene.storm.tally()
  @report = world.game_shown().report()
  @outcome = world.planner.outcome()
  @is_friends_night = world.is_friends_night()
  @is_link_damaged = world.is_link_damaged
}
