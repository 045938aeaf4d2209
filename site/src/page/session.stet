// The page's state. It passes input to the world, steps it 60 times a second, and draws each frame.
import browser
import gpu
import graphics
import shading { Vec2, vec2 }
import ../camera
import ../controls { Controls, Order, Stroke }
import ../draw/picture
import ../game { Report }
import ../storm { Tally }
import ../world { World }

const tick_ms = 1000.0 / F64(world.ticks_per_second)

pub var has_gpu: Bool? = none
pub var settings = Controls {}
pub var tally = Tally {}
pub var report = Report {}

var orders: List<Order> = []
var drag: Drag? = none

// Only the first finger counts.
data Drag { pointer: Int, from: Vec2 }

pub fn send(order: Order) { @orders.push(order) }

pub fn adjust(change: fn(edit Controls)) {
  var changed = @settings
  change(edit changed)
  @settings = changed
}

pub fn press(event: PointerEvent) {
  if @drag is not none or event.button != 0 { return }
  @drag = Drag { pointer: event.id, from: place_of(event) }
  move(event)
}

pub fn move(event: PointerEvent) {
  if stroke_of(event) is some(stroke) { send(:drag(stroke)) }
}

pub fn lift(event: PointerEvent, is_canceled: Bool = false) {
  stroke = stroke_of(event) else return
  send(if is_canceled { :cancel } else { :finish(stroke) })
  @drag = none
}

fn stroke_of(event: PointerEvent) -> Stroke? {
  held = try @drag
  if held.pointer == event.id { Stroke { from: held.from, to: place_of(event) } } else { none }
}

fn place_of(event: PointerEvent) -> Vec2 {
  size = vec2(F32(event.width), F32(event.height)).max(vec2(1, 1))
  camera.place_at(vec2(F32(event.x), F32(event.y)), size)
}

// A browser may take its GPU away, as after a long sleep, and then have none for a while.
task find_gpu {
  loop {
    @has_gpu = await gpu.start()
    if @has_gpu == true {
      await gpu.lost()
      @has_gpu = none
    }

    await sleep(2s)
  }
}

// The world is a local, since a var's long lists would be copied on every frame.
pub fn play(canvas: HTMLCanvasElement) {
  var world = World(Random.below(1_000_000_000))
  var last_frame = await Window.next_frame(), unspent = tick_ms / 4.0
  loop {
    now = await Window.next_frame()

    // Ticks are all the same length. A hidden tab gets no frames, so the gap is limited.
    unspent = min(unspent + now - last_frame, 6.25 * tick_ms)
    last_frame = now
    ticks = (unspent / tick_ms).floor().to_int_clamped(0, 6)
    unspent -= F64(ticks) * tick_ms
    advance(edit world, ticks)

    if @has_gpu == true {
      graphics.resize_to_display(canvas, most_pixels: 3_000_000)
      picture.draw(world, @settings, canvas)
    }
  }
}

fn advance(edit world: World, ticks: Int) {
  var current = @settings
  for order in replace(edit @orders, []) { world.obey(order, edit current) }
  world.run_frame(ticks, edit current)
  @settings = current
  @tally = world.studio.scene.storm.tally()
  @report = world.game.report()
}
