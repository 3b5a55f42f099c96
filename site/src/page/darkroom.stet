// Has workers make the pictures that the page asks for, and keeps the latest of them.
import browser
import worker
import ../scene/picture { Frame }
import ./shot { Shot }
import ./studio

const most_workers = 4

// At 64 KB a tile, this is about 80 MB.
const most_prints = 1200

// The earlier ones are served first.
pub type Customer = on_screen | stage | strip | off_screen | spares

var prints = Map<Shot, OffscreenCanvas>()
var orders = List.filled(Customer.all.size, List<Shot>())
var in_hand = Set<Shot>()

// This goes up with each new print, which tells a canvas to draw again.
pub var prints_made = 0
pub var has_failed = false

live wanted = @orders.flat_map(shots => shots)
live next_shot = @wanted.first_where(shot => not @prints.has(shot) and not @in_hand.has(shot))
pub live is_busy = @wanted.any(shot => not @prints.has(shot))

pub fn print_of(shot: Shot) -> OffscreenCanvas? { @prints.get(shot) }

// These take the place of what this customer wanted before. The first is the most urgent.
pub fn want(customer: Customer, take shots: List<Shot>) { @orders[Int(customer)] = shots }

task hire_workers {
  // One core is left for the page itself.
  for _ in 0..(navigator.hardware_concurrency - 1.0).to_int_clamped(1, most_workers) { work() }
}

action work() {
  overlap if running

  var kept = await worker.keep(() => studio.open()) else {
    @has_failed = true
    return
  }

  loop {
    await until @next_shot is not none
    shot = @next_shot else continue
    @in_hand.add(shot)
    bytes = await kept.run(it => studio.shoot(it, shot))
    _ = @in_hand.swap_remove(shot)
    keep(shot, printed(bytes, shot.frame()))
  }
}

fn printed(bytes: [u8], frame: Frame) -> OffscreenCanvas {
  print = OffscreenCanvas(frame.width, frame.height)

  // This keeps its pixels off the GPU, so that they outlast a restart of the browser's graphics.
  pen = print.get_context("2d", will_read_frequently: true)
    else panic("a new canvas has a 2D context")
  pen.put_image_data(ImageData(Uint8ClampedArray(bytes), frame.width, frame.height), 0, 0)
  print
}

fn keep(shot: Shot, print: OffscreenCanvas) {
  if @prints.size >= most_prints {
    oldest = Set.of(@prints.keys()[..most_prints / 4])
    needed = Set.of(@wanted)
    @prints.retain((it, _) => needed.has(it) or not oldest.has(it))
  }

  @prints[shot] = print
  @prints_made += 1
}
