// Has workers make the pictures that the page asks for, and keeps the latest of them.
import browser
import worker
import ../rules/album { Entry }
import ../rules/angle { in_degrees }
import ../rules/animal { Animal }
import ../rules/survey
import ../scene/picture { Frame }
import ./camera { Tile }
import ./studio

const most_workers = 4

// At 64 KB a tile, this is about 80 MB.
const most_prints = 1200

pub const portrait_pixels = 300

// A portrait shows a discovery from where it was made, through any animal's eyes.
pub type Shot = tile(Animal, Tile) | portrait(Entry, eyes: Animal)

// The earlier ones are served first.
pub type Customer = album | stage | ribbon | spares

var prints = Map<Shot, OffscreenCanvas>()
var orders = List.filled(Customer.all.size, List<Shot>())
var in_hand = Set<Shot>()

// This goes up with each new print, which tells a canvas to draw again.
pub var prints_made = 0
pub var has_failed = false

live wanted = @orders.flat_map(shots => shots)
live next_shot = @wanted.first_where(shot => not @prints.has(shot) and not @in_hand.has(shot))
pub live is_busy = @wanted.any(shot => not @prints.has(shot))

pub fn print_of(shot: Shot) -> OffscreenCanvas? { @prints.get(shot) }

// These take the place of what this customer wanted before. The first is the most urgent.
pub fn want(customer: Customer, take shots: List<Shot>) { @orders[Int(customer)] = shots }

task hire_workers {
  // One core is left for the page itself.
  for _ in 0..(navigator.hardware_concurrency - 1.0).to_int_clamped(1, most_workers) { work() }
}

action work() {
  overlap if running

  var kept = await worker.keep(() => studio.open()) else {
    @has_failed = true
    return
  }

  loop {
    await until @next_shot is not none
    shot = @next_shot else continue
    @in_hand.add(shot)
    (from, eyes, frame) = setup(shot)
    bytes = await kept.run(it => studio.shoot(it, from, eyes, frame))
    _ = @in_hand.swap_remove(shot)
    keep(shot, printed(bytes, frame))
  }
}

// Whose place the picture is taken from, through whose eyes, and of what.
fn setup(shot: Shot) -> (Animal, Animal, Frame) {
  match shot {
    :tile(animal, tile) => (animal, animal, tile.frame())
    :portrait(entry, eyes) => (entry.finder, eyes, portrait_frame(entry))
  }
}

fn portrait_frame(entry: Entry) -> Frame {
  it = survey.sighting(entry.finder, :find(entry.find)) else panic("an album has only what shows")
  reach = max(in_degrees(max(it.half_width, it.half_height)) * 2.0, 1.6)
  Frame {
    left: in_degrees(it.bearing) - reach,
    top: in_degrees(it.elevation) + reach,
    pixel: 2.0 * reach / portrait_pixels,
    width: portrait_pixels,
    height: portrait_pixels,
  }
}

fn printed(bytes: [u8], frame: Frame) -> OffscreenCanvas {
  print = OffscreenCanvas(frame.width, frame.height)
  pen = print.get_context("2d") else panic("a new canvas has a 2D context")
  pen.put_image_data(ImageData(Uint8ClampedArray(bytes), frame.width, frame.height), 0, 0)
  print
}

fn keep(shot: Shot, print: OffscreenCanvas) {
  if @prints.size >= most_prints {
    oldest = Set.of(@prints.keys()[..most_prints / 4])
    needed = Set.of(@wanted)
    @prints.retain((it, _) => needed.has(it) or not oldest.has(it))
  }

  @prints[shot] = print
  @prints_made += 1
}
