// Nested boxes around many solids, so that a ray has to be tried against only a few of them.
import ./solid { Solid, far }
import ./space { Bounds, Ray, Vec, nowhere, vec }

const bin_count = 8
const leaf_size = 3
const deepest = 48

// A leaf has `count` solids from `first` on. A fork has none, and its halves are the nodes `first`
// and `first + 1`.
data Node { bounds: Bounds, first: Int, count: Int }

// `id` is a solid's position in the list that the thicket was made from.
data Member { id: Int, solid: Solid }
data Boxed { id: Int, bounds: Bounds }

pub type Thicket { nodes: List<Node>, members: List<Member> }
pub data Hit { id: Int, distance: F64 }

pub fn Thicket.new(solids: [Solid]) -> Thicket {
  var boxes = List.filled_by(solids.size, id => Boxed { id, bounds: solids[id].bounds() })
  var nodes: List<Node> = [leaf(boxes, 0, boxes.size)]
  divide(edit nodes, edit boxes, 0, 1)
  Thicket { nodes, members: boxes.map(box => Member { id: box.id, solid: solids[box.id] }) }
}

fn leaf(boxes: [Boxed], first: Int, count: Int) -> Node {
  var bounds = nowhere
  for box in boxes[first..first + count] { bounds = bounds.joined(box.bounds) }

  Node { bounds, first, count }
}

fn divide(edit nodes: List<Node>, edit boxes: [Boxed], at: Int, depth: Int) {
  (first, count) = (nodes[at].first, nodes[at].count)
  if count <= leaf_size or depth == deepest { return }
  cut = cheapest_cut(boxes[first..first + count]) else return

  var middle = first
  for i in first..first + count {
    if cut.ruler.bin_of(boxes[i]) < cut.bin {
      boxes.swap(i, middle)
      middle += 1
    }
  }

  fork = nodes.size
  nodes.push(leaf(boxes, first, middle - first))
  nodes.push(leaf(boxes, middle, first + count - middle))
  nodes[at] = Node { ..nodes[at], first: fork, count: 0 }
  divide(edit nodes, edit boxes, fork, depth + 1)
  divide(edit nodes, edit boxes, fork + 1, depth + 1)
}

// Sorts boxes into bins by where their middles are along one axis.
data Ruler { axis: Int where 0 <= it <= 2, start: F64, length: F64 }
data Cut { ruler: Ruler, bin: Int }
data Bin { bounds: Bounds = nowhere, count: Int = 0 }

fn Ruler.bin_of(self, box: Boxed) -> Int {
  share = (box.bounds.middle().component(@axis) - @start) / @length
  (share * bin_count).to_int_clamped(0, bin_count - 1)
}

fn cheapest_cut(boxes: [Boxed]) -> Cut? {
  var middles = nowhere
  for box in boxes {
    middles = middles.joined(Bounds { low: box.bounds.middle(), high: box.bounds.middle() })
  }

  axis = (middles.high - middles.low).dominant_axis()
  start = middles.low.component(axis)
  ruler = Ruler { axis, start, length: middles.high.component(axis) - start }
  if ruler.length == 0.0 { return none }

  var bins = [Bin {}; bin_count]
  for box in boxes {
    edit bin = bins[ruler.bin_of(box)]
    bin = Bin { bounds: bin.bounds.joined(box.bounds), count: bin.count + 1 }
  }

  var best = 1, least = F64.infinity()
  for bin in 1..bin_count {
    total = cost(bins[..bin]) + cost(bins[bin..])
    if total < least { (best, least) = (bin, total) }
  }

  Cut { ruler, bin: best }
}

// A ray enters a box about as often as the box is large, and then has to try all that's in it.
fn cost(bins: [Bin]) -> F64 {
  var bounds = nowhere
  for bin in bins { bounds = bounds.joined(bin.bounds) }

  bounds.area() * F64(bins.sum(bin => bin.count))
}

// The nearest solid within `reach` whose id `counts`. With `any_will_do`, it's the first one found.
pub fn Thicket.hit(self, ray: Ray, reach: F64, any_will_do: Bool, counts: fn(Int) -> Bool) -> Hit? {
  slowness = vec(1, 1, 1).over(ray.toward)
  var nearest = Hit { id: -1, distance: reach }
  var pending = [i32(0); deepest + 1], waiting = if @members.is_empty() { 0 } else { 1 }
  while waiting > 0 {
    waiting -= 1
    node = @nodes[pending[waiting]]
    if node.count > 0 {
      for member in @members[node.first..node.first + node.count] {
        distance = member.solid.distance_along(ray)
        if distance < nearest.distance and counts(member.id) {
          nearest = Hit { id: member.id, distance }
          if any_will_do { return nearest }
        }
      }

      continue
    }

    // The nearer half goes on top, since a hit in it may rule the other out.
    a = entry(@nodes[node.first].bounds, ray.from, slowness)
    b = entry(@nodes[node.first + 1].bounds, ray.from, slowness)
    nearer = if a < b { 0 } else { 1 }
    if larger(a, b) < nearest.distance {
      pending[waiting] = i32(node.first + 1 - nearer)
      waiting += 1
    }

    if smaller(a, b) < nearest.distance {
      pending[waiting] = i32(node.first + nearer)
      waiting += 1
    }
  }

  if nearest.id >= 0 { nearest } else { none }
}

// How far a ray goes before it's inside the bounds, or `far`.
fn entry(bounds: Bounds, from: Vec, slowness: Vec) -> F64 {
  (a, b) = ((bounds.low - from).times(slowness), (bounds.high - from).times(slowness))
  enters = larger(larger(smaller(a.x, b.x), smaller(a.y, b.y)), smaller(a.z, b.z))
  leaves = smaller(smaller(larger(a.x, b.x), larger(a.y, b.y)), larger(a.z, b.z))
  if enters <= leaves and leaves > 0.0 { enters } else { far }
}

// These skip the care that `min` and `max` take over NaN, which is slow in the innermost loop.
fn smaller(a: F64, b: F64) -> F64 {
  if b < a { b } else { a }
}

fn larger(a: F64, b: F64) -> F64 {
  if a < b { b } else { a }
}
