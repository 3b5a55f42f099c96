// The four animals, and the shape of what each one sees. Its colors are in retina.stet.
import json { Json }
import ./angle { degree }

// - `field` is how wide it sees at once, which is as far out as the visitor can zoom.
// - `closest` is the narrowest view that she can zoom in to.
// - `grain` is the width of one cell of its eye. No zoom shows anything finer.
pub table Animal | title: Str | field: Int   | closest: Int | grain: Int {
  pigeon         | "Pigeon"   | 320 * degree | 8 * degree   | 40
  bee            | "Bee"      | 280 * degree | 40 * degree  | 1000
  dog            | "Dog"      | 240 * degree | 20 * degree  | 200
  snail          | "Snail"    | 140 * degree | 60 * degree  | 2000
}

pub Animal is Json
