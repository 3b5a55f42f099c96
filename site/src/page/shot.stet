// The pictures that the page can ask for.
import ../rules/album { Entry }
import ../rules/angle { in_degrees }
import ../rules/animal { Animal }
import ../rules/survey
import ../rules/vantage { Vantage }
import ../scene/picture { Frame }
import ./camera { Tile }
import ./plate { Patch }

pub const portrait_pixels = 300

// A portrait shows a discovery from where it was made, through any animal's eyes. A patch is part
// of one of a comparison's pictures.
pub type Shot =
  | tile(Animal, Tile)
  | portrait(Entry, eyes: Animal)
  | patch(Vantage, eyes: Animal, Patch)

pub fn Shot.frame(self) -> Frame {
  match self {
    :tile(_, tile) => tile.frame()
    :portrait(entry, _) => portrait_frame(entry)
    :patch(vantage, _, patch) => patch.frame(vantage.gaze)
  }
}

fn portrait_frame(entry: Entry) -> Frame {
  it = survey.sighting(entry.finder, :find(entry.find)) else panic("an album has only what shows")
  reach = max(in_degrees(max(it.half_width, it.half_height)) * 2.0, 1.6)
  Frame {
    left: in_degrees(it.bearing) - reach,
    top: in_degrees(it.elevation) + reach,
    pixel: 2.0 * reach / portrait_pixels,
    width: portrait_pixels,
    height: portrait_pixels,
  }
}
