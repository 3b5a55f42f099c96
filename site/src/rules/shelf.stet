// The comparisons that the visitor has kept. Each is saved by itself, under an id of its own, so a
// change to one never writes another.
import json { Json }
import unicode
import ./vantage { Vantage }

pub const most_snapshots = 24
pub const longest_title = 40

pub type Title = Text where 1 <= it.char_count() <= longest_title and unicode.trim(it) == it

// A newer one has a higher `number`. A saved one that breaks a `where` can't be read.
pub data Snapshot { number: Int, title: Title, vantage: Vantage }

// "comparison" is the name in the snapshots that visitors have already saved.
pub Snapshot is Json {
  vantage as "comparison"
  is_saved = true
}

pub data Filed { key id: Text, snapshot: Snapshot }

// `filed` has the oldest first, and `left_out` counts the saved ones that aren't in it.
pub type Shelf { pub readonly filed: List<Filed>, pub readonly left_out: Int }
  claim @filed.size <= 24
  claim every later in 0..@filed.size {
    every earlier in 0..later {
      not @filed[earlier].snapshot.vantage.is_same_view(@filed[later].snapshot.vantage)
    }
  }

// It's none if it's too long.
pub fn title_from(typed: Str) -> Title? {
  claim if result is some(title) {
    title == if unicode.trim(typed).is_empty() { "Untitled" } else { unicode.trim(typed) }
  }

  trimmed = unicode.trim(typed)
  Title.of(if trimmed.is_empty() { "Untitled" } else { trimmed })
}

// `saved` has the id and the text of each snapshot that the browser keeps.
pub fn Shelf.new(saved: [(Text, Text)]) -> Shelf {
  claim result.filed.size + result.left_out == saved.size

  // One that's bad costs no other: a readable one is left out only as a repeat, or for lack of
  // room.
  claim every it in readable(saved) { is_accounted_for(it, result.filed) }
  claim every it in result.filed { readable(saved).has(it) }
  claim every i in 1..result.filed.size {
    result.filed[i - 1].snapshot.number <= result.filed[i].snapshot.number
  }

  oldest_first = readable(saved).sorted_by(it => it.snapshot.number)
  var filed = List<Filed>()
  for at, it in oldest_first {
    invariant every done in oldest_first[..at] { is_accounted_for(done, filed) }

    if filed.size < most_snapshots and find(filed, it.snapshot.vantage) is none { filed.push(it) }
  }

  Shelf { filed, left_out: saved.size - filed.size }
}

fn readable(saved: [(Text, Text)]) -> List<Filed> {
  saved.filter_map(((id, text)) => Filed { id, snapshot: try json.try_decode<Snapshot>(text) })
}

fn find(filed: [Filed], vantage: Vantage) -> Filed? {
  filed.first_where(it => it.snapshot.vantage.is_same_view(vantage))
}

spec fn is_accounted_for(it: Filed, filed: [Filed]) -> Bool {
  filed.size == 24 or any other in filed {
    other == it or other.snapshot.vantage.is_same_view(it.snapshot.vantage)
  }
}

pub fn Shelf.snapshot_of(self, vantage: Vantage) -> Filed? { find(@filed, vantage) }

// The one thing to save when she keeps a comparison, or none if there's no room for it.
pub fn Shelf.keeping(self, vantage: Vantage, title: Title, new_id: Str) -> Filed? {
  spec is_known = any it in @filed { it.snapshot.vantage.is_same_view(vantage) }
  claim (result is none) == (not is_known and @filed.size == 24)

  // The same view again changes only the title, so its snapshot stays where it stands.
  claim if is_known {
    any it in @filed {
      it.snapshot.vantage.is_same_view(vantage)
        and result == Filed { id: it.id, snapshot: Snapshot { ..it.snapshot, title } }
    }
  }

  // Any other view takes no snapshot's id, and comes after them all.
  claim if not is_known and result is some(new) {
    new.id == new_id
      and new.snapshot.title == title
      and new.snapshot.vantage == vantage
      and every it in @filed {
        it.snapshot.number < new.snapshot.number or it.snapshot.number == Int.max_value()
      }
  }

  if @snapshot_of(vantage) is some(it) { return it.retitled(title) }
  if @filed.size == most_snapshots { return none }
  newest = @filed.map(it => it.snapshot.number).max() else 0

  // Only a number that was written by hand can be the largest Int.
  Filed { id: new_id, snapshot: Snapshot { number: newest.saturating_add(1), title, vantage } }
}

pub fn Filed.retitled(self, title: Title) -> Filed {
  Filed { ..self, snapshot: Snapshot { ..@snapshot, title } }
}

// Keeping a snapshot's very view retitles that one and no neighbor, even with no room for another.
pub proof fn keeping_again_only_retitles(shelf: Shelf, title: Title, new_id: Str) {
  claim every it in shelf.filed {
    shelf.keeping(it.snapshot.vantage, title, new_id)
      == Filed { id: it.id, snapshot: Snapshot { ..it.snapshot, title } }
  }
}
