// The comparison that's open, if there is one.
import ../rules/comparison { Comparison }
import ./collection
import ./visitor
import ./whereabouts

pub var shown: Comparison? = none

pub fn open() {
  // A jump that's under way would land behind it, and closing wouldn't leave her as she was.
  if visitor.is_on_her_way { return }

  // Nor may a discovery that she has just made open the album over it.
  collection.open(:closed)
  @shown = Comparison(whereabouts.visit)
}

pub fn close() { @shown = none }

// She stays just as she was for as long as it's open.
tested claim @shown is none or @shown == Comparison(whereabouts.visit)
