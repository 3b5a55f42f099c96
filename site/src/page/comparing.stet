// The view that's being compared, if a comparison is open.
import ../rules/vantage { Vantage }
import ./collection
import ./visitor
import ./whereabouts

pub var shown: Vantage? = none

pub fn open() {
  // A jump that's under way would land behind it, and closing wouldn't leave her as she was.
  if visitor.is_on_her_way { return }

  // Nor may a discovery that she has just made open the album over it.
  collection.open(:closed)
  @shown = whereabouts.visit.vantage()
}

pub fn close() { @shown = none }

// She stays just as she was for as long as it's open.
tested claim @shown is none or @shown == whereabouts.visit.vantage()
