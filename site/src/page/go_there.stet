// The album's button for going back to a view.
import ../rules/comparison { Comparison }
import ./visitor

pub view GoThere(title: Str, goal: Comparison) {
  <button aria-label="Go there: {title}" on.click={visitor.go_to(goal)}>"Go there"</button>
}
