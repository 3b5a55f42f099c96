// The album's button for going back to a view.
import ../rules/vantage { Vantage }
import ./visitor

pub view GoThere(title: Str, goal: Vantage) {
  <button aria-label="Go there: {title}" on.click={visitor.go_to(goal)}>"Go there"</button>
}
