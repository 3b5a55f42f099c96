// The album's button for going back to a view.
import ../rules/comparison { Comparison }
import ./visitor

const double_click_time = 500ms

var just_clicked_at: (F64, F64)? = none

pub view GoThere(title: Str, goal: Comparison) {
  <button
    aria-label="Go there: {title}"
    on.click={
      visitor.go_to(goal)
      shield(event.client_x, event.client_y)
    }
  >
    "Go there"
  </button>
}

action shield(x: F64, y: F64) {
  restart if running

  @just_clicked_at = (x, y)
  await sleep(double_click_time)
  @just_clicked_at = none
}

// The first click of a double click closes the album. This takes the second, which would otherwise
// fall on the page behind, and could turn her away or make a discovery.
pub view ClickShield() {
  (x, y) = @just_clicked_at else return

  // Preventing the default leaves the focus on the picture.
  <div style.left="{x}px" style.top="{y}px" on.mousedown={event.prevent_default()}></div>
}
