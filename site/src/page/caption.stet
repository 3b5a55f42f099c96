// Says what's in the middle of the view, and offers the next step.
import ../rules/visit { Focus }
import ./collection
import ./visitor
import ./words

pub view Caption() {
  <div class="caption" class.is-idle={visitor.focus is none and visitor.refusal is none}>
    <p id="caption" role="status">{visitor.refusal else sentence(visitor.focus)}</p>
    if visitor.refusal is none and offer(visitor.focus) is some(label) {
      <button class="primary" on.click={visitor.act()}>{label}</button>
    }
  </div>
}

fn sentence(focus: Focus?) -> Text {
  it = focus else return "Drag to look around. Click what catches your eye."
  if it.verdict != :clear { return words.obstacle(it.verdict, visitor.visit.animal) }
  match it.target {
    :animal(animal) => "You can make out the {animal.name}."
    :find(find) if collection.album.has(find) => "{words.describe(find).title}."
    :find(_) => "You've spotted something."
  }
}

fn offer(focus: Focus?) -> Text? {
  it = try focus
  match (it.verdict, it.target) {
    (:needs_zoom, _) => "Look closer"
    (:clear, :animal(_)) => "Borrow its eyes"
    (:clear, :find(find)) if collection.album.has(find) => "See it in the album"
    (:clear, :find(_)) => "Add to album"
    else => none
  }
}
