// Says what's in the middle of the view, and offers the next step.
import ./visitor
import ./words

pub view Caption() {
  live invitation = visitor.invitation

  <div class="caption" class.is-idle={@invitation == :nothing_there and visitor.refusal is none}>
    <p id="caption" role="status">
      {visitor.refusal else words.caption(@invitation, visitor.visit.animal)}
    </p>
    if visitor.refusal is none and words.offer(@invitation) is some(label) {
      <button class="primary" on.click={visitor.act()}>{label}</button>
    }
  </div>
}
