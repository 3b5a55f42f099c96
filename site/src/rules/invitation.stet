// What the thing in the middle of the view invites. The caption, its button, Enter and a click on
// the picture all go by this.
import ./album { Album }
import ./animal { Animal }
import ./target { Find, Target }
import ./visit { Visit, can_make_out }

pub type Invitation =
  | nothing_there
  | too_small
  | too_faint
  | look_closer(Target)
  | jump(Animal)
  | discover(Find)
  | see_in_album(Find)

pub fn Invitation.new(visit: Visit, album: Album) -> Invitation {
  // It gives away nothing that she can't make out, and offers nothing that would be refused.
  claim match result {
    :look_closer(target) => can_make_out(visit.animal, target) and not visit.makes_out(target)
    :jump(animal) => visit.makes_out(:animal(animal))
    :discover(find) => visit.makes_out(:find(find)) and not album.has(find)
    :see_in_album(find) => visit.makes_out(:find(find)) and album.has(find)
    else => not (visit.focus() is some(it) and can_make_out(visit.animal, it.target))
  }

  it = visit.focus() else return :nothing_there
  match (it.verdict, it.target) {
    (:too_small, _) => :too_small
    (:too_faint, _) => :too_faint
    (:needs_zoom, target) => :look_closer(target)
    (:clear, :animal(animal)) => :jump(animal)
    (:clear, :find(find)) if album.has(find) => :see_in_album(find)
    (:clear, :find(find)) => :discover(find)
  }
}
