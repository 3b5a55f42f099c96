// An animal's icon, and its name under a picture.
import icons { Icon }
import ../rules/animal { Animal }

pub table icon_of(animal: Animal) -> icons.Drawing {
  :pigeon => icons.bird
  :bee    => icons.hexagon
  :dog    => icons.dog
  :snail  => icons.snail
}

pub view AnimalLabel(animal: Animal) {
  <b><Icon name={icon_of(animal)}/>{animal.title}</b>
}
