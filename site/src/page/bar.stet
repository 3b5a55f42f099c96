// The bar along the top, with a button for each animal and one for the album.
import icons { Icon }
import ../rules/animal { Animal }
import ../rules/target { Find }
import ../rules/visit { can_make_out }
import ./animal_label { icon_of }
import ./collection
import ./visitor

pub view Bar() {
  <header>
    <h1>"Borrowed " <em>"Eyes"</em> <small>"One orchard, four ways to see it"</small></h1>
    <nav aria-label="Animals">
      for animal in Animal.all { <AnimalButton animal={animal}/> }
    </nav>
    <button
      class="animal open-album"
      aria-label="Open the album"
      on.click={collection.open(:whole)}
    >
      <Icon name={icons.book_open}/>"Album"
      <b id="count">"{collection.album.entries.size}/{Find.all.size}"</b>
    </button>
  </header>
}

view AnimalButton(animal: Animal) {
  live host = visitor.visit.animal

  if animal == @host {
    <span class="animal" aria-current="true"><Icon name={icon_of(animal)}/>{animal.title}</span>
  } else {
    <button
      class="animal"
      class.is-out-of-sight={not can_make_out(@host, :animal(animal))}
      aria-label="Look for the {animal.name}"
      on.click={visitor.look_for(animal)}
    >
      <Icon name={icon_of(animal)}/>{animal.title}
    </button>
  }
}
