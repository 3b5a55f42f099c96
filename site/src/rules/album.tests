import ./visit { as_animal }

test "each animal has its own things to find, and the pigeon and the dog share the ball" {
  expect finds_for(:pigeon) == [:windfalls, :ladybird, :buzzard, :ball]
  expect finds_for(:bee) == [:bullseye, :spider, :brimstone]
  expect finds_for(:dog) == [:hedgehog, :owl, :ball]
  expect finds_for(:snail) == [:toad, :gills, :eggs]
}

test "a discovery has to be made out, and is made only once" {
  var album = Album(), visit = Visit()
  expect not album.discover(visit, :ladybird)
  visit.face(:find(:owl))
  expect not album.discover(visit, :owl)
  visit.face(:find(:ladybird))
  expect album.discover(visit, :ladybird) and not album.discover(visit, :ladybird)
  expect album.entries == [Entry { find: :ladybird, finder: :pigeon }]
}

test "following the hints fills any album, from any animal" (start: Animal, found: List<Find>) {
  var album = Album()
  for find in found {
    var finder = as_animal(try Animal.all.first_where(it => finds_for(it).has(find)))
    finder.face(:find(find))
    _ = album.discover(finder, find)
  }

  // That takes at most twelve discoveries, and two jumps for each of the other animals.
  var visit = as_animal(start)
  for _ in 0..18 {
    target = album.hint(visit.animal) else break
    visit.face(target)
    expect match target {
      :animal(animal) => visit.jump(animal)
      :find(find) => album.discover(visit, find)
    }
  }

  expect album.is_full() and album.hint(visit.animal) is none
}

test "a saved album can't hold a discovery that its finder couldn't have made" {
  expect json.try_decode<Album>(`{"entries":[{"find":"bullseye","finder":"bee"}]}`) is not none
  expect json.try_decode<Album>(`{"entries":[{"find":"bullseye","finder":"dog"}]}`) is none
}

test "a saved album can't hold a repeat, even from another finder" {
  (first, again) = (`{"find":"ball","finder":"pigeon"}`, `{"find":"ball","finder":"dog"}`)
  other = `{"find":"owl","finder":"dog"}`
  expect json.try_decode<Album>("\{\"entries\":[{other},{again}]}") is not none
  expect json.try_decode<Album>("\{\"entries\":[{first},{other},{again}]}") is none
}
