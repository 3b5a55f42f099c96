import ./animal { Animal }
import ./gaze { Gaze }

fn facing(degrees: Int, place: Animal = :pigeon) -> Vantage {
  Vantage { place, gaze: Gaze { bearing: degrees * 1000, elevation: -9000, span: 100_000 } }
}

fn saved_as(number: Int, title: Title, vantage: Vantage) -> (Text, Text) {
  ("id of {title}", json.encode(Snapshot { number, title, vantage }))
}

fn titles(shelf: Shelf) -> List<Text> { shelf.filed.map(it => Text(it.snapshot.title)) }

const barn = `{"number":1,"title":"Barn","comparison":{"place":"pigeon","gaze":{"bearing":8000,"elevation":-9000,"span":100000}}}`

test "a title is trimmed, is never blank, and has 40 characters at most" {
  expect title_from("  Barn ") == "Barn" and title_from("a  b\u{a0}") == "a  b"
  expect title_from("") == "Untitled" and title_from(" \t\u{3000}") == "Untitled"
  for character in ["x", "é", "🐝"] {
    expect title_from(" {character.repeat(40)} ") == character.repeat(40)
    expect title_from(character.repeat(41)) is none
  }
}

test "a title is refused only for its length" (typed: Text) {
  expect (title_from(typed) is none) == (unicode.trim(typed).char_count() > 40)
}

test "any snapshot reads back as it was saved" (
  place: Animal,
  aim: Gaze,
  typed: Text,
  number: Int,
) {
  vantage = Vantage { place, gaze: gaze.nearest(place, aim.bearing, aim.elevation, aim.span) }
  snapshot = Snapshot { number, title: title_from(typed) else "Too long", vantage }
  expect Shelf([("a", json.encode(snapshot))]).filed == [Filed { id: "a", snapshot }]
}

test "a saved snapshot that's unreadable or breaks a rule is left out alone" {
  bad = each(
    "",
    "null",
    barn.replace("}}}", ""),
    barn.replace("pigeon", "snail").replace("100000", "320000"),
    barn.replace("pigeon", "fox"),
    barn.replace("100000", "7999"),
    barn.replace("8000", "360000"),
    barn.replace("-9000", "-70001"),
    barn.replace("Barn", ""),
    barn.replace("Barn", " Barn"),
    barn.replace("Barn", "x".repeat(41)),
  )

  expect titles(Shelf([("a", barn)])) == ["Barn"]
  shelf = Shelf([saved_as(3, "East", facing(90)), ("a", bad), saved_as(2, "South", facing(180))])
  expect titles(shelf) == ["South", "East"] and shelf.left_out == 1
}

test "of two saved with the same view, or of 25, the newer is left out" {
  twice = Shelf([saved_as(2, "Second", facing(8)), saved_as(1, "First", facing(8))])
  expect titles(twice) == ["First"] and twice.left_out == 1
  crowded = Shelf(List.filled_by(25, i => saved_as(25 - i, "{25 - i}", facing(i))))
  expect titles(crowded) == List.filled_by(24, i => "{i + 1}") and crowded.left_out == 1
}

test "a number that was made as large as it can be by hand doesn't stop another being kept" {
  shelf = Shelf([saved_as(Int.max_value(), "Last", facing(8))])
  expect shelf.keeping(facing(90), "East", "b")?.id == "b"
}

type Step = keep(view: u8) | delete(position: u8)

test "keeping and deleting match a plain list" (start: u8, steps: List<Step>) {
  var saved = Map<Text, Text>(), model = List<(Vantage, Text)>()
  for i, step in List.filled_by(start % 25, n => Step.keep(u8(n))) + steps {
    shelf = Shelf(saved.map((id, text) => (id, text)))
    expect shelf.filed.map(it => (it.snapshot.vantage, Text(it.snapshot.title))) == model
    expect shelf.left_out == 0
    match step {
      :keep(view) => {
        vantage = facing(view % 15, place: if view % 2 == 0 { :pigeon } else { :dog })
        if model.find_where(it => it.0 == vantage) is some(at) {
          model[at].1 = "{i}"
        } else if model.size < 24 {
          model.push((vantage, "{i}"))
        }

        it = shelf.keeping(vantage, "{i}", "id {i}") else continue
        saved[it.id] = json.encode(it.snapshot)
      }
      :delete(position) => if not model.is_empty() {
        _ = saved.swap_remove(shelf.filed[position % model.size].id)
        _ = model.remove(position % model.size)
      }
    }
  }
}
