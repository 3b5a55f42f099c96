// The snapshots that the browser keeps. Each has a key of its own, so two tabs that save at the
// same moment lose nothing. Unlike with `storage.records`, a save has worked or failed when it
// returns.
import json
import page
import storage
import widgets/dialog
import ../rules/shelf { Filed, Shelf, title_from }
import ../rules/vantage { Vantage }

const prefix = "snapshot/"

pub type Outcome = kept | retitled | too_long | full | not_saved
pub type Deletion = deleted | canceled | not_deleted

pub var shelf = load()

// Nothing reads this. Declaring it is what keeps the shelf up with other tabs' changes.
live other_tabs = storage.watch(prefix, on.outside_change: catch_up())

fn load() -> Shelf {
  Shelf(
    Storage.keys(:local)
      .filter_map(key => (Text(try key.strip_prefix(prefix)), try Storage.get(:local, key)))
  )
}

// A tab can miss another's change, so this also comes before each change of its own.
fn catch_up() { @shelf = load() }

pub fn keep(vantage: Vantage, typed: Str) -> Outcome {
  title = title_from(typed) else return :too_long
  catch_up()
  new_id = page.uuid()
  filed = @shelf.keeping(vantage, title, new_id) else return :full
  if not save(filed) { return :not_saved }
  if filed.id == new_id { :kept } else { :retitled }
}

// It's none if another tab has deleted the snapshot, which then stays deleted.
pub fn retitle(id: Str, typed: Str) -> Outcome? {
  title = title_from(typed) else return Outcome.too_long
  catch_up()
  filed = try @shelf.filed.first_where(it => it.id == id)
  if save(filed.retitled(title)) { Outcome.retitled } else { Outcome.not_saved }
}

pub fn ask_to_delete(take filed: Filed) -> Deletion {
  is_sure = await dialog.confirm(
    "Delete this snapshot?",
    detail: filed.snapshot.title,
    accept: "Delete it",
    is_destructive: true,
  )
  if not is_sure { return :canceled }
  if write(filed.id, none) { :deleted } else { :not_deleted }
}

fn save(filed: Filed) -> Bool { write(filed.id, json.encode(filed.snapshot)) }

// app.stet claims that a snapshot is saved or removed nowhere else.
fn write(id: Str, text: Str?) -> Bool {
  // It touches the one snapshot, and never the album.
  claim before Storage.set(_, key, _) { key == "snapshot/{id}" and key != "album" }

  is_saved = Storage.set(:local, "{prefix}{id}", text)
  catch_up()
  is_saved
}
