// The album that the browser keeps, and which part of it is open.
import storage
import widgets/dialog
import ../rules/album { Album, Entry }
import ../rules/target { Find }
import ./whereabouts

// The view gets this long to come to rest on a discovery before the album covers it.
const pause = 500ms

pub type Opening = closed | one(Find) | whole

live saved = storage.slot("album", Album())
pub live album = @saved.value
var asked_for = Opening.closed

// Another tab can empty the album, and take away the discovery that it's open at.
pub live opening: Opening = match @asked_for {
  :one(find) if not @album.has(find) => :whole
  else => @asked_for
}

// The entries that are on show, with the newest first.
pub live on_show: List<Entry> = match @opening {
  :closed => []
  :one(find) => @album.entries.filter(entry => entry.find == find)
  :whole => @album.entries.reversed()
}

// An open album is blank only if it's empty, whatever another tab has done to it.
tested claim @opening == :closed or @on_show.is_empty() == @album.entries.is_empty()

pub fn open(part: Opening) {
  reveal_soon.stop()
  @asked_for = part
}

pub fn discover(find: Find) {
  visit = whereabouts.visit
  @saved.change(it => _ = it.discover(visit, find))
  if @saved.value.has(find) { reveal_soon(find) }
}

action reveal_soon(find: Find) {
  restart if running

  await sleep(pause)
  @asked_for = :one(find)
}

pub action ask_to_empty() {
  skip if running

  detail = "Everything will be there to find again. Any snapshots will stay."
  if await dialog.confirm(
    "Empty the album?",
    detail: detail,
    accept: "Empty it",
    is_destructive: true,
  ) {
    @saved.set(Album())
  }
}
