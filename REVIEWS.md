# Reviews

Bugs 1 to 3 below have since been fixed, as have the slow double click and high contrast mode.

## 2027-01-08, of 2a0d660

Two bugs, both in what the pointer does. Neither loses anything that's saved.

### Bugs

**1. A double click that closes a comparison can turn you, jump, or make a discovery.**

- *Input:* on a first visit, in a window of 820 by 1100, press the left arrow 15 times and the down
  arrow 8 times, to NW 293°, 49° down. Press C, and double click Close, with 150 ms between clicks.
  A double tap does the same.
- *Right:* the view is unchanged, and the album is at 0 of 12. README.md says "Comparing never makes
  a jump or a discovery" and "Closing it leaves you as you were".
- *Seen:* the view turns to NW 337°, 27° down, the windfalls are discovered and saved, and the album
  opens. Only emptying the whole album undoes that. With 9 lefts and 7 downs, you become the dog.
- *Also:* from the opening view, it turns you at 820 by 1100 and at 2560 by 1300, but not in nine
  other sizes. A double click outside the comparison turns you at 1280 by 800. The album's "Keep
  looking" does it too: it turns you at 390 by 800, and at 1920 by 1080, after 8 lefts and 4 downs,
  it jumps into the dog.

**2. A drag that begins on the way of a Go there, and outlasts the jump, loses the view.**

- *Input:* in a window of 1000 by 700, with the ladybird found, jump into the dog. Press Go there on
  the ladybird. During the blink, drag the picture 20 pixels. About 50 ms after landing, move one
  pixel more, and let go.
- *Right:* the ladybird's view, NE 37°, 0° down and 8°, give or take that pixel. README.md says that
  on the way "turning doesn't change where you end", and a drag only turns.
- *Seen:* N 12°, 8° down and 186°, with nothing outlined. Letting go before the landing is fine.
- *Also:* a new drag of 20 pixels, begun 0.2 s after landing, ends at N 19° and 66° wide. At 0.7 s
  it ends 15° wide, at 1.2 s 10°, and at 2 s the right 8°.

### For the owner to decide

- README.md accepts that one bad saved discovery costs the whole album. With eleven good ones and
  one bad, the album says "No discoveries yet", and gives no warning. The old text is copied to
  "album.unread" at the next discovery, but the page can't bring it back. I could only cause this by
  hand, and it's already settled.
- If two saved snapshots have the same view, the newer is said to be one that "couldn't be read".
  Delete the older, and the newer takes its place, so the deletion seems to have failed. I could
  only cause this by hand too.
- Two that are only looks: at 390 wide, a title of 40 Ws makes the Delete question scroll sideways.
  And a title that's just a zero-width space is kept, and shows as nothing, not as "Untitled".

### Tried, and found right

All of it was on the built page, in Chromium, in real time, by mouse, keys and simulated touch.

- **The proved rules:** 230 views at and around the edges of the boxes, margins, zoom limits and
  pictures. Captions, outlines and all four lists matched a model written from README.md. Hints
  alone filled the album, in 15 steps.
- **Go there:** all 16 pairs of animals, with views at the limits, by double tap from the foot of a
  phone's page, and all twelve discoveries by Enter or Space. Each ended at its view, with the
  picture on screen and focused. Keeping again only retitled, and nothing saved changed.
- **Dialogs:** no shortcut worked behind one, even after the focused button had gone. A double click
  on Delete or "Start a new album" didn't answer the question that opened under it.
- **Saving:** storage that's full, blocked or cleared, and a snapshot cut short. Two tabs keeping at
  once, and deleting or adding while the other retitles or asks. Titles of 40 and 41 characters,
  with emoji, markup, control characters and odd spaces.
- **Size:** a full album with 23 snapshots was painted in 33 seconds at 1920 by 1080.

## 2027-01-09, of de202d8

This looked where the review above didn't, mostly at what the browser does to the page. There's one
new bug, which loses nothing that's saved. The code hasn't changed, so the two above are still open.

### Bugs

**3. When the browser's graphics restart, the orchard goes black, and stays so until a reload.**

- *Input:* in a window of 1280 by 800, with accelerated canvases, press H and Enter to find the
  windfalls. Let the album paint, and close it. Then restart Chromium's GPU process, as a driver's
  reset would. I used the DevTools command `Browser.crashGpuProcess`, and the flags `--enable-gpu
  --use-angle=swiftshader --enable-unsafe-swiftshader --ignore-gpu-blocklist --enable-gpu-rasterization`.
- *Right:* the pictures come back, since the browser restores the canvas, and tells the page so. Or
  at least the page says to reload, as it does when the orchard can't be loaded.
- *Seen:* 30 seconds later the picture and the strip are black, with no message. The outline is around
  nothing, and the caption says "Windfall apples." Turning away and back doesn't mend it, and only
  parts that hadn't been drawn before show. The album's four pictures are blank too, though the
  pigeon's says "Makes it out". A reload mends it all.
- *Also:* without those flags, and with no GPU, the picture is black too, but only until she turns.

**More on bug 2: it needs no Go there.** A drag soon after any jump, or after the page opens, changes
the zoom. At 1280 by 800, jump into the dog, and drag 20 pixels 0.2 s after landing: the view stays
175° wide, not 115°. The same drag about half a second after the page opens leaves it at 139°, not
100°. With reduced motion, the drag after the jump is right.

### For the owner to decide

- **A slow double click turns twice, and can discover.** The picture allows about 350 ms between the
  clicks, while Go there allows half a second, as many desktops do. At 1280 by 800, in the opening
  view, double click the grass at (323, 452). At 340 ms it zooms to 67°, as README.md says. At 380
  to 470 ms it doesn't zoom, and the windfalls are discovered and saved.
- **High contrast mode hides what the eyes miss.** With `forced-colors: active`, the snail's strip
  shows all 360°, with just the word "blind" on it. The six color swatches are blank. A comparison
  says "Blind where it's hatched", and has no hatching.
- A double click on "Look closer", at the ladybird, also presses "Add to album", which takes its place.
- With the browser's font at 24 pixels, the album scrolls sideways at 412 wide and less, and at 360
  "Keep looking" is cut off. At 720 wide, the Album button is off the screen. With the usual font,
  only two of thirteen sizes spilled, 280 and 681 wide, and by 31 pixels at most.

### Tried, and found right

All of it was on the released page, in Chromium, in real time, with simulated input and no real GPU.

- **Loading:** the Wasm or the workers' script missing, which the page reports, one worker failing,
  and a discovery made while the Wasm was 12 seconds late.
- **Coming back:** a tab that was frozen, or left and returned to by Back, caught up with another's
  changes. Two discoveries made while storage was full were saved with the next, once there was room.
- **Keys:** + and - on the keypad and as other layouts have them, Caps Lock, Ctrl, shortcuts typed
  into a title, Escape in nested dialogs, Enter held on Delete, and scrolling the album by keys.
- **Gestures:** pinches, a third finger, letting go outside the picture, two mouse buttons at once,
  and turning the phone. Go there left the whole picture on screen in nine sizes, six of them
  sideways, from the page's top and its foot.
- **Pictures:** I looked at eight views from all four animals, and held eleven discoveries' pictures
  against their verdicts and stories. The opening view at 3840 by 2160 took 20 seconds to sharpen.
- **Long use:** opening an album of 22 snapshots six times didn't add to the memory. About 2,000
  random clicks, keys, drags and resizes caused no panic.
