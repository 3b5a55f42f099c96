# Borrowed Eyes

One orchard, seen through the eyes of a pigeon, a bee, a dog and a snail. You begin as the pigeon.
Look around, jump into any animal that you can make out, and find twelve things, most of which only
one of them can see. The album shows each discovery side by side through all four pairs of eyes.
Any view can be compared in the same way, and kept as a snapshot. The album can take you back to
any discovery or snapshot.

It's written in Stet, whose pages are experimental. It has been tried only in Chromium.

    stet run --watch      # serves it at http://127.0.0.1:8080
    stet test             # needs Chromium, and takes about five minutes
    stet test --scripts   # also needs Python 3 and `chromium` on the PATH
    stet prove
    stet release          # writes the site to site/dist

## Using it

| To | Pointer | Keys |
|-|-|-|
| Turn | Drag, click a spot, or click the strip under the picture | Arrows |
| Zoom | Wheel, pinch, double click, or the buttons | + and - |
| Jump, or make a discovery | Click the thing | Enter, with it in the middle and the focus on the picture |
| Find an animal | Its button in the top bar | |
| Be shown what's next | Hint | H |
| See the view through all four pairs of eyes | Compare | C |
| Open the album | Album | A |
| Open it at a thing that you've found | See it in the album | Enter, as above |
| Skip to its snapshots, if it has any | Snapshots, in the whole album's top bar | |
| Go back to a snapshot or a discovery | Go there, in the album | |

Anywhere on the page, two clicks or taps on one spot within half a second are a *double click*.
Slower ones are two clicks. The time is from the end of the first to the start of the second, and a
spot is 48 pixels square. A double click on the picture zooms, unless its first click jumps or makes
a discovery.

A drag with the mouse or one finger only turns. However soon it comes after a jump, a hint or a
zoom, it ends where it would once the picture had settled. Whatever was dragged before a jump lands
doesn't change where you land.

When a click or tap closes any dialog, another on that spot within half a second does nothing. A
click elsewhere, or later, works as usual, and so do the keys. So closing a dialog never turns you,
jumps or makes a discovery, except that Go there takes you where it says.

The album is kept in the browser, and is the same in every tab. If another tab takes away the
discovery that it's open at, it shows all the rest. A reload puts you back in the pigeon. Each album
picture is taken from where the finder was, so only the eyes differ.

If the browser's graphics restart, every picture comes back by itself, in an open album or
comparison too. Your animal, your view and all that's saved stay as they were. The page can't do
that until the browser gives its canvases back, so if one is still lost after five seconds, it says
to reload.

## The eyes

| | Field of view | Closest zoom | One cell | Receptors | In the dark |
|-|-|-|-|-|-|
| Pigeon | 320° | 8° | 0.04° | blue, green, red | poor |
| Bee | 280° | 40° | 1° | ultraviolet, blue, green | poor |
| Dog | 240° | 20° | 0.2° | blue, and one for both green and red | good |
| Snail | 140° | 60° | 2° | one, for blue and green | best |

The *view* is the angle along the picture's longer side, and goes from the closest zoom to the field
of view. Every animal can turn all the way around, and aim the middle of the view up to 70° above or
below the horizon. Past straight up a picture shows more sky, and past straight down more ground,
with nothing in either.

No picture or strip shows anything outside the eye's field of view. That holds in high contrast mode
too, light or dark, where blind parts are still hatched and the swatches keep their colors. Text and
buttons take your own colors.

These are simplified, and are not measurements. A real pigeon has a fourth receptor, which reaches
into the near ultraviolet, and a real snail sees even less than this one. The bee's colors are
stand-ins, and the smallest creatures are larger than life.

## The rules

A thing is *made out* when it's near the middle of the view, at least 4 of the eye's cells across,
at least a fiftieth of the view across, and at least 12% different from its background to one of the
eye's receptors. Its size and contrast are measured by tracing rays through the scene, and the
results are kept in a table, the *survey*. Its size is the width of a disc with the same area as the
part that shows, so a long, thin thing counts as smaller than its length.

*Near the middle* goes by the box around the part of the thing that shows. The middle of the view
has to be in that box, or outside it by at most a fiftieth of the view, both across and up or down.
That margin is 2° in a view of 100°, and never more than 6.4°.

If several things are near the middle, the page *picks* one to act on: the nearest that these eyes
are good enough for, or else the nearest of the rest. That's outlined or named only if it's made out.
Otherwise the caption says just that something is there, and why it can't be made out.

The owner has settled these:

- The caption may say "Something is here", even of a thing that makes no difference to the picture.
- Aim goes by the box and the margin, and not by the thing's own shape.
- The bee's colors are bold enough, though they show as little as half of the measured contrast.
- One bad saved discovery may cost the rest of the album, with no message. So **no change to the
  scene or the eyes may make a saved discovery bad.**

### Comparing

A *comparison* shows the present view from the present animal's place, through all four pairs of
eyes. Each picture has the view's middle, is as wide as the view's angle and two thirds as tall, and
has that eye's color and sharpness, even closer than it can zoom. Whatever is more than half of the
eye's field of view from the middle, across or up or down, is hatched as blind.

An eye *catches* one of the twelve things if the center of its box is in the picture and not hatched,
edges included, and it meets the limits above: 4 cells, a fiftieth of the view, and 12%. The list
under each picture names those that are in the album now, and only counts the rest.

- The four pictures differ only in the eyes, and show nothing outside an eye's field of view.
- Comparing never makes a jump or a discovery, or names a thing that isn't in the album. Closing it
  leaves you as you were. It doesn't open during the blink of a jump.

### Snapshots

Keep saves a comparison as a *snapshot*. The album shows them below the discoveries, newest first,
where each can be retitled, or deleted after a question. Pictures on screen are painted first.

- A title is trimmed, and a blank one becomes "Untitled". One of over 40 characters is refused.
  Characters are Unicode code points, so a flag counts as two.
- Keeping the same view again only retitles its snapshot, where it stands. Views are *the same* if
  they're from one animal, and differ in direction and in zoom by at most a thousandth of the view.
  That's less than a pixel, and lets zooming in and out again, which ends at 99.999°, count.
- There are 24 at most, and another is refused.
- They outlast a reload, and are the same in every tab. One that the browser can't save isn't kept,
  and the page says so.
- They don't count toward the twelve or change hints, and "Start a new album" leaves them.
- A saved one that can't be read or breaks these rules is left out, and the album says how many were.
  Of two of the same view, or of more than 24, it's the newer that's left out. Its text stays in the
  browser, and takes up none of the 24 places.
- Nothing done to one snapshot loses another, or a discovery.

### Going back

*Go there* closes the album and takes you back. For a snapshot you end as the animal whose place it's
from, with the direction and zoom that were kept. For a discovery you end as its finder, with the
thing centered and zoomed as a hint would show it. The picture is then on screen and has the
keyboard's focus. What's in the middle is outlined and captioned as usual, and acted on only when
you ask.

- It ends at the very view that a snapshot kept, so keeping that again only retitles it.
- It never makes a discovery, and changes nothing that's saved.
- It's no exception to the rule for jumps. To reach another animal it turns you to that one and
  jumps, by way of a third if it can't be made out, as the bee can't by the pigeon. One jump takes
  about half a second, and two take under two seconds. With no jump to make, you're there at once.
- On the way, as in any blink, you can't jump, discover or compare, and turning doesn't change where
  you end. Another Go there takes over, once any jump that has begun has landed.
- A double click on it counts once, as on anything that closes a dialog.

### What's proved, and what's tested

The proofs are about the rules, and take the survey as given. That the page calls the right rule for
each click or key, and shows its answer, is only tested.

**Proved** of looking, jumping and discovering:

- A thing is made out exactly when the rule above says so, with those numbers. So nothing is made out
  that's hidden, too small or too faint, or whose center is 30° or more from the middle of the view,
  across or up or down.
- Turning and zooming go where they're asked to, and stop exactly at the limits above.
- If the eyes are good enough for a thing, then aiming anywhere in its box picks it, at any zoom.
- A thing is outlined exactly when it's the one picked and it's made out.
- A jump that you try succeeds exactly when you make out the other animal, and a refused one changes
  nothing. No other rule can move you into an animal that you weren't making out.
- Every animal can be reached from any other in two jumps at most, whichever way you're looking.
- A thing that you try to add goes into the album exactly when it's made out and isn't there yet.
  Adding it loses or alters no other.
- No album holds a repeat, or something that its finder's eyes couldn't make out.
- Each of the twelve things can be made out by some animal, and each animal has one that no other
  can make out from its own place.
- Each animal can find exactly what it could when the first albums were saved, so no saved discovery
  has gone bad.
- There's a hint until the album is full, and it points only at what your eyes are good enough for.
  After two hinted jumps at most, it points at something new.

**Proved** of comparisons, snapshots and going back:

- A comparison's list has exactly what those eyes catch. It names only what's in the album, and
  counts the rest.
- The album has 24 snapshots at most, and no two are the same view.
- A snapshot that has been read from the browser is left out only as a repeat or for lack of room.
  All that are left out are counted, including those that couldn't be read.
- Keeping is refused for lack of room exactly when the view is new and there are 24.
- A new view is kept with its title, as the newest snapshot, unless the saved order was changed by
  hand.
- Keeping a snapshot's view again changes only its title, even when there are 24.
- A title that's accepted is what was typed, trimmed, or "Untitled" if that's blank.
- Saving or deleting a snapshot touches only what's saved under its id, and never the discoveries.
- From anywhere, the route for Go there ends at exactly the view's animal, direction and zoom. It has
  two jumps at most, each into an animal that you're then making out.
- Each discovery has a view to go back to, which is the one that a hint would give its finder. In it
  the thing is centered, made out and picked.

**Proved** of the pictures:

- Every picture is traced in the one scene, from the right eye: an animal's view from its own, as the
  survey is, a discovery from its finder's, and a comparison from its one place.
- A picture that's meant for one animal's eyes uses no other's receptors.
- The part of a comparison's picture that's set aside for painting has exactly the pixels that are
  wholly within that eye's field of view.

Which way a picture faces, its light and sharpness, and what the page does paint are only tested. So
are the sky and ground past straight up and down.

**Checked by the compiler,** for the whole page:

- Only one small file, whereabouts.stet, can change which animal you are, or where you look.
- The album is saved in just two places: a discovery, and "Start a new album".
- Nothing else is saved but snapshots, and those in just two places: saving one, and deleting one.
- The action behind Go there makes no discovery and saves nothing.
- Only the orchard's own code builds a scene, and the tracer uses no animal's receptors.

**Checked as it runs:** a saved album with a repeat, or with something that its finder couldn't make
out, isn't loaded at all. One that was written by hand and keeps those rules is. A saved
snapshot can't be read if its title, direction or zoom breaks the rules.

**Only tested:**

- That the survey is what the scene measures, and that the measuring is right on simple shapes.
- That the pictures agree with the survey. For each animal and each thing that isn't too small for
  it, a test draws the thing's tiles with it and without it. It has to be in the survey's box and
  of the survey's size, and to change the picture by 12% or more exactly when it can be made out.
- That the page puts the right picture in each place. Tests read back the main picture and the strip
  for every animal, and the four pictures of one discovery and one comparison, and hold each against
  a plain painting from every animal's place through every animal's eyes.
- That a comparison's four pictures have one direction and scale, and are left clear where they're
  blind, as the strip is. A script reads the hatching and the swatches back from the screen, with
  forced colors and without. The shape of the toadstools was only looked at.
- That nothing moves you while a comparison is open, which is checked after every event of every page
  test, and that nothing is discovered meanwhile.
- That the album and the snapshots read back as they were saved, and that of two snapshots of one
  view, or of more than 24, it's the newer that's left out.
- That a title is refused only for its length, and that the page shows the newest snapshot first,
  acts on the right one, shares them between tabs, and asks before it deletes one.
- That Go there follows its route to the right view, even if keys are pressed meanwhile, closes the
  album, and leaves the picture on screen with the focus.
- That a second click does nothing, after each way of closing each dialog, by mouse and by finger.
  And that the picture and the dialogs have the same limits for a double click, on a busy page too.
- That a drag keeps the zoom and ends in the same place, in the middle of each kind of glide and
  through a landing, by mouse and by finger.
- That pictures on screen are painted first.
- That every picture comes back as it was when Chromium's GPU process is crashed, with no GPU and
  with one that's drawn in software. The message to reload is tested only with a pretended loss.
- That an open album keeps up with another tab's changes, and is blank only if it's empty.
- That surfaces have the same colors for all, since a ray brings the same light whichever animal it's
  for. And each eye's colors and blur.
- That whereabouts.stet itself changes the animal only by a jump, and that the picture is never wider
  than the field of view during a glide. Both are checked after every event of every page test.
- That a discovery goes by where you are at that moment, and that emptying the album asks first.
- Which thing is picked when the middle isn't in the box of one that the eyes are good enough for.
- The page itself: that its gestures, keys and buttons call those rules, and what it says and draws,
  including the outline.

The stories in the album are neither proved nor tested.

## The code

| Folder | What's in it |
|-|-|
| site/src/rules | The eyes, the survey, jumps, the album, comparisons and snapshots, with the claims |
| site/src/scene | A small ray tracer, with light in four bands |
| site/src/orchard | The orchard's shapes, and the measuring of them |
| site/src/page | The views, and the workers that trace the picture in tiles, as Wasm |
| test | Python scripts that drive the built page in Chromium, for what a page test can't do |

The picture is drawn on a 2D canvas. A new view starts blurred, and takes a few seconds to sharpen
on four cores. A comparison's pictures are 720 by 480 in any window, which limits the pigeon's
sharpness in a view wider than 29°, and the dog's past 144°. They take under a second. A full album
with 24 snapshots takes about 25 seconds to finish, and about 600 MB more while it's open, in
Chromium with no GPU.

Each snapshot is saved under its own key, "snapshot/" and a random id, and not by `storage.records`,
which shows a change before it knows whether it could be saved.

After changing the scene or an eye, write the survey again, or a test will fail. `stet prove` then
says whether every animal and discovery can still be reached. The saved album's claim reads the
survey, so a change to it has to be accepted too. The claims in sight.stet, gaze.stet and
comparison.stet repeat each eye's numbers on purpose, so change those along with the tables here.

    stet run scripts/survey.stet && stet check --fix && stet accept

The page uses Stet's look, icons, dialog, shortcuts, tooltips and extra/gestures. It leaves
extra/zoomable, which is for a picture with edges, while this one wraps around and is traced again
as it's zoomed. It leaves the gestures' `Taps`, whose double click is quicker than half a second.
It leaves toasts, which covered the picture, so the caption gives the messages. And it leaves
extra/data_table, since the album is rows of pictures with nothing to sort or filter, and tabs, so
that opening the album shows discoveries and snapshots together.
