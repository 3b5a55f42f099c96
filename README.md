# Borrowed Eyes

Borrowed Eyes is a web page that shows one orchard through the eyes of a pigeon, a bee, a dog and a
snail. You look around as one animal, jump into any other that you can make out, and find twelve
things, most of which only one of them can see. An album shows each discovery side by side through
all four pairs of eyes, and you can compare and keep any other view in the same way.

## Start it

The page is written in Stet, whose pages are experimental, and it has been tried only in Chromium.
Run this in the project's folder, and open http://127.0.0.1:8080.

    stet run --watch

You begin as the pigeon, facing a red barn. The picture takes a few seconds to sharpen.

1. **Make a discovery.** Press H for a hint. You turn to some apples, and the caption says "You've
   spotted something." Press Enter. The album opens at "Windfall apples", and shows that they're too
   faint for the dog. Press Escape to close it.
2. **Jump.** Click Dog in the top bar. You turn to it, and the caption says "You can make out the
   dog." Click "Borrow its eyes". After a blink the orchard is blue and yellow, and the notes say
   "You are the dog".
3. **Keep a snapshot.** Press C, and your view is shown through all four pairs of eyes. Click the
   title field, type "Low down", and click Keep. The page says "Kept. It's in the album." Press
   Escape and then A, and the album has "Low down" below the apples.

| To | Pointer | Keys |
|-|-|-|
| Turn | Drag, click a spot, or click the strip under the picture | Arrows |
| Zoom | Wheel, pinch, double click, or the buttons | + and - |
| Jump, or make a discovery | Click the thing | Enter, with it in the middle and the focus on the picture |
| Find an animal | Its button in the top bar | |
| Be shown what's next | Hint | H |
| See the view through all four pairs of eyes | Compare | C |
| Open the album | Album | A |
| Open it at a thing that you've found | See it in the album | Enter, as above |
| Skip to its snapshots, if it has any | Snapshots, in the whole album's top bar | |
| Go back to a snapshot or a discovery | Go there, in the album | |

## What's proved, and what's only tested

It's [proved](#proved) that you can jump into or discover only what you make out, that every animal
can be reached, and that each of the twelve things can be found. So are a comparison's lists, the
limits on snapshots and the route of Go there. The proofs take the measured size and contrast of
each thing as given. Those measurements, what the pictures show, and that each click or key calls
the right rule are [only tested](#only-tested).

## The rules

### The eyes

| | Field of view | Closest zoom | One cell | Receptors | In the dark |
|-|-|-|-|-|-|
| Pigeon | 320° | 8° | 0.04° | blue, green, red | poor |
| Bee | 280° | 40° | 1° | ultraviolet, blue, green | poor |
| Dog | 240° | 20° | 0.2° | blue, and one for both green and red | good |
| Snail | 140° | 60° | 2° | one, for blue and green | best |

The *view* is the angle along the picture's longer side, and goes from the closest zoom to the field
of view. Every animal can turn all the way around, and aim the middle of the view up to 70° above or
below the horizon. Past straight up a picture shows more sky, and past straight down more ground,
with nothing in either.

No picture or strip shows anything outside the eye's field of view. Whatever is more than half of
that field from the middle, across or up or down, is hatched as blind. In high contrast mode, light
or dark, the hatching stays and the swatches keep their colors, while text and buttons take yours.

These eyes are simplified, not measured, and the smallest creatures are larger than life. The bee's
colors are stand-ins, which the owner accepts as bold enough, though they show as little as half of
the measured contrast.

### Making things out

You can jump into an animal, or discover a thing, only when you make it out. A thing is *made out*
when it's near the middle of the view, at least 4 of the eye's cells across, at least a fiftieth of
the view across, and at least 12% different from its background to one of the eye's receptors. Its
size and contrast are measured by tracing rays through the scene, and are kept in a table, the
*survey*. Its size is the width of a disc with the same area as the part that shows, so a long, thin
thing counts as smaller than its length.

*Near the middle* goes by the box around the part that shows, and not by the thing's own shape, as
the owner has settled. The middle of the view has to be in that box, or outside it by at most a
fiftieth of the view, both across and up or down. That margin is 2° in a view of 100°, and never
more than 6.4°.

If several things are near the middle, the page *picks* one to act on: the nearest that these eyes
are good enough for, or else the nearest of the rest. That's outlined or named only if it's made
out. Otherwise the caption says just that something is there, and why it can't be made out. The
owner accepts that it may say so even of a thing that makes no difference to the picture.

### Clicks and drags

Anywhere on the page, two clicks or taps on one spot within half a second are a *double click*, and
slower ones are two clicks. The time is from the end of the first to the start of the second, and a
spot is 48 pixels square. A double click on the picture zooms, unless its first click jumps or makes
a discovery.

Closing a dialog leaves you as you were, and never turns you, jumps or makes a discovery, except
that Go there takes you where it says. So if the first half of a double click closes any dialog, the
second does nothing. A click elsewhere, or later, works as usual, and so do the keys.

A drag with the mouse or one finger only turns. However soon it comes after a jump, a hint or a
zoom, it ends where it would once the picture had settled. Whatever was dragged before a jump lands
doesn't change where you land. During the blink of a jump, and all the way of a Go there, you can't
jump, discover or compare.

### The album

The album and its snapshots are kept in the browser, and are the same in every tab. They outlast a
reload, which puts you back in the pigeon. If another tab takes away the discovery that the album is
open at, it shows all the rest. A discovery's four pictures are taken from where its finder was, so
only the eyes differ. Pictures on screen are painted first.

A saved album with a repeat, or with something that its finder couldn't make out, isn't loaded at
all, though one that was written by hand and keeps those rules is. The owner accepts that one bad
discovery costs the rest, with no message. So **no change to the scene or the eyes may make a saved
discovery bad.**

### Comparing

A *comparison* shows the present view from the present animal's place, in four pictures that differ
only in the eyes. Each has the view's middle, is as wide as the view's angle and two thirds as tall,
and has that eye's color and sharpness, even closer than it can zoom.

An eye *catches* one of the twelve things if the center of its box is in the picture and not
hatched, edges included, and it meets the three limits above on size and contrast. The list under
each picture names those that are in the album now, and only counts the rest. Comparing never makes
a jump or a discovery, or names a thing that isn't in the album.

### Snapshots

Keep saves a comparison as a *snapshot*. The album shows them below the discoveries, newest first,
where each can be retitled, or deleted after a question.

- A title is trimmed, and a blank one becomes "Untitled". One of over 40 characters is refused.
  Characters are Unicode code points, so a flag counts as two.
- Keeping the same view again only retitles its snapshot, where it stands. Views are *the same* if
  they're from one animal, and differ in direction and in zoom by at most a thousandth of the view.
- There are 24 at most, and another is refused.
- One that the browser can't save isn't kept, and the page says so.
- They don't count toward the twelve or change hints, and "Start a new album" leaves them.
- A saved one that can't be read or breaks these rules is left out, and the album says how many
  were. Of two of the same view, or of more than 24, it's the newer that's left out. Its text stays
  in the browser, and takes up none of the 24 places.
- Nothing done to one snapshot loses another, or a discovery.

### Going back

*Go there* closes the album and takes you back. For a snapshot you end as the animal whose place
it's from, with the very direction and zoom that were kept. For a discovery you end as its finder,
with the thing centered and zoomed as a hint would show it. The picture is then on screen and has
the keyboard's focus. What's in the middle is outlined and captioned as usual, and acted on only
when you ask.

- It never makes a discovery, and changes nothing that's saved.
- It's no exception to the rule for jumps. To reach another animal it turns you to that one and
  jumps, by way of a third if it can't be made out, as the bee can't by the pigeon. One jump takes
  about half a second, and two take under two seconds. With no jump to make, you're there at once.
- Turning on the way doesn't change where you end. Another Go there takes over, once any jump that
  has begun has landed.

### If the browser's graphics restart

Every picture comes back by itself, in an open album or comparison too. Your animal, your view and
all that's saved stay as they were. If the browser hasn't given a canvas back after five seconds,
the page says to reload.

## Known limits

- A double click on "Look closer" also presses the button that takes its place, such as "Add to
  album".
- A title that's just a zero-width space is kept, and shows as nothing.
- In a window 390 pixels wide, a title of 40 Ws makes the question before deleting scroll sideways.
- The page spills sideways by up to 31 pixels at a few widths, such as 280 and 681. With the
  browser's font at 24 pixels, the album scrolls sideways at 412 and less, "Keep looking" is cut off
  at 360, and the Album button is off the screen at 720.
- A comparison's pictures are 720 by 480 in any window, which limits the pigeon's sharpness in a
  view wider than 29°, and the dog's past 144°.
- On four cores with no GPU, a comparison takes under a second to paint. A full album with 24
  snapshots takes 25 to 45 seconds, and about 600 MB more while it's open.

## The full lists

### Proved

Looking, jumping and discovering:

- A thing is made out exactly when the rule above says so, with those numbers, and never with its
  center 30° or more from the middle, across or up or down.
- Turning and zooming go where they're asked to, and stop exactly at their limits.
- If the eyes are good enough for a thing, then aiming anywhere in its box picks it, at any zoom. A
  thing is outlined exactly when it's picked and made out.
- A jump or a discovery is offered only for what you make out.
- A jump succeeds exactly when you make out the other animal, and a refused one changes nothing. No
  other rule can move you into an animal that you weren't making out.
- Every animal can be reached from any other in two jumps at most.
- A thing that you try to add goes into the album exactly when it's made out and new, and alters no
  other. No album holds a repeat, or something that its finder couldn't make out.
- Each of the twelve things can be found, and each animal has one that no other can find. Each finds
  exactly what it could when the first albums were saved.
- There's a hint until the album is full, and it points only at what your eyes are good enough for.
  After two hinted jumps at most, it points at something new.

Comparisons, snapshots and going back:

- A comparison's list has exactly what those eyes catch, and names only what's in the album.
- There are 24 snapshots at most, and no two are the same view. One that can be read is left out
  only as a repeat or for lack of room, and all that are left out are counted.
- Keeping is refused for lack of room exactly when the view is new and there are 24. A new view
  becomes the newest snapshot, with its title, unless the saved order was changed by hand. A known
  one changes only its title.
- A title that's accepted is what was typed, trimmed, or "Untitled" if that's blank.
- Saving or deleting a snapshot touches only what's saved under its id, and never the discoveries.
- From anywhere, the route for Go there ends at exactly its view. It has two jumps at most, each
  into an animal that you're then making out.
- Each discovery's view is the one that a hint would give its finder, with the thing centered, made
  out and picked.

The pictures:

- Every picture is traced in the one scene, from the right animal's place, and uses no receptors but
  those of the eyes that it's for.
- The part of a comparison's picture that's set aside for painting has exactly the pixels that are
  wholly within that eye's field of view.

### Checked by the compiler

- Only one small file, whereabouts.stet, can change which animal you are, or where you look.
- Only a discovery or "Start a new album" saves the album, only saving or deleting a snapshot
  changes one, and nothing else is saved.
- The action behind Go there makes no discovery and saves nothing.
- Stet's `Dialog` is used only by way of `GuardedDialog`, which guards against double clicks.
- Only the orchard's own code builds a scene, and the tracer uses no animal's receptors.

### Checked as it runs

A saved album, and each saved snapshot's title, direction and zoom, are checked as they're loaded.

### Only tested

The scene and the survey:

- The survey is what the scene measures, and the measuring is right on simple shapes.
- Each thing that isn't too small is drawn in the survey's box, at the survey's size, and changes
  the picture by 12% or more exactly when it can be made out.
- Surfaces have the same colors for all, and each eye has its own colors and blur.

The pictures:

- The main picture, the strip, a discovery and a comparison each have the right direction, light and
  sharpness. Tests hold them against a plain painting from every place through every pair of eyes.
- A comparison's four pictures have one direction and scale. They and the strip are left clear where
  they're blind, and the hatching and the swatches show, in high contrast mode too.
- There's sky past straight up, and ground past straight down.
- The picture is never wider than the field of view during a glide.\*
- Pictures on screen are painted first.
- Every picture comes back when Chromium's GPU process is crashed, with no GPU and with one that's
  drawn in software. The message to reload is tested only with a pretended loss.
- The page says so if the orchard can't be loaded.

Clicks, keys and moving:

- Gestures, keys and buttons call the right rules, and the page says and outlines their answers.
- The right thing is picked when the middle isn't in the box of one that the eyes are good enough
  for.
- A second click does nothing after each way of closing each dialog, by mouse and by finger. The
  picture and the dialogs have the same limits for a double click, on a busy page too.
- A drag keeps the zoom and ends in the same place, in the middle of each kind of glide and through
  a landing, by mouse and by finger.
- whereabouts.stet itself changes the animal only by a jump.\*
- Nothing moves you while a comparison is open,\* and nothing is discovered meanwhile.
- Go there follows its route to the right view, even if keys are pressed meanwhile. It closes the
  album, and leaves the picture on screen with the focus.

The album and snapshots:

- A discovery goes by where you are at that moment.
- Both read back as they were saved. Of two snapshots of one view, or of more than 24, it's the
  newer that's left out.
- An open album keeps up with another tab's changes, and is blank only if it's empty.\*
- A title is refused only for its length. The page shows the newest snapshot first, acts on the
  right one, and shares them between tabs.
- The page asks before it empties the album or deletes a snapshot.

Those marked \* are checked after every event of every page test. The stories in the album are
neither proved nor tested.

## The code

Read site/src/rules/visit.stet first. It says whose eyes the visitor has, what she makes out and
where she can jump. Then site/src/page/visitor.stet has what she can do, and site/src/app.stet puts
the page together. A file's tests are beside it, and site/src/steps.tests has the steps that the
page tests share.

| Folder | What's in it |
|-|-|
| site/src/rules | The eyes, the survey, jumps, the album, comparisons and snapshots, with the claims |
| site/src/scene | A small ray tracer, with light in four bands |
| site/src/orchard | The orchard's shapes, and the measuring of them |
| site/src/page | The views, which draw on 2D canvases, and the workers that trace the pictures |
| test | Python scripts that drive the built page in Chromium, for what a page test can't do |

Five files' names need explaining:

- The **studio** runs as Wasm in each worker. It keeps the scene, and traces one small picture of it
  at a time.
- The **darkroom** hands out that work, the most urgent first, and keeps the finished prints.
- The **easel** paints prints onto the canvases that never move, in the album and in a comparison.
- A **plate** is one of a comparison's pictures. Its file says which pixels are seen, and where each
  one looks.
- The **shelf** is the list of snapshots, with its rules. Each is saved under its own key, which is
  "snapshot/" and a random id.

These commands check the page and ship it:

    stet test             # needs Chromium, and takes about ten minutes
    stet test --scripts   # also needs Python 3 and `chromium` on the PATH
    stet prove
    stet release          # writes the site to site/dist

After changing the scene or an eye, write the survey again with the command below, or a test will
fail. It also accepts the change, since the saved album's claim reads the survey. `stet prove` then
says whether every animal and discovery can still be reached. The claims in sight.stet, gaze.stet
and comparison.stet repeat each eye's numbers on purpose, so change those along with the table here.

    stet run scripts/survey.stet && stet check --fix && stet accept

The page uses Stet's look, icons, dialog, shortcuts, tooltips and extra/gestures. It leaves these:

- extra/zoomable is for a picture with edges, while this one wraps around and is traced again as
  it's zoomed.
- The gestures' `Taps` has a double click that's quicker than half a second.
- Toasts covered the picture, so the caption gives the messages.
- extra/data_table sorts and filters, which the album's rows of pictures don't need.
- Tabs would keep the album from opening with discoveries and snapshots together.
- `storage.records` shows a change before it knows whether it could be saved.
