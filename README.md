# The Clockwork Nautilus

A one-button game on a 2D canvas. A valve travels along the spiral of a brass shell, and a press
floods or drains the chamber that it has reached. That changes the shell's depth and its tilt, and
the tilt aims a jet that pulses by itself. Steer into the pearls, and each one adds a chamber.

    stet run --watch    # serves it at http://127.0.0.1:8080
    stet test           # the page's tests need Chromium
    stet release        # writes the site to site/dist

It's written in Stet, whose pages are experimental. It has been tried only in Chromium.

## Decided rules and limits

- **Fingers that land together are one press.** A finger that lands within 100 ms of real time after
  a finger that pressed is no press, on the sea or the instruments. A later one is a press, even if
  another is still down. Each click of a mouse or a pen is a press, however quick.
- **Nothing is a press while Ctrl, Alt or Command is held,** whether it's a key, a click or a tap.
  Shift makes no difference.
- **R and M also work in the pause and the results.** M leaves the dialog open, and R begins the
  player's own dive of the same reef, even after the pilot's. A held key acts once. They do nothing
  in the menu, or while the help is open.
- **Z works wherever R does,** even in the second between the finish and the results, but never in
  the pilot's dive, its pause or its results. After a dive that caught every pearl, the results have
  no button for it, and Z still goes back to the last pearl.
- **Each step back counts as winding back once,** so Z twice in a row is "Wound back 2 times".
  Winding back to the start is starting over, and costs nothing.
- **The button over the sea is under the title,** or beside the dial on an upright screen. It's gone
  while the pause or the results are open. A click on it leaves the focus where it was, so Enter
  still presses the valve.
- **Hurrying never runs more than half a beat in a frame,** so the valve is still seen in every
  chamber. So it's slower on a slow screen: below 20 frames a second, less than four times the pace.
- **F, the mouse and each finger are separate holds,** and the dive hurries until the last is let
  go. Sliding off the button ends a hold, and sliding back on doesn't begin one.
- **No hold begins with Ctrl, Alt or Command held, and pressing one of them ends a hold of F.** So
  does opening the browser's context menu. In those cases a browser may never say that F came up.
  Shift and Caps Lock make no difference.
- **Hurry is at the bottom right,** or beside the dial on an upright screen, and is gone while the
  pause or the results are open. It isn't lit during "Get ready", even if it's held. It never takes
  the focus, since the keyboard has F.
- **While one finger stays down, another can tap any button or switch,** in a dive, a dialog or the
  menu. That's so on Hurry, even once its hold has ended, and anywhere else unless the two landed
  within 100 ms. Such a tap acts once, as it lifts, if it's still on the button that it landed on.
- **The dial magnifies the shell's middle,** more with each pearl, so that the smallest chambers can
  be read. They keep their directions and their order of size. The shell in the sea is to scale.
- **Gold numbers are never left out.** If their lines are too short to hold them apart, as just
  before a very near miss, all the numbers shrink. Numbers are painted over the shell too.
- **Pearls and rock meet a circle, which is shown as a brass ring** round the shell in the sea. It
  grows with the shell, and the dial has none. It lies behind the shell, so it hides no chamber, and
  the animal covers it at the stern. Rock is painted just where it stops the shell, corners and all,
  so no more than 3 units of water show between it and the ring at a scrape.
- **Nothing covers the shell in a dive,** on any screen from 320 by 568 up, either way round. The
  camera keeps its ring in a lane that no box, button or dial enters. On a wide screen the lane runs
  from top to bottom, so up to 900 pixels wide the title wraps and the gauges are stacked. On an
  upright one it's between the advice and the dial, and if the whole depth doesn't fit there, the
  sea slides up and down. Lines and pearls can still pass behind a box, as they do behind the counts
  when the shell floats on a wide screen.
- **A pearl that's out of sight is marked.** While the next pearl's middle is past the right edge of
  the screen, two chevrons at that edge show its depth. They show in the player's dive and the
  pilot's, from "Get ready" on, but not behind the menu.
- **A pearl may be out of reach once the player has left the pilot's route,** even if none has been
  missed. A reef has to be the same for everyone, so its pearls are never laid again during a dive.
- **The dial's gold outline marks the advised chamber,** even for a press that only gets closer.
- **After the last pearl, only the lines warn of rock.** The advice is then "On to the finish."
- **The letter keys go by their Latin letters,** so F, Z, R and M do nothing in a layout without
  them. Only F works with Shift.
- **Enter works whichever button has the focus,** which is the dial as a dive starts. In a dive,
  Space always presses the valve.
- **The browser may give a tap near a button to that button,** so one that just misses the dial can
  land on "Back to the start".
- **Forced colors aren't supported.** In a contrast theme, the row of pearls can't be read.

## Playing

Choose a reef, and press Space, click or tap to work the valve. During a dive, holding F hurries,
Escape pauses, Z winds back, R starts over and M turns the sound off. The pause screen also has a
slower pace.

The dotted line is where you're going, and the red line is where a press would send you now. The
thin, numbered lines are for the chambers that the valve reaches next. Gold leads to the pearl.
Numbers keep clear of each other, and no line runs over one. A number moves along its line to find
room, and a thin white line that has none goes without.

- There are five named reefs, and an uncharted one that's new each time. The first two say when to
  press, and the first also slows down for it.
- The valve runs from the largest chamber to the smallest, and then starts again. A new chamber is
  the largest, and arrives empty.
- Rock never ends a dive. The shell slides along it, and that counts as a scrape.
- Catching every pearl earns a star. Doing so without a scrape earns another, and so does doing it
  within par, which is the number of presses that the pilot used. The browser keeps your best.
- A dive stands still for about a second before it starts, and half as long before it resumes. It
  takes no presses then. It also stands still for a second at the finish, before the results show.
- The dial's numbers and water can be read in every chamber, wherever the valve is.

### The advice

In Glass Lagoon and Kelp Gardens, the advice gives the first of these that applies.

1. That you're on course, or which press would catch the pearl.
2. Which press would get you at least 45 units closer.
3. "Rock ahead!", if the dotted line meets rock.
4. The way down, if the dotted line passes over the pearl and ends at the surface. It tries making
   every press that sinks the shell at least 8 units a second faster, as the valve comes to it. If
   that passes the pearl at least 45 units deeper, it names the first press, and then the next.
5. "No way to the pearl is in sight.", if the dotted line reaches the pearl.
6. "Hold steady", which never lasts more than five seconds of the dive.

**It doesn't find every catch.** Except for the way down, it tries one press at a time, in the
valve's chamber and the next six. So it misses a catch that takes two presses in open water or on
the floor, or finer timing than the middle of a beat, and it may find a way just after saying that
none is in sight. The way down only gets you closer, and promises no catch.

### Hurrying

While you hold F, or the Hurry button with a finger or the main mouse button, a dive runs at four
times the normal pace, which is 240 ticks a second. The button is lit meanwhile.

- That's so in your dive and the pilot's, with Slow clockwork on, and where Glass Lagoon would slow
  down. When you let go, the pace is at once what it would have been.
- Presses work as usual, and holding is never one. Hurrying costs no star.
- "Get ready" and the second before the results take as long as ever. A hold that begins during
  "Get ready" takes effect once the dive moves.
- Pausing, leaving the window, winding back, starting over and reaching the finish each end a hold,
  and it takes a fresh one to hurry again.
- F does nothing in the menu, the help, the pause or the results.

### Winding back

Z, or the button that says "Back to pearl 2", winds the clockwork back so that you can try a pearl
again. The button stands out once you've missed one, and the pause and the results offer it too.

- A dive is bookmarked at each catch, until a pearl is missed. Winding back goes to the latest
  bookmark that's at least a second of the dive's own time behind, and forgets any later one. So
  doing it again at once goes one pearl further. With no such bookmark, it starts over.
- Everything returns to how it was then, including Presses and Scrapes, and the dive stands still as
  it does at a start.
- The stretch that you gave up stays in the sea as a faint wake, with a dot at each press. Winding
  back again before swimming on lengthens it. Otherwise a new wake replaces it.
- **It costs the second and third stars.** A dive that was wound back to a pearl still counts toward
  your best tally, and can earn "Every pearl". Starting over gives you a clean dive, with no wake.
- There's no limit to how often, and a dive is recorded each time that it reaches the finish.

## The rules that it keeps

The rules are in site/src/rules, which knows nothing of the page. A *tick* is a sixtieth of a second
of a dive's own time, and a *beat* is the 28 ticks that the valve spends in each chamber.

**One gap is shared by every rule below: how the page joins the proved parts together is only
tested.** That means that each key, click or tap reaches the right code once, that the clock
measures each frame and runs the dive once for it, and that the lines, figures and stars which are
shown or saved are those of the dive that you're playing.

A proof covers the calls that return, and those about the page rest on Stet's experimental model of
one.

### One press changes exactly one chamber, which is always either full or empty

**Proved.**
- A chamber is full or empty. A press changes the valve's chamber and no other, and none of your
  chambers fills or drains by itself.
- The valve is always in a chamber, and moves to the next at the end of each beat. However long a
  frame stalls, the dive is never run for more than half a beat at once.
- Only the code for Space, for a pointer going down and for a click on the dial can press for you,
  and each makes one press at most.
- That code makes no press with Ctrl, Alt or Command held, for a repeat of Space, for any mouse
  button but the main one, or for the click that follows a pointer's press.
- A finger that presses has its time noted, and one that lands within 100 ms of that is no press.

**Only tested.** That nothing else changes the noted time. That no press is taken while the dive
stands still. That a key which is still held when the pause or the results appear does nothing to
them, and nor does a press just after the finish. What R and M do on each screen. That a second
finger's tap on the dial is one press, though the page makes such a tap's click on other buttons.

### Lift and tilt come from the sizes and positions of the flooded chambers

**Proved.**
- Each chamber is smaller than the one outside it.
- The shell's weight and its balance are exact sums over the chambers, and a press changes them by
  just that chamber's water.
- The lift is the share of the shell that's air, less the share that's water. So between the jet's
  pulses, flooding any chamber makes the shell sink faster, and draining one makes it rise faster.
- A shell that isn't swinging starts to turn toward its tilt.
- The shell is moved by its own water, its jet and the current. The surface and the rock change only
  its depth and how fast that's changing.

**Only tested.** Whatever takes a sine or an arctangent: measuring each chamber from its drawn
outline, turning the balance into a tilt, and aiming the jet. Tests try every possible shell, and
each balances at its tilt, which is under 50°. Also how strong each force is, when the jet pulses,
and that the shell never swims backward.

### Each pearl adds a chamber

**Proved.**
- The shell always has seven chambers, and one more for each pearl caught.
- The next pearl is caught just when it touches the shell's circle, and is missed only once the
  whole shell is past the whole pearl. Only winding back changes what became of it.

**Only tested.** That pearls are too far apart to be touched out of turn, and that the circle's
radius is 44 and grows by 2 with each pearl.

### Pearls lie along a route that the page has already swum

A pilot swims open water with the player's own physics, and drops pearls where it has been. The rock
is then grown round its track.

**Checked as each reef is made,** by swimming the pilot's presses again. The search tries again if
that fails, and panics after 500 tries.

**Proved.**
- No reef is offered unless that swim passes within 15 units of each pearl, catches them all, and
  reaches the finish with no scrape, in just as many presses as par.
- The same presses would take you the same way, and the pilot that you watch repeats them tick for
  tick.

**Only tested.** That the search finds a reef. The tests try the named reefs and some random ones,
and slow/every_reef.stet, which is run by hand, has found all 99,999 uncharted ones.

### A dive that's wound back is the one that its kept presses make

**Proved.**
- At every moment, your dive is just what the presses that you kept would have made from the start.
- Each catch before the first miss is bookmarked on its own tick, and nothing else is.
- Winding back goes to the latest bookmark that's at least 60 ticks behind, whenever there is one,
  and forgets the later ones. It keeps the presses that had been made by then, and makes none.
- The pilot can't be wound back.

**Only tested.** That the page winds back only when you ask, and starts over if there's no bookmark.
That it then moves the view and stands still. The wake, the route on the results' chart, the
button's words, and what Z and the button do on each screen.

### A hurried dive is the one that the same presses make unhurried

**Proved.**
- The same presses on the same ticks make the same dive, at any pace. The score is the same too, if
  the two were wound back equally often.
- While there's a hold, a frame swims four times its length, up to a fifth of a second. Otherwise it
  swims no more than its length.
- The code for F and for Hurry makes no press. It begins a hold only in a dive or its "Get ready",
  and never with Ctrl, Alt or Command held, for a repeat of F, or for any button but the main one.
- Letting go of one hold ends it and no other. Pausing, winding back and starting over end them all.
- A hold doesn't shorten "Get ready", or the second before the results.

**Only tested.** That nothing but F and Hurry begins a hold, so that resuming doesn't bring one
back. That a hold ends at the finish, when F comes up, when a pointer lifts, slides off or is
canceled, and when the tab is hidden. The normal and slow paces, and that the pilot behind the menu
doesn't hurry. That a hurried dive finishes on the same tick. That the button is lit and keeps off
the focus. That a second finger's tap does what it would do alone.

**Neither.** That a hold ends when the main mouse button comes up while another stays down, and that
a long touch on Hurry opens no menu. The test browser can do neither.

### Gold leads to the pearl

This is about the lines and their numbers. The advice may also name a chamber that only gets you
closer, and the dial outlines that one in gold too.

**Proved.**
- Each point of a line is where the dive will be: with no press, with a press now, or with one
  halfway through the valve's stay in the numbered chamber.
- A solid line or its number is gold only if that course catches the pearl.
- The advice is "Press now!" or "On course" only if that course catches the pearl.
- It's "Hold steady" only if the dotted line stops short of the pearl, and "No way" only if the line
  reaches it. It's neither if the line is marked with a scrape.
- While the shell is off course, each line that catches the pearl has its chamber's number painted.

**Only tested.** How far ahead the lines run, and where they mark a scrape. That a line which does
catch the pearl is gold and has its number on it, and the color of the dots and of the pearl's ring.
The advice's words, which chamber it says to wait for, and that following it clears the guided
reefs and gets any shell off the surface. That the dotted line reaches each of their pearls within
five seconds, which is what ends "Hold steady".

**Neither.** That the dial outlines the chamber that the advice names.

### Rock and stars

**Proved.**
- The shell stays within the room that was found between the roof and the floor, if there's any. A
  dive with no scrapes has never been stopped by rock.
- A score has the dive's own figures, and counts every time that it was wound back.
- No star is earned without every pearl and what its own title asks, and a dive that was wound back
  earns neither the second nor the third.
- Every pearl always earns the first star, and an unbroken dive as good as the pilot's earns all
  three.
- Recording a dive never takes a star or a best score away.

**Only tested.** Finding that room, which looks at five points on each side of the shell, so that
its rim can dip a few units into a sharp peak. That the rock is painted where it is, and within 3
units of the ring at a scrape. That a long slide is one scrape. That going over par doesn't cost the
second star, and a scrape doesn't cost the third. That the page records your dive each time that it
finishes, and never the pilot's, and that the browser keeps the record.

### What the page shows

**Proved.** These say what is sent to be painted, and not how it looks.
- The shell in the sea, and the circle round it, have the radius that pearls and rock meet.
- The camera has that whole ring inside the lane that it's given, if the ring fits.
- In a dive, the marker is painted just when the next pearl's middle is past the camera's right
  edge, at that edge and at that pearl's depth.
- When a shell is numbered, each chamber gets one number, counting from 1 at the smallest.
- A line's number is on that line's course, and is that of the chamber to press for it.
- Numbers are painted after the lines, and two can't overlap unless both are gold.

**Only tested,** by reading back the page's text and sampling its pixels.
- That gold numbers keep apart too, that the red line finds room for its number, and that no line
  shows through one.
- That the ring and the marker can be seen, that the camera's edge is the screen's, and that the
  menu has no marker.
- That the dial is numbered as the order under it and the advice count, and that the digits 1 to 8
  come out right. At 1280 by 800, each of its numbers is at least 13 pixels and clear of the valve.
- The shell's rim, ring, chambers, valve and lift gauge, at all nine sizes.
- That the lane is wide enough and clear of every box, on 93 screens. That on an upright phone the
  advice is also clear of a floating shell's lines and numbers.
- That the controls fit and are clear of each other, on thirteen screens from 320 by 568 up.

### With the sound off, the page is silent

**Proved.** No tone is started while the sound is off.

**Only tested.** That a press starts a tone while the sound is on, and the scale. Tests count the
tones that are asked for, so they don't hear Web Audio itself, and nobody has listened.

A tone that's ringing as the sound is turned off is left to die away, which takes about a second.

## The code

| In site/src | |
|-|-|
| rules/ | The shell, its motion, the pilot, forecasts and scores |
| paint/ | Everything that's drawn on a canvas |
| game.stet | The page's state and its clock |
| keys.stet, taps.stet | The keyboard, the pointer, and a tap beside another finger |
| app.stet | The page, whose views are in the files beside it |

The page uses Stet's look, dialogs, shortcuts and icons. Space is handled outside the shortcuts,
since it has to work whichever button has the focus, and must ignore repeats. So is F, since the
shortcuts don't hear a key come up, and would tell it from Shift+F. Toasts were left out because the
advice changes several times a second and belongs in one place, and tooltips because a pointer over
the sea is there to press. extra/undo was left out because it steps back one change at a time and
keeps a redo, where a bookmark is chosen by its age and the later ones are forgotten.

Stet lists the page as using Navigation, because a click made by code could follow a link. taps.stet
clicks only buttons and labels, and the page has no links.
