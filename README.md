# The Clockwork Nautilus

A one-button game on a 2D canvas. A valve travels along the spiral of a brass shell, and a press
floods or drains the chamber that it has reached. That changes the shell's depth and its tilt, and
the tilt aims a jet that pulses by itself. Steer into the pearls, and each one adds a chamber.

    stet run --watch    # serves it at http://127.0.0.1:8080
    stet test           # the page's tests need Chromium
    stet release        # writes the site to site/dist

It's written in Stet, whose pages are experimental. It has been tried only in Chromium.

## Decided rules and limits

- **Fingers that land together are one press.** A finger that lands within 100 ms of real time after
  a finger that pressed is no press, on the sea or the instruments. A later one is a press, even if
  another is still down. Each click of a mouse or a pen is a press, however quick.
- **Nothing is a press while Ctrl, Alt or Command is held,** whether it's a key, a click or a tap.
  Shift makes no difference.
- **R and M also work in the pause and the results.** M leaves the dialog open, and R begins the
  player's own dive of the same reef, even after the pilot's. A held key acts once. They do nothing
  in the menu, or while the help is open.
- **Z works wherever R does,** even in the second between the finish and the results, but never in
  the pilot's dive, its pause or its results. After a dive that caught every pearl, the results have
  no button for it, and Z still goes back to the last pearl.
- **Each step back counts as winding back once,** so Z twice in a row is "Wound back 2 times".
  Winding back to the start is starting over, and costs nothing.
- **The button over the sea is under the title,** or beside the dial on an upright screen. It's gone
  while the pause or the results are open. A click on it leaves the focus where it was, so Enter
  still presses the valve.
- **Hurrying never runs more than half a beat in a frame,** so the valve is still seen in every
  chamber. Below 20 frames a second, that makes it less than four times the pace.
- **F, the mouse and each finger are separate holds,** and the dive hurries until the last is let
  go. Sliding off the button ends a hold, and sliding back on doesn't begin one.
- **No hold begins with Ctrl, Alt or Command held, and pressing one of them ends a hold of F.** So
  does opening the browser's context menu. In those cases a browser may never say that F came up.
  Shift and Caps Lock make no difference.
- **Hurry is at the bottom right,** or beside the dial on an upright screen, and is gone while the
  pause or the results are open. It isn't lit during "Get ready", even if it's held. It never takes
  the focus, since the keyboard has F. While one finger holds it, another can tap the other buttons.
- **The dial magnifies the shell's middle,** more with each pearl, so that the smallest chambers can
  be read. They keep their directions and their order of size. The shell in the sea is to scale.
- **Gold numbers are never left out.** If their lines are too short to hold them apart, as just
  before a very near miss, all the numbers shrink. Numbers are painted over the shell too.
- **Pearls and rock meet a circle, which is shown as a brass ring** round the shell in the sea. It
  grows with the shell, and the dial has none. It lies behind the shell, so it hides no chamber, and
  the animal covers it at the stern. Rock is painted with its corners rounded, so at a sharp peak a
  scrape can still come with 2 or 3 units of water showing.
- **A pearl that's out of sight is marked.** While the next pearl's middle is past the right edge of
  the screen, two chevrons at that edge show its depth. They show in the player's dive and the
  pilot's, from "Get ready" on, but not behind the menu.
- **A pearl may be out of reach once the player has left the pilot's route,** even if none has been
  missed. A reef has to be the same for everyone, so its pearls are never laid again during a dive.

## Playing

Choose a reef, and press Space, click or tap to work the valve. During a dive, holding F hurries,
Escape pauses, Z winds back, R starts over and M turns the sound off. The pause screen also has a
slower pace.

The dotted line is where you're going, and the red line is where a press would send you now. The
thin, numbered lines are for the chambers that the valve reaches next. Gold leads to the pearl.
Numbers keep clear of each other, and no line runs over one. A number moves along its line to find
room, and a thin white line that has none goes without.

- There are five named reefs, and an uncharted one that's new each time. The first two say when to
  press, and the first also slows down for it.
- The valve runs from the largest chamber to the smallest, and then starts again. A new chamber is
  the largest, and arrives empty.
- Rock never ends a dive. The shell slides along it, and that counts as a scrape.
- Catching every pearl earns a star. Doing so without a scrape earns another, and so does doing it
  within par, which is the number of presses that the pilot used. The browser keeps your best.
- A dive stands still for about a second before it starts, and half as long before it resumes. It
  takes no presses then. It also stands still for a second at the finish, before the results show.
- The dial's numbers and water can be read in every chamber, wherever the valve is.

### Hurrying

While you hold F, or the Hurry button with a finger or the main mouse button, a dive runs at four
times the normal pace, which is 240 ticks a second. The button is lit meanwhile.

- That's so in your dive and the pilot's, with Slow clockwork on, and where Glass Lagoon would slow
  down. When you let go, the pace is at once what it would have been.
- Presses work as usual, and holding is never one. Hurrying costs no star.
- "Get ready" and the second before the results take as long as ever. A hold that begins during
  "Get ready" takes effect once the dive moves.
- Pausing, leaving the window, winding back, starting over and reaching the finish each end a hold,
  and it takes a fresh one to hurry again.
- F does nothing in the menu, the help, the pause or the results.

### Winding back

Z, or the button that says "Back to pearl 2", winds the clockwork back so that you can try a pearl
again. The button stands out once you've missed one, and the pause and the results offer it too.

- A dive is bookmarked at each catch, until a pearl is missed. Winding back goes to the latest
  bookmark that's at least a second of the dive's own time behind, and forgets any later one. So
  doing it again at once goes one pearl further. With no such bookmark, it starts over.
- Everything returns to how it was then, including Presses and Scrapes, and the dive stands still as
  it does at a start.
- The stretch that you gave up stays in the sea as a faint wake, with a dot at each press. Winding
  back again before swimming on lengthens it. Otherwise a new wake replaces it.
- **It costs the second and third stars.** A dive that was wound back to a pearl still counts toward
  your best tally, and can earn "Every pearl". Starting over gives you a clean dive, with no wake.
- There's no limit to how often, and a dive is recorded each time that it reaches the finish.

## The rules that it keeps

The rules are in site/src/rules, which knows nothing of the page. A proof covers the calls that
return, and those about the page also rest on Stet's experimental model of one.

### One press changes exactly one chamber, which is always either full or empty

**Proved.** A chamber has only the two states. The valve is always in a chamber, and moves to the
next at the end of each beat. A press changes the valve's chamber and no other. As time passes, none
of a player's chambers fills or drains, and only the handlers for their keys and pointer can make a
press for them. However long a frame stalls, the dive is never run for more than half a beat at
once. The handlers for Space, for a pointer going down and for the dial's click each make one press
at most, and none with Ctrl, Alt or Command held. Nor do they make one for a repeat of Space, for
any button but the main one, or for the click that follows a pointer's press. A finger that presses
has its time kept, and a finger that lands within 100 ms of the kept time makes no press.

**Only tested.** That the dive is run only once in each frame, so that the valve isn't carried past
a chamber. That nothing but a finger's press changes the kept time, so that a tap with several
fingers is one press and a later finger is another. That the browser's events come to one press for
each key, click or tap even if it's held, and that none is taken while the dive stands still. That a
key which is still held when the pause or the results appear does nothing to them, and nor does a
press that comes just after the finish. What R and M do on each screen.

### Lift and tilt come from the sizes and positions of the flooded chambers

**Proved.** Each chamber is smaller than the one outside it. The shell's weight and its moments are
exact sums over the chambers, and a press moves them by just that chamber's water. The lift is the
share of the shell that's air less the share that's water, so flooding any chamber gives less lift,
and draining one gives more. Between the jet's pulses, that makes the shell sink or rise faster on
the next tick. A shell that isn't swinging starts to turn toward its tilt. On every tick a dive
swims by its own shell's load, its jet and the current. The surface and the rock change only its
depth and how fast that's changing.

**Only tested.** Whatever takes a sine or an arctangent. That's the measuring of each chamber from
the outline that's drawn, the step from the moments to the tilt, and the direction of the jet. Tests
try every possible shell: each balances at its tilt, and none tilts as far as 50°. Also only tested
are how strong each force is, when the jet pulses, and that the shell never swims backward.

### Each pearl adds a chamber

**Proved.** The shell always has seven chambers and one more for each pearl caught. The next pearl
is caught just when it touches the circle of the shell's radius. It stays the next until then, or
until the whole shell is past the whole pearl, and only winding back changes what became of it.

**Only tested.** That pearls are far enough apart for none to be touched out of turn, and that the
radius is 44 and grows by 2 with each pearl.

### Pearls lie along a route that the page has already swum

A pilot swims open water with the player's own physics, and drops pearls where it has been. The rock
is then grown round its track.

**Checked as each reef is made,** by swimming the pilot's presses again. The search tries again if
that fails, and panics after 500 tries.

**Proved.** No chart can be made unless that swim passes within 15 units of each pearl, catches them
all, and reaches the finish without being stopped by rock, in just as many presses as par. That swim
is made of a player's own presses and ticks, and the pilot that you watch repeats it tick for tick.

**Only tested.** That the search finds a reef. The tests try the named reefs and some random ones,
and slow/every_reef.stet, which is run by hand, has found all 99,999 uncharted ones.

### A dive that's wound back is the one that its kept presses make

**Proved.** At every moment, a player's dive is just what the presses that were kept would have made
from the start, even with several on one tick. Each catch before the first miss is bookmarked on its
own tick, and nothing else is. Winding back goes to the latest bookmark that's at least 60 ticks
behind, whenever there is one, and forgets the later ones. It keeps the presses that had been made
by then, and makes none. The pilot can't be wound back, and the page's clock never winds back.

**Only tested.** That the page starts over when there's no bookmark, moves the view, and stands
still. The wake, and the route on the results' chart. What Z and the button do on each screen, and
the button's words. A slow model swims the kept presses again after random runs of presses and
winding back, and compares the whole route.

### A hurried dive is the one that the same presses make unhurried

**Proved.** Two dives of a reef with the same helm and the same presses are the same on any tick,
however their time was cut into frames. If they've been wound back equally often, so are their
scores, from which the stars come. The step that swims a frame gives the dive four times the frame's
length, up to a fifth of a second, while it has a hold, and otherwise no more than the frame's
length. Only the handlers for F and for a pointer going down on Hurry begin a hold, and only in a
dive or its "Get ready". Neither makes a press, or begins a hold with Ctrl, Alt or Command held, for
a repeat of F, or for any button but the main one. Letting go of one hold ends it and no other.
Pausing, winding back and starting over end them all, and the finish calls the code that does. A
hold doesn't speed the countdown of "Get ready" or of the second before the results.

**Only tested.** That each frame of a dive takes that step once, and that the pilot behind the menu
doesn't hurry. That the browser's events let a hold go: F coming up, a pointer lifting, sliding off
or being canceled, and the tab being hidden. That the button is lit, keeps off the focus and lets a
second finger tap the others. That a hurried dive finishes on the same tick.

**Neither.** That a hold ends when the main mouse button comes up while another stays down, and that
a long touch on Hurry opens no menu. The test browser can do neither.

### Gold leads to the pearl

**Proved.** Each point of a forecast is where the dive will be, with no press, with a press now, or
with one in the middle of the numbered chamber's beat. A course is marked as catching the pearl just
when the dive has caught it by the course's last point. No course's solid line or number is painted
gold unless it's so marked, and the advice counts on a catch only for such a course. While the shell
is off course, each press that's so marked has its chamber's number painted.

**Only tested.** How far ahead the lines run, and where they mark a scrape. That a line which does
catch the pearl is gold and has its number on it, and the color of the dots and of the pearl's ring.
The advice's words, and that following it clears the guided reefs.

### Rock and stars

**Proved.** Each tick leaves the shell within the room that was found between the roof and the
floor, if there's any, and a dive with no scrapes has never been stopped by rock. A score's figures
are the dive's own. Each time that a dive's time is taken back is counted, and the count never
falls. No star is earned without every pearl and what its own title asks, and the second and third
need a count of none. Every pearl always earns the first, and an unbroken dive as good as the
pilot's earns all three. Recording a dive never takes a star or a best score away.

**Only tested.** Finding that room, which looks at five points on each side of the shell, so that
its rim can dip a few units into a sharp peak. That a long slide is one scrape. That the page
records the player's dives each time that they finish, and not the pilot's, and that the browser
keeps them.

### What the page shows

**Proved.** The sea's painter is given the shell's own radius. Just before the shell is painted, a
circle is traced round its middle, with the radius that pearls and rock meet. Unless the painter is
told that it's behind the menu, it paints the marker just when the next pearl's middle is past the
camera's right edge, at that edge and at that pearl's depth. When a shell is numbered, each chamber
gets one number, counting from 1 at the smallest. A line's number is on that line, and is that of
the chamber to press for it. The forecast's lines are painted before their numbers, and the places
that are found for two numbers can't overlap unless both are gold.

**Only tested.** That gold numbers keep apart too, that the red line finds room for its number, and
that no line shows through one. That at 1280 by 800 each of the dial's numbers is at least 13 pixels
and clear of the valve. That the controls fit, on thirteen screens from 320 by 568 up. That the circle
is then painted as a ring that can be seen, where the shell is. That the marker can be seen, that
the camera's edge is the screen's, and that the menu has no marker. That the dial is numbered, that
the order under it and the advice count the same way, and that a number comes out as the right
digits. Page tests read back the figures, sample pixels of the dial, the sea and the chart, and read
the digits 1 to 8 by their shapes. One plays a dive through all nine sizes of shell, and reads its
rim, its ring, its chambers, the valve's chamber and the lift gauge at each.

### With the sound off, the page is silent

**Proved.** No event is played while the sound is off, and nothing else sends the speaker a tone.

**Only tested.** That a press starts a tone while the sound is on, and the scale. Tests listen at
the speaker's port, so they don't hear Web Audio itself, and nobody has listened.

A tone that's ringing as the sound is turned off is left to die away, which takes about a second.

## The code

| In site/src | |
|-|-|
| rules/ | The shell, its motion, the pilot, forecasts and scores |
| paint/ | Everything that's drawn on a canvas |
| game.stet | The page's state and its clock |
| app.stet | The page, whose views are in the files beside it |

The page uses Stet's look, dialogs, shortcuts and icons. Space is handled outside the shortcuts,
since it has to work whichever button has the focus, and must ignore repeats. So is F, since the
shortcuts don't hear a key come up, and would tell it from Shift+F. Toasts were left out because the
advice changes several times a second and belongs in one place, and tooltips because a pointer over
the sea is there to press. extra/undo was left out because it steps back one change at a time and
keeps a redo, where a bookmark is chosen by its age and the later ones are forgotten.
