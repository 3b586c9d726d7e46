# The Clockwork Nautilus

This is a one-button game on a 2D canvas. A valve travels along the spiral of a brass shell, and a
press floods or drains the chamber that it has reached. That changes the shell's depth and its tilt,
and the tilt aims a jet that pulses by itself. You steer into the pearls of a reef, and each one
adds a chamber.

It's written in Stet, whose pages are experimental, and it has been tried only in Chromium.

## Run it, and play a first dive

    stet run --watch

1. Open http://127.0.0.1:8080, and choose Glass Lagoon.
2. After "Get ready", the shell swims off. The label under the large dial says what a press would
   do, beginning with "Drain 7".
3. A second later it says "Flood 5", time slows, and the page says "Press now, to get closer!" Press
   Space once. Chamber 5 fills with water, and the label changes to "Drain 5".
4. Press once each time that the page says "Press now", and otherwise leave the valve alone.
5. At the finish, the results say "4 of 4 pearls in Glass Lagoon, and a shell of 11 chambers."

Only the first two reefs give advice, so learn to read the lines. The dotted line is where you're
going, and the red line is where a press would send you now. The thin, numbered lines are for the
chambers that the valve reaches next. Gold leads to the pearl.

| To | Use |
|-|-|
| Press the valve | Space, or a click or a tap on the sea or the instruments |
| Hurry | F or the Hurry button, held down |
| Wind back to a pearl | Z, or the button that says "Back to pearl 2" |
| Start over | R |
| Pause, and find the Slow clockwork switch | Escape |
| Turn the sound off or on | M |

## Rules and limits

A *tick* is a sixtieth of a second of a dive's own time, and a *beat* is the 28 ticks that the valve
spends in each chamber.

### The shell and the reefs

- The valve runs from the largest chamber to the smallest, and then starts again. A new chamber is
  the largest, and arrives empty.
- There are five named reefs, and an uncharted one that's new each time.
- A reef is the same for everyone, so its pearls are never laid again during a dive. Once you leave
  the pilot's route, a pearl may be out of reach even if you have missed none.
- Pearls and rock meet a circle, which grows with the shell. Rock never ends a dive. The shell
  slides along it, and that counts as a scrape.
- A dive stands still for about a second before it starts, and half as long before it resumes, and
  takes no presses then. It also stands still for a second at the finish, before the results show.

### Stars

- Catching every pearl earns a star. Doing so without a scrape earns another, and so does doing it
  within par, which is the number of presses that the pilot used.
- A dive that was wound back to a pearl can't earn the second or third star. It can still earn the
  first, and counts toward your best tally.
- A dive is recorded each time that it reaches the finish, and the browser keeps your best.

### Keys, clicks and taps

- No key, click or tap is a press or begins a hold while Ctrl, Alt or Command is held. Shift and
  Caps Lock make no difference.
- In a dive, Space always presses the valve. Enter works whichever button has the focus, which is
  the dial as a dive starts. Hurry never takes the focus, and a click on the button that winds back
  leaves it where it was.
- Each click of a mouse or a pen is a press, however quick. Fingers that land together are one
  press, so a finger that lands within 100 ms of real time after one that pressed is no press. A
  later finger is a press, even if another is still down.
- While one finger stays down, another can tap any button or switch, in a dive, a dialog or the
  menu. That's so if the first is on Hurry, even once its hold has ended, and otherwise unless the
  two landed within 100 ms. Such a tap acts once, as it lifts, if it's still on the button that it
  landed on.
- The browser may give a tap near a button to that button, so one that just misses the dial can land
  on "Back to the start".
- R, M and Z work all through a dive, its pause and its results, but not in the menu or the help.
  Each acts once if it's held. M leaves a dialog open, and R begins your own dive of the same reef,
  even after the pilot's.
- The letter keys go by their Latin letters, so F, Z, R and M do nothing in a layout without them.
  Only F works with Shift.

### Hurrying

While you hold F, or the Hurry button with a finger or the main mouse button, a dive runs at four
times the normal pace, which is 240 ticks a second. The button is lit meanwhile.

- That's so in your dive and the pilot's, with Slow clockwork on, and where Glass Lagoon would slow
  down. When you let go, the pace is at once what it would have been.
- Presses work as usual, and holding is never one. Hurrying costs no star.
- A frame never runs more than half a beat, so the valve is still seen in every chamber. Below 20
  frames a second, hurrying is therefore less than four times as fast.
- "Get ready" and the second before the results take as long as ever. A hold that begins during "Get
  ready" takes effect, and lights the button, once the dive moves.
- F, the mouse and each finger are separate holds, and the dive hurries until the last is let go.
  Sliding off the button ends a hold, and sliding back on doesn't begin one.
- Pausing, leaving the window, winding back, starting over and reaching the finish each end every
  hold, and it takes a fresh one to hurry again.
- Pressing Ctrl, Alt or Command ends a hold of F, and so does opening the context menu, since the
  browser might then never say that F came up.
- F does nothing in the menu, the help, the pause or the results.

### Winding back

Winding the clockwork back lets you try a pearl again, as often as you like.

- A dive is bookmarked at each catch, until a pearl is missed. Winding back goes to the latest
  bookmark that's at least 60 ticks behind, and forgets any later one. So doing it again at once
  goes one pearl further.
- Everything returns to how it was then, including Presses and Scrapes, and the dive stands still as
  it does at a start. Each step counts, so Z twice in a row is "Wound back 2 times".
- With no bookmark to go to, it starts over. That costs nothing, and gives you a clean dive with no
  wake.
- The stretch that you gave up stays in the sea as a faint wake, with a dot at each press. Winding
  back again before swimming on lengthens it. Otherwise a new wake replaces it.
- The button over the sea stands out once you've missed a pearl, and the pause and the results offer
  it too. After a dive that caught every pearl the results have no such button, but Z still goes
  back to the last pearl.
- Z does nothing in the pilot's dive, its pause or its results.

### The advice

Glass Lagoon and Kelp Gardens say when to press, and Glass Lagoon also slows down for it. The advice
gives the first of these that applies.

1. It says that you're on course, or which press would catch the pearl.
2. It says which press would get you at least 45 units closer.
3. It says "Rock ahead!" if the dotted line meets rock.
4. It gives the way down, if the dotted line passes over the pearl and ends at the surface. It tries
   making every press that sinks the shell at least 8 units a second faster, as the valve comes to
   it. If that passes the pearl at least 45 units deeper, it names the first press, and then the
   next.
5. It says "No way to the pearl is in sight." if the dotted line reaches the pearl.
6. It says "Hold steady", which never lasts more than five seconds of the dive.

The dial outlines the advised chamber in gold, even for a press that only gets closer. After the
last pearl the advice is "On to the finish.", and only the lines warn of rock.

The advice doesn't find every catch. Except for the way down, it tries one press at a time, in the
valve's chamber and the next six. So it misses a catch that takes two presses in open water or on
the floor, or finer timing than the middle of a beat, and it may find a way just after saying that
none is in sight. The way down only gets you closer, and promises no catch.

### The picture

- The lines' numbers keep clear of each other, and are painted over the lines and the shell. A
  number moves along its line to find room, and a thin white line that has none goes without.
- Gold numbers are never left out. If their lines are too short to hold them apart, as just before a
  very near miss, all the numbers shrink.
- The shell in the sea is to scale. The dial magnifies its middle, more with each pearl, so that
  every chamber's number and water can be read wherever the valve is. The chambers keep their
  directions and their order of size.
- The circle that meets pearls and rock is shown as a brass ring, in the sea but not on the dial. It
  lies behind the shell, so it hides no chamber, and the animal covers it at the stern.
- Rock is painted just where it stops the shell, corners and all, so no more than 3 units of water
  show between it and the ring at a scrape.
- While the next pearl's middle is past the right edge of the screen, two chevrons at that edge mark
  its depth. They show in your dive and the pilot's, from "Get ready" on, but not behind the menu.
- If the browser is set to reduce motion, the sea behind the menu stands still.
- Forced colors aren't supported. In a contrast theme, the row of pearls can't be read.

### The layout

- Nothing covers the shell in a dive, on any screen from 320 by 568 up, either way round. The camera
  keeps its ring in a *lane* that no box, button or dial enters. Lines and pearls can still pass
  behind a box, as they do behind the counts when the shell floats on a wide screen.
- On a wide screen the lane runs from top to bottom, so up to 900 pixels wide the title wraps and
  the gauges are stacked. The button that winds back is under the title, and Hurry is at the bottom
  right.
- On an upright screen the lane is between the advice and the dial, and if the whole depth doesn't
  fit there, the sea slides up and down. The two buttons are beside the dial.
- Both buttons are gone while the pause or the results are open.

### Sound

With the sound off, no tone is started. One that's ringing as it's turned off is left to die away,
which takes about a second.

## What is proved, and what is only tested

**How the page joins the proved parts together is only tested.** Only tests show that each key,
click or tap reaches the right code once, that the clock measures each frame and runs the dive once
for it, and that what is shown or saved belongs to your dive. A proof covers the calls that return,
and those about the page rest on Stet's experimental model of one.

### Proved

- **One press changes exactly one chamber,** the valve's, which is always full or empty. None of
  yours changes by itself. The valve moves on at the end of each beat, and a dive never runs more
  than half a beat at once.
- **Only Space, a pointer going down and a click on the dial press for you,** once at most. None
  does with Ctrl, Alt or Command held, and nor does a repeat of Space, another mouse button, the
  click that follows a pointer's press, or a finger within 100 ms of the time noted for one that
  pressed.
- **Lift and balance are exact sums over the chambers,** each of which is smaller than the one
  outside it. The lift is the share that's air, less the share that's water. Between the jet's
  pulses, flooding any chamber makes the shell sink faster, and draining one makes it rise faster. A
  shell that isn't swinging starts to turn toward its tilt. Only its water, its jet and the current
  move it, except that the surface and the rock change its depth and how fast that's changing.
- **Each pearl adds a chamber** to the first seven. The next pearl is caught just when it touches
  the shell's circle, and is missed only once the whole shell is past it. Only winding back changes
  what became of it.
- **Pearls lie on a route that has been swum.** A pilot drops them as it swims with your physics,
  and the rock is grown round its track. Each reef is checked as it's made, and none is offered
  unless the pilot's presses pass within 15 units of each pearl, catch them all, and finish at par
  with no scrape. They would take you the same way, and the pilot that you watch repeats them.
- **The shell stays in the room that was found** between the roof and the floor, if there's any. A
  dive with no scrapes has never been stopped by rock.
- **No star is earned without what it asks,** nor the second or third after winding back. A score
  has the dive's own figures, and counts each winding back. Every pearl always earns the first star,
  an unbroken dive as good as the pilot's earns all three, and recording a dive never takes anything
  away.
- **Your dive is just what the presses that you kept would make,** at any pace. Bookmarks are made,
  chosen and forgotten as the rules say. Winding back keeps the earlier presses and makes none, and
  the pilot can't be wound back.
- **A held frame swims four times its length,** up to a fifth of a second, and any other swims no
  more than its length. The code for F and Hurry makes no press, and begins a hold only in a dive or
  its "Get ready", never with Ctrl, Alt or Command, a repeat of F or another mouse button. Letting
  go ends just that hold, and pausing, winding back and starting over end them all. No hold shortens
  the time that a dive stands still.
- **Gold leads to the pearl.** Each point of a line is where the dive will be with no press, a press
  now, or one in the middle of the numbered chamber's beat. A solid line or its number is gold only
  if that course catches the pearl, and while you're off course each line that catches it has its
  number.
- **The advice is "Press now!" or "On course" only if that course catches the pearl.** It's "Hold
  steady" only if the dotted line stops short of the pearl, "No way" only if the line reaches it,
  and neither if the line is marked with a scrape.
- **What is sent to be painted fits the dive.** The shell in the sea and its ring have the radius
  that pearls and rock meet, and the camera keeps the ring in the lane that it's given, if it fits.
  In a dive, the marker is at the next pearl's depth, just while that's past the camera's edge. A
  numbered shell counts from 1 at its smallest chamber. A line's number is on that line, is painted
  after it, and names the chamber to press. Two numbers can't overlap unless both are gold.
- **No tone is started while the sound is off.**

### Only tested

- **Whatever takes a sine or an arctangent is only tested:** measuring the chambers, finding the
  tilt and aiming the jet. Every possible shell balances at its tilt, which is under 50°. Tests also
  check each force's strength, when the jet pulses, and that the shell never swims backward.
- **The search finds a reef,** or else it panics after 500 tries. Tests try the named reefs and some
  random ones, and slow/every_reef.stet, which is run by hand, has found all 99,999 uncharted ones.
  Pearls are too far apart to be touched out of turn, and the circle's radius is 44, plus 2 a pearl.
- **The room between the rock is found** at five points on each side of the shell, so its rim can
  dip a few units into a sharp peak. A long slide is one scrape.
- **Going over par doesn't cost the second star, nor a scrape the third.** Your dives are recorded
  and kept, but never the pilot's.
- **The other rules for keys, fingers, hurrying and winding back hold.** Those include taking no
  press while the dive stands still, what each key does on each screen, held keys, a second finger's
  taps, the other ways that a hold ends, the slower paces and the wake. Nothing else changes a
  finger's noted time, begins a hold or winds back.
- **A line that catches the pearl is gold,** and the lines run as far as they should and mark their
  scrapes. The advice names the right chamber, and the dial outlines the one to wait for. Following
  the advice clears the guided reefs and gets any shell off the surface, and "Hold steady" ends
  within five seconds.
- **The picture looks as the rules say,** by samples of its pixels. Those cover the shell at all
  nine sizes, the rock, the marker, the numbers and the digits 1 to 8. At 1280 by 800, the dial's
  numbers are at least 13 pixels and clear of the valve.
- **The lane is wide enough and clear** on 93 screens, and the controls fit on thirteen. On an
  upright phone, the advice is also clear of a floating shell's lines and numbers.
- **A press starts a tone, and the notes keep to their scale.** Tests count the tones that are asked
  for, so they don't hear Web Audio itself, and nobody has listened.

### Neither

Nothing checks the dial's gold outline for a press right now. The test browser can't check that a
hold ends when the main mouse button comes up while another stays down, or that a long touch on
Hurry opens no menu.

## Where things are

    stet prove      # proves the claims
    stet test       # needs Chromium, and takes about ten minutes
    stet release    # writes the site to site/dist

| In site/ | What it holds |
|-|-|
| src/rules/ | The shell, its motion, the pilot, forecasts and scores, which know nothing of the page |
| src/paint/ | Everything that's drawn on a canvas |
| src/game.stet | The page's state and its clock |
| src/keys.stet | The keyboard |
| src/pointer.stet | Clicks and taps, and the rule about fingers that land together |
| src/hurry.stet, src/winding.stet | The Hurry button with its holds, and the button that winds back |
| src/app.stet | The page, whose other views are in the files beside it |
| layout.css | Where everything goes during a dive, on each kind of screen |
| src/testing/ | The helpers that the page's tests share |

Each .tests file has one subject, and is named for it. A page test starts from `open_menu` or
`dive_into` in testing/steps.tests, and reads the page with words.tests and pixels.tests. If it has
to press on an exact tick, or know where something should be painted, it starts from a `Twin`, which
swims the same dive beside the page. The claims and the tests' models say some rules a second time
on purpose, so don't merge them with the code that they check.

The page uses Stet's look, dialogs, shortcuts and icons. Space and F aren't shortcuts, since Space
has to work whichever button has the focus, and F has to be heard coming up. Toasts were left out
because the advice changes several times a second, and tooltips because a pointer over the sea is
there to press. extra/undo was left out because it steps back one change at a time and keeps a redo,
where a bookmark is chosen by its age.

Stet lists the page as using Navigation, because a click made by code could follow a link.
pointer.stet clicks only buttons and labels, and the page has no links.
