# The Clockwork Nautilus

A one-button game on a 2D canvas. A valve travels along the spiral of a brass shell, and a press
floods or drains the chamber that it has reached. That changes the shell's depth and its tilt, and
the tilt aims a jet that pulses by itself. Steer into the pearls, and each one adds a chamber.

    stet run --watch    # serves it at http://127.0.0.1:8080
    stet test           # the page's tests need Chromium
    stet release        # writes the site to site/dist

It's written in Stet, whose pages are experimental. It has been tried only in Chromium.

## Playing

Choose a reef, and press Space, click or tap to work the valve. Escape pauses, R starts over and M
turns the sound off. The pause screen also has a slower pace.

The dotted line is where you're going, and the red line is where a press would send you now. The
thin, numbered lines are for the chambers that the valve reaches next. Gold leads to the pearl.

- There are five named reefs, and an uncharted one that's new each time. The first two say when to
  press, and the first also slows down for it.
- The valve runs from the largest chamber to the smallest, and then starts again. A new chamber is
  the largest, and arrives empty.
- Rock never ends a dive. The shell slides along it, and that counts as a scrape.
- Catching every pearl earns a star. Doing so without a scrape earns another, and so does doing it
  within par, which is the number of presses that the pilot used. The browser keeps your best.
- A dive stands still for about a second before it starts or resumes, and takes no presses then.

## The rules that it keeps

The rules are in site/src/rules, which knows nothing of the page.

**One press changes exactly one chamber, which is always either full or empty.** It's proved that a
press changes the valve's chamber and no other, that the valve is always in a chamber, and that
none fills or drains as time passes. A chamber's type has only the two states. That one key, click
or tap makes one press, even if it's held, is only tested.

**Lift and tilt come from the sizes and positions of the flooded chambers.** Each chamber's volume
and center are measured from the outline that's drawn. It's proved that each is smaller than the
one outside it, that the shell's weight and its moments are exact sums over the chambers, and that a
press moves the weight by just that chamber's water. The measuring is only tested, and so is the
step from those sums to lift, tilt and motion. A test tries every possible shell, and none tilts as
far as 50°.

**Each pearl adds a chamber.** It's proved that the next pearl is caught just when it comes within
the shell's reach, which is a circle, and that the shell always has seven chambers and one more for
each pearl caught.

**Pearls lie along a route that the page has already swum.** A pilot swims open water with the
player's own physics, and drops pearls where it has been. The rock is then grown round its track.
Every finished reef is checked by swimming those presses again. It's proved that no chart can be
made unless that swim passes within 15 units of each pearl (a new shell's radius is 44), catches them
all, and reaches the finish without a scrape. That the search finds such a reef is only tested. The
route begins at the start, so after a mistake a pearl may be out of reach. "Watch the pilot" plays it.

It's also proved that no star is earned without every pearl, and that recording a dive never takes
a star or a best score away.

Only tested: that each forecast line is what the dive then does, that the shell stays out of the
rock, that following the advice clears the guided reefs, and what the page shows. Page tests read
back the figures, and sample pixels of the dial, the sea and the chart. Nobody has listened to the
sound, and only its scale is tested.

## The code

| In site/src | |
|-|-|
| rules/ | The shell, its motion, the pilot, forecasts and scores |
| paint/ | Everything that's drawn on a canvas |
| game.stet | The page's state and its clock |
| app.stet | The page, whose views are in the files beside it |

The page uses Stet's look, dialogs, shortcuts and icons. Space is handled outside the shortcuts,
since it has to work whichever button has the focus, and must ignore repeats. Toasts were left out
because the advice changes several times a second and belongs in one place, and tooltips because
a pointer over the sea is there to press.
