# Reviews

## 2027-01-09, at ee6562a

I drove the built page in Chromium with keys, a mouse, a pen and two fingers, from 320 by 568 to
1280 by 800, and at 10 to 144 frames a second. I tried 1,500 random steps against a model of presses
and holds, winding back again and again, finishing twice, two tabs, a hidden tab, and storage that
was full, blocked or cut short. Outside the page I ran thousands of random dives, and followed the
advice up to 21 ticks late. I found no fault in the physics, the stars or what's saved. Letting go
of the main mouse button while another stays down, which no test covers, does end a hold. I had no
real phone, and didn't listen.

### Bugs, worst first

1. **On an upright phone, the advice hides the shell and all its lines.**
   - Input: at 375 by 667, dive into Glass Lagoon, press once as soon as it moves ("Drain 7"), and
     wait 12 seconds. The shell floats up to the surface.
   - Right: the shell and its lines can be seen, since README.md has the player steer by them. This
     is the first reef, and the first thing that a new player is likely to do.
   - Seen: "Hold steady, and let the valve come round." lies over most of the shell, and over the
     whole of the dotted line, the red line and their numbers, which can hardly be made out.

2. **Pause and the way back go dead while a finger stays on Hurry.**
   - Input: on a touch screen at 320 by 568, make the pilot's first four presses in Rose Arches, and
     swim to 33 s. Put a finger on Hurry and leave it there. With another, tap "Back to pearl 2",
     then "Back to pearl 1", and once the dive moves, Pause.
   - Right: the dive goes back to pearl 2, then to pearl 1, and then pauses. README.md says that
     while one finger holds Hurry "another can tap the other buttons", and that winding back "again
     at once goes one pearl further".
   - Seen: only the first tap works. The dive stays at pearl 2, and then swims on through the tap on
     Pause. A tap on the sea is still a press. If the first tap is Pause, Resume is dead in the same
     way. They all work again once the first finger lifts.

3. **A scrape can come with twice as much water showing as README.md allows.**
   - Input: Uncharted No. 9463 at 1280 by 800, with no press. Scrapes becomes 1 at tick 708.
   - Right: the ring is touching the rock, or at a sharp peak is "2 or 3 units" from it. A scrape
     costs a star.
   - Seen: about 5.5 units of water between the ring and the tip of the roof. By calculation, 75 of
     the first 12,000 uncharted reefs have more than 3.5 at their first scrape with no press. The
     worst is No. 10728, with 6 at tick 1248. In the named reefs the most that I found was 3.5.

### For the owner to decide

- **Should the dial outline a chamber in gold when pressing it won't catch the pearl?** In Kelp
  Gardens with no press, at about 38 s, the advice is "Wait for the valve to reach chamber 7…" and
  the dial outlines 7, though no line is gold. The press only gets closer, but the words and the
  outline are the same as for a catch, and README.md says "Gold leads to the pearl".
- **Is a slower hurry acceptable on a slow screen?** As README.md warns, it's about twice the normal
  pace at 10 frames a second, and three times at 15. The ticket asks for four.
- **Should the letter keys work on any keyboard?** With a Russian layout, the keys in the places of
  F, Z and R do nothing. Shift+R does nothing either, though Shift+F hurries.
- **Should Enter always press the valve?** It does as a dive starts. After a click on the sea it
  does nothing, and after a click on Mute or Pause it works that button. Space always presses.
