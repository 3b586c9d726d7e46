# Reviews

The five bugs below have since been fixed, and README.md gives the seven questions as limits.

## 2027-01-09, at ee6562a

I drove the built page in Chromium with keys, a mouse, a pen and two fingers, from 320 by 568 to
1280 by 800, and at 10 to 144 frames a second. I tried 1,500 random steps against a model of presses
and holds, winding back again and again, finishing twice, two tabs, a hidden tab, and storage that
was full, blocked or cut short. Outside the page I ran thousands of random dives, and followed the
advice up to 21 ticks late. I found no fault in the physics, the stars or what's saved. Letting go
of the main mouse button while another stays down, which no test covers, does end a hold. I had no
real phone, and didn't listen.

### Bugs, worst first

1. **On an upright phone, the advice hides the shell and all its lines.**
   - Input: at 375 by 667, dive into Glass Lagoon, press once as soon as it moves ("Drain 7"), and
     wait 12 seconds. The shell floats up to the surface.
   - Right: the shell and its lines can be seen, since README.md has the player steer by them. This
     is the first reef, and the first thing that a new player is likely to do.
   - Seen: "Hold steady, and let the valve come round." lies over most of the shell, and over the
     whole of the dotted line, the red line and their numbers, which can hardly be made out.

2. **Pause and the way back go dead while a finger stays on Hurry.**
   - Input: on a touch screen at 320 by 568, make the pilot's first four presses in Rose Arches, and
     swim to 33 s. Put a finger on Hurry and leave it there. With another, tap "Back to pearl 2",
     then "Back to pearl 1", and once the dive moves, Pause.
   - Right: the dive goes back to pearl 2, then to pearl 1, and then pauses. README.md says that
     while one finger holds Hurry "another can tap the other buttons", and that winding back "again
     at once goes one pearl further".
   - Seen: only the first tap works. The dive stays at pearl 2, and then swims on through the tap on
     Pause. A tap on the sea is still a press. If the first tap is Pause, Resume is dead in the same
     way. They all work again once the first finger lifts.

3. **A scrape can come with twice as much water showing as README.md allows.**
   - Input: Uncharted No. 9463 at 1280 by 800, with no press. Scrapes becomes 1 at tick 708.
   - Right: the ring is touching the rock, or at a sharp peak is "2 or 3 units" from it. A scrape
     costs a star.
   - Seen: about 5.5 units of water between the ring and the tip of the roof. By calculation, 75 of
     the first 12,000 uncharted reefs have more than 3.5 at their first scrape with no press. The
     worst is No. 10728, with 6 at tick 1248. In the named reefs the most that I found was 3.5.

### For the owner to decide

- **Should the dial outline a chamber in gold when pressing it won't catch the pearl?** In Kelp
  Gardens with no press, at about 38 s, the advice is "Wait for the valve to reach chamber 7…" and
  the dial outlines 7, though no line is gold. The press only gets closer, but the words and the
  outline are the same as for a catch, and README.md says "Gold leads to the pearl".
- **Is a slower hurry acceptable on a slow screen?** As README.md warns, it's about twice the normal
  pace at 10 frames a second, and three times at 15. The ticket asks for four.
- **Should the letter keys work on any keyboard?** With a Russian layout, the keys in the places of
  F, Z and R do nothing. Shift+R does nothing either, though Shift+F hurries.
- **Should Enter always press the valve?** It does as a dive starts. After a click on the sea it
  does nothing, and after a click on Mute or Pause it works that button. Space always presses.

## 2027-01-09, a second look, at 1d0135c

I looked where the review above didn't, and the code is the same, so its bugs still stand. Outside
the page, I followed the advice after a missed cue, a late press, a stray press or a late start. In
Chromium I tried phones on their sides, turning one round, taps as broad as a fingertip, double
clicks, the help over the pause, Tab, large text, forced colors and a frozen tab. I measured Web
Audio's output, which didn't clip, and fell silent when muted or paused. The heap stayed under 5 MB
through half an hour of the menu's own time and 30 uncharted dives. I had no real phone or screen
reader, and didn't listen.

### Bugs, worst first

1. **After one missed cue, the advice says "Hold steady" until every pearl has gone by.**
   - Input: in Kelp Gardens, press for the first two cues, at ticks 70 ("Flood 5") and 826
     ("Drain 7"). Let the third cue pass, at ticks 1232 to 1259, and then do as the advice says.
   - Right: it names another press, or at least stops telling the player to wait. README.md says
     that the first two reefs "say when to press". This isn't its limit on a pearl that's out of
     reach: flooding 9 at tick 2254 and 8 at tick 2282 catches pearl 5. At the first of those, the
     advice is still to hold steady.
   - Seen: "Hold steady, and let the valve come round." stays for 26 seconds, from tick 1260 to
     2810, while the valve comes round six times. The shell floats at the surface past pearls 3, 4
     and 5, and the dive ends with 2 of 5.
   - Winding back doesn't always help. With presses at ticks 70, 686 and 826, the advice is the same
     from pearl 2 on, and again after Z, though presses at 1246 and 1274 would catch pearl 3. In
     simulation, Glass Lagoon does it for 20 seconds after presses at 98, 238, 322 and 826, which
     are the first cue taken a beat late and the rest on time.

2. **On a small phone on its side, an uncharted reef's title hides the shell.**
   - Input: at 568 by 320, dive into Uncharted, press once as soon as it moves ("Drain 7"), and let
     the shell rise to the surface. In No. 53233 it's there after 10 seconds.
   - Right: the shell can be seen, since the player has to steer it.
   - Seen: the whole shell is behind the title's plaque, and can hardly be made out. At 667 by 375,
     in No. 90928, more than half of it is. At 844 by 390 it's in view. This is like bug 1 of the
     review above, but on other screens, behind another box, and in a reef that has no advice.

### For the owner to decide

- **Should a tap that just misses the dial be able to throw a dive away?** At 375 by 667, "Back to
  the start" is about 15 pixels from the dial, and Chromium gives it a fingertip's tap from up to 14
  pixels away. So a tap at (96, 579), 30 pixels broad, starts over where it would have been a press.
  No tap that I tried on the dial itself did that.
- **Should "On to the finish." give way to "Rock ahead!"?** In Kelp Gardens, press at ticks 70, 826,
  1246, 1302, 1750, 2338 and 2618. The warning goes once the last pearl has passed, and the shell
  scrapes at tick 2841 under "On to the finish."
- **Should the row of pearls work with forced colors,** as in Windows' contrast themes? In Rose
  Arches, at 33 s after the pilot's first four presses, the two caught pearls are invisible, and the
  missed one looks like the three that are still to come.
