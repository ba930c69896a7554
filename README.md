# The Road Remembers Colors

A racing game on a canvas. You steer a ball down a road five lanes wide, which is drawn tile by tile
from an urn of beads. Each tile that you touch drops a bead of its color into the urn, so the colors
you favor become the road ahead.

It's written in Stet, whose pages are experimental. It has been tried only in Chromium.

    stet run --watch    # serves it at http://127.0.0.1:8080
    stet test           # needs Chromium, and Node 22.15 or later
    stet prove
    stet release        # writes the site to site/dist

## How to play

Steer with ← → or A and D, or hold the left or right half of the screen. P or Escape pauses, and R
starts over.

- **Red** is fast. **Green** grips, and is slow. **Blue** is slippery. **Yellow** bounces you over
  the next row, and you touch nothing in the air.
- Cover 240 rows in the 60 seconds before sunset. That usually takes plenty of red.
- If any color fills **more than half of the urn**, it takes over and you lose. So swerve in time.
- Bends throw you outward. If you fall off, you're put back in the middle at a standstill.

Win or lose, a ribbon chart then shows the urn's odds along the course. Choose any 20 rows, and it
lights up what descends from them: the tiles drawn from the beads that you dropped there, the beads
that those tiles dropped, and so on.

Each road has a number, which is its seed, and `?road=7` opens road 7. Without one you get the road
of the day, by the date in UTC. Your best finish on each road is kept in the browser, and races you
as a ghost, which has an urn of its own.

## The rules that it keeps

These are proved, for every seed and all driving:

- **Each tile touched adds exactly one bead, once.** The urn always holds three beads of each color,
  and one more of a tile's color for each tile that's been touched. Each tick touches the tile under
  the center of the rolling ball, and no other.
- **New tiles are drawn with the urn's current odds.** A tile takes the color of a bead that's picked
  from the urn as it is in that tick, and as many picks give a color as the urn has beads of it. That
  each pick is equally likely is up to Stet's generator, and is only tested.
- **Tiles never change.** Once laid, a tile stays and keeps its color. It only gains an outline when
  it's touched. The road is always laid 12 rows ahead of the ball, or to the finish, and no further.
- **The same seed and driving give the same road,** and the same whole race. Driving means the steer
  that's held in each tick, of which there are 40 a second.
- **A race ends in a takeover exactly when a color has more than half of the beads.** Otherwise it's
  only finished past the last row, and only lost when the time is up.
- **The chart's family tree is right.** A tile is marked as descending from some rows exactly when
  its bead was dropped in them, or by a tile that descends from them.

These are only tested:

- How each color handles, falling, and the bends.
- The balance. On roads 1 to 20, a computer driver that always takes red nearly always loses to it,
  one that swerves in time nearly always finishes, and one that never steers hardly ever does. Nothing
  shows that every road can be finished, and no person has tried the difficulty.
- What's shown. Page tests drive races, and read back the gauges, the clock, the painted tiles and
  beads, the ghost, and the chart's figures and pixels.
- Keys, touch, pausing, saved bests, and that the frame rate has no effect on a race. Below four
  frames a second, the race slows down.

No test listens to the sound or looks at the scenery.

## The code

It's all in site/src.

| Files | What they hold |
|-|-|
| color, urn, road, bends, ball, race, run | The rules and their claims, with no vars or views |
| story, records, wording, seeds, pilot | The chart's sums, best runs, sentences, road numbers and the computer driver |
| game, controls, ghost, sound | The page's state |
| picture/ | What's painted on the canvases |
| app, screens/ | The markup |

The page uses Stet's look, icons, dialog and toasts. It leaves out widgets/shortcuts, which runs
commands on a press: steering needs keys that are held, and the same handler covers the other three.
