# The Road Remembers Colors

A racing game on a canvas. You steer a ball down a road five lanes wide, which is drawn tile by tile
from an urn of beads. Each tile that you touch drops a bead of its color into the urn, so the colors
you favor become the road ahead.

It's written in Stet, whose pages are experimental. It has been tried only in Chromium.

    stet run --watch    # serves it at http://127.0.0.1:8080
    stet test --scripts # needs Chromium, and Node 22.15 or later
    stet prove
    stet release        # writes the site to site/dist

## Decisions

The owner has settled these. Changing any of the first three would alter races on published roads.

- **A tile is touched if it's under the ball's center as a tick begins.** So a tile drops no bead if
  only the ball's side covers it, if the center cuts its corner between two ticks, or if the ball
  reaches it as the race ends.
- **The ball needn't be over the road to finish.** A hop that crosses the line beside the road counts.
- **Not every road needs swerving.** About one in 23 can be finished with no steering, such as road 36.
- **The handling won't be tuned,** so bests carry no version.
- **Steering is read once a frame.** On a slow device, a short tap can be missed or stretched.
- **A player can't go back to an earlier leg of a tour.** Only the leg that's being raced or has just
  ended can be raced again. After going on, the only way back is to start the tour over.
- **A tour's best isn't forgotten with the try that set it.** A score is saved as leg 3 finishes, and
  stays if that leg is then raced again.
- **A take-back doesn't undo the road or the urn.** So it mends a fall, but not an urn that's near a
  takeover.
- **Starting the road of the day leaves the address bare,** so a bookmark always gives today's road.

## Limits

- A browser that's killed may lose a new best.
- No tour is promised to be completable.
- Saved bests that something else has damaged may all be unreadable.
- Forced colors aren't supported.

## How to play

Steer with ← → or A and D, or hold the left or right half of the screen. P or Escape pauses, R
starts over, and B takes back a slip. A steering key counts for as long as it's down, even if it went
down before the race.

Keys go by their letters on any layout. QWERTY's places for P, R and B never count for another Latin
letter, accented or not, in either case, nor for a digit or a sign. Other alphabets, such as Russian,
keep those places. The places of A and D always steer, even on a layout that has P, R or B there.

- **Red** is fast. **Green** grips, and is slow. **Blue** is slippery. **Yellow** bounces you over
  the next row, and you touch nothing in the air.
- Cover 240 rows in the 60 seconds before sunset. That usually takes plenty of red.
- If any color fills **more than half of the urn**, it takes over and you lose. So swerve in time.
- Bends throw you outward. If you fall off, you're put back in the middle at a standstill.

Win or lose, a ribbon chart then shows the urn's odds along the course. Choose any 20 rows, and it
lights up what descends from them: the tiles drawn from the beads that you dropped there, the beads
that those tiles dropped, and so on. On the ribbons and the map, the mouse, a tap and a sideways drag
choose rows, and a drag that scrolls leaves them alone.

Each road has a number, which is its seed, and `?road=7` opens road 7. Without one you get the road
of the day, by the date in UTC. Your best finish on each road is kept in the browser, and races you
as a ghost, which has an urn of its own.

A button acts once for a tap, whether or not another finger is steering. A finger that slides off it,
even if it comes back, or that slides onto it, does nothing, though a wobble of 8 pixels isn't a
slide. A finger that's anywhere but on a button steers for as long as it's down, even if it went down
before the race, unless the browser takes it for scrolling the title or the results.

Messages, such as that a link was copied or that a save failed, show only on the results and the
title. One that comes up in a race, or is left over from before it, waits until then, unless its time
runs out. Each save that fails is told, until that's dismissed or a later save makes it good. The
race's own count and warnings take no touch, so a press on anything but a button steers.

In races and tours, the clock, row count, buttons, gauges and urn are in view and clear of each other,
from 320 × 440 upright and from 480 × 320 sideways. On a touch screen, each of those buttons is at
least 44 pixels each way.

### Take-backs

In a single race, B or the "Take back" button puts the ball back exactly as it was three seconds
earlier on the race's clock, or on the start line in the first three seconds. The clock and the ghost
go back with it, and a countdown follows. A race has three, and they work only while you're racing.
Holding the key uses just one. Tours have none.

- **The road remembers.** Every tile that was laid stays, and so does every bead. A tile that you
  cross again drops no second bead, and no new row is drawn until you get further than you had been.
- **A race with a take-back is practice.** It never sets or changes a best. Its results say how many
  it used. The chart counts every bead, and its line is the one that you drove in the end.

### Tours

Tour N has three legs, on roads N, N+1 and N+2, where road 1 follows road 99999999. `?tour=N` opens
the title with it ready to start, and outranks `road` if its number is valid. The title has one
number for both, and the address says whichever was last opened or started, except that starting
the road of the day leaves it bare. A leg is an ordinary race, but for its urn and its clock, and
having no take-backs.

- **The urn remembers.** A later leg has the usual 12 beads and then 12 more, in the order red,
  yellow, green, blue, shared in proportion to the urn that the last leg ended with. Each color gets
  the whole part of its share, and the spare beads go to the largest remainders, with ties in that
  order. They count for odds and takeovers, and descend from no rows.
- **Time is banked.** The prize colors are green, then blue, then yellow. A finish banks the time
  that's left, and 0.2 s for each prize tile touched. Leg 1 has 60 s, and a later leg has 40 s and
  what the last one banked, with no cap. Prizes never extend their own leg.
- **The score is what leg 3 banks.** Your highest on each tour is kept, and a tie keeps the older. Its
  ghost races you in each leg, with the urn and clock that it had then. Tours and single roads never
  count toward each other's bests.

Won or lost, a leg can be raced again, which R also does. It begins as it did before, and the earlier
try is forgotten. Only a finish lets you go on. An unfinished tour isn't saved, so Menu or a reload
ends it. Times are kept in fortieths of a second, and shown rounded down to hundredths.

## The rules that it keeps

These are proved, for every seed and all driving, in a single race and in each leg of a tour. A tick
is one step of a race, and there are 40 a second. The proofs stop at the rules themselves: reading
keys and touches, showing words and pictures, and saving in the browser are only tested.

- **Each tile touched adds exactly one bead, once.** The urn always holds three beads of each color,
  any that the leg remembers, and one more of a tile's color for each tile that's been touched. Each
  tick touches the tile under the center of the rolling ball, and no other. A bead that's in the urn
  never changes or leaves.
- **New tiles are drawn with the urn's current odds.** A tile takes the color of a bead that's picked
  from the urn as it is in that tick. A color's percentage is its share of the beads, to the nearest
  whole number. That every bead is equally likely to be picked is only tested.
- **Tiles never change.** Once laid, a tile stays, and keeps its color and the bead that it came from.
  The road is always laid 12 rows past the furthest that the ball has been, or to the finish, and no
  further.
- **The same seed and driving give the same road,** and the same whole race, within one version of
  the game. The same tour and driving give the same three races and score. Driving means the steer
  that's held in each tick, and the moment of each take-back.
- **The ball moves by the steer that's held, the color under it and its row's bend.** In each tick:
  - Unless it's falling, it moves forward. Steering left or right leaves it further that way than not
    steering would, though it may still be sliding the other way.
  - A bend never pulls it inward. No color leaves it faster than red does, and on a straight, none
    grips more than green or less than blue.
  - Yellow starts a hop that's two rows long. Otherwise it falls exactly when it's beside the road and
    not in a hop, and is then put back in the middle of the same row, at a standstill.

  How strong these effects are, and how the bends are laid out, is only tested.
- **A race ends in a takeover exactly when a color has more than half of the beads.** Otherwise it's
  finished once the ball is past the last row, or else lost when its time is up, which only a
  take-back can put off. A race that has ended never changes. Starting a race, running a tick of it and
  taking back can't crash.
- **A take-back puts the ball and the clock exactly where they were three seconds earlier,** or at the
  start. A race allows three, and none once it has ended. A take-back changes no tile, bead or bend,
  and never ends a race. That the page refuses one in a tour, a countdown or a pause is only tested.
- **A road's best never gets worse, and practice never sets or changes one.** A run is kept exactly
  when it has no take-back and is the first finish on its road or a faster one. What's kept is the
  driving, which replays as the same race, and only counts if it really reaches the finish. Other
  roads' bests are left alone.
- **A leg starts with exactly what the last one's finish earned.** It's on the tour's next road, with
  the remembered beads and the clock that Tours describes, and it's never taken over or out of time at
  the start. A try moves the tour on exactly when it finishes that leg, from that start, with no
  take-back. The score is what leg 3 banks. That the page passes on the latest try, and no other, is
  only tested.
- **A later leg remembers twelve beads,** in the order of the colors. Each color gets its share of
  the last leg's urn, rounded up or down. Those that are rounded up have the largest remainders, with
  ties in that order.
- **A tour's best never gets worse.** A tour's driving is kept exactly when it's complete, and is the
  first or scores more. It replays with the same score, and only counts if it really finishes all
  three legs, each from what the one before it earned. Other tours' bests are left alone.
- **The chart's family tree is right.** A tile is marked as descending from some rows exactly when
  its bead was dropped in them, or by a tile that descends from them. A remembered bead comes from no
  rows.
- **The chart's figures are right.** It splits the road into stretches of 20 rows, up to the last row
  that was touched. For each stretch, it counts the tiles of each color that were touched there, and
  the tiles that descend from it, with their percentage of the road that was laid.
- **So are its ribbons.** At each row, a ribbon is its color's share of the starting beads, any
  remembered ones, and those dropped in earlier rows. Its bright core is the part that comes from the
  chosen stretch. Beads count by their row, and not by when they were dropped, so after a take-back
  the ribbons can differ from the odds that were shown at the time.
- **A road's number, written out as it is in a link, is read as the same number.** Putting it in the
  address is only tested.

The compiler also checks that a new best can only come from the code that runs the player's own race.
That the computer's race behind the title never goes through that code is only tested. The proofs rely
on Stet's own claims about its libraries, and on its model of pages.

These are only tested:

- **A road stays the same from one version to the next,** which shared links and saved ghosts rely
  on. published.tests pins seven whole races, one of them from a saved best that the page also
  replays, and the bends of roads 1 to 2000. So a change to the handling, the bends, the draws or the
  course's length fails there, and would cost people their bests. Roads use only those calls of
  Stet's generator that it promises to keep the same. tour.tests pins tours 1779 and 60 likewise.
- That picks are even, for urns of 12 to 400 beads, and unrelated to their neighbors'.
- The balance. On roads 1 to 20, a computer driver that always takes red nearly always loses to it,
  one that swerves in time nearly always finishes, and one that never steers hardly ever does. A
  search, which isn't among the tests, found a finish on each of roads 1 to 99999 and on each day's
  road from 2027 to 2036. The computer also completes tours 1, 7, 36, 1779 and 99999999, but nothing
  shows that every tour can be completed. No person has tried the difficulty.
- What's shown. Page tests drive races, and read back the gauges, the clock, the painted tiles and
  beads, a touched tile's outline, the ghost, and the chart's figures and some of its pixels. They
  drive whole tours too, and read back each countdown, the prize time, what's handed on and the end.
- That the race and its ghost are on the chosen road, that a leg on the screen has the urn and clock
  that its tour gives it, and that the ghost keeps pace with the player's clock. Those are tested
  claims, which the page tests check as they run.
- Take-backs on the page: that B and the button work only while racing a single race, that a held key
  or a tap uses one, that the ghost goes back too, and what the button, the results and the chart's
  line show.
- That a leg's ghost has its own urn and clock, and that tours and roads don't count toward each
  other's bests.
- Keys on any layout, touch and pausing. The frame rate has no effect on a race while the steer stays
  the same, except that below four frames a second, the race slows down.
- That each button in a race acts for a tap and not for a slide, with and without a steering finger,
  and that taps on the other screens work beside a held finger. That scrolling from the chart leaves
  its choice alone. Phones and keyboard layouts are only emulated.
- That a race shows no message, that a failed save is told at the results, and that all of a message
  has a contrast of at least 4.5 to 1.
- That nothing on the stage overlaps, at about 170 sizes, with the fonts of the machine that tests it.
- Saving bests in the browser, for roads and for tours, and what the results say about them. That
  includes two tabs that finish at the same moment, where the one whose save is written over saves
  again.

No test listens to the sound or looks at the scenery. Leaving the window pauses a race, but only
hiding its tab is tested.

## The code

It's all in site/src, but for test/contrast.mjs, which measures the colors of messages in Chromium.

| Files | What they hold |
|-|-|
| color, urn, road, bends, ball, race, run | The rules and their claims, with no vars or views |
| tour, memory | The rules of a tour, and its remembered beads |
| story, records, tour_records, wording, seeds, keys, pilot | The chart's sums, best runs and tours, sentences, road numbers, what keys ask for and the computer driver |
| proofs/ | Lemmas for the chart's claims |
| published.tests, golden/ | Races as they were first published |
| take_backs.tests | Take-backs on the page |
| game, controls, keyboard, taps, ghost, sound, messages | The page's state, and what a key or a finger does to it |
| picture/ | What's painted on the canvases |
| app, screens/ | The markup |

The page uses Stet's look, icons, dialog and toasts. It leaves out three parts:

- widgets/shortcuts runs commands on a press. Steering needs keys that are held, and the same handler
  covers the others.
- extra/gestures is for panning and zooming a picture that takes every finger. Its tap is a lone
  finger, where a button here needs a second one, and the chart has to let the page scroll.
- extra/data_table brings in the opt-out `markup.attribute_text` as soon as it's imported. The owner
  doesn't want that, and package.stet forbids it, so the table of legs is a plain one.
