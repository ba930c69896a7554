# The Road Remembers Colors

This is a racing game for the browser. You steer a ball down a road five lanes wide, which is drawn
tile by tile from an urn of beads. Each tile that you touch drops a bead of its color into the urn,
so the colors that you favor become the road ahead. If one color takes over the urn, you lose.

It's written in Stet, whose pages are experimental, and it has been tried only in Chromium.

## Running it

You need Stet, and Node 22.15 or later. This command serves the game:

    stet run --watch

Open <http://127.0.0.1:8080/?road=36>, press "Start the race", and touch nothing. Road 36 is one of
the few that need no steering, so after about a minute the results say "Finished in 56.82 s".

These commands check the game and publish it:

    stet prove          # proves the claims
    stet test --scripts # runs the tests, which need Chromium
    stet release        # writes the site to site/dist

## Playing it

Cover 240 rows in the 60 seconds before sunset. Steer with ← → or A and D, or hold the left or right
half of the screen. P or Escape pauses, R starts over, and B takes back the last three seconds.

- **Red** is fast, and you usually need plenty of it. **Green** grips, and is slow. **Blue** is
  slippery. **Yellow** bounces you over the next row, and you touch nothing in the air.
- A color takes over when it fills **more than half of the urn**, so swerve off it in time.
- Bends throw you outward. If you fall off, you're put back in the middle at a standstill.

Win or lose, a ribbon chart then shows the urn's odds along the course. Choose any 20 rows, and it
lights up what descends from them: the tiles drawn from the beads that you dropped there, the beads
that those tiles dropped, and so on.

Each road has a number, which is its seed. With none in the address, you get the road of the day, by
the date in UTC. Your best finish on each road is kept in the browser, and races you as a ghost.

"Start a tour" gives you three races in a row, called legs. Each hands some of its urn and its spare
time to the next, and your score is the time that you have at the end.

## What's proved

These hold for every seed and all driving, in a single race and in each leg. A *tick* is one step of
a race, and there are 40 a second. *Driving* means the steer that's held in each tick, and the moment
of each take-back.

- **Each tile touched adds exactly one bead, once.** The urn holds three beads of each color, any
  that the leg remembers, and one for each touched tile. A bead never changes or leaves. A tile is
  touched exactly when it's under the center of the rolling ball as a tick begins.
- **New tiles are drawn with the urn's current odds.** A tile takes the color of a bead that's picked
  from the urn in that tick. A color's percentage is its share, to the nearest whole number.
- **Tiles never change.** The road is always laid 12 rows past the furthest that the ball has been,
  or to the finish, and no further.
- **The same seed and driving give the same race,** within one version of the game. The same tour and
  driving give the same three races and score.
- **The ball moves by its steer, the color under it and its row's bend.** It goes forward unless it's
  falling. Steering leaves it further that way than not steering would, and a bend never pulls it
  inward. No color leaves it faster than red does, and on a straight, none grips more than green or
  less than blue. Yellow starts a hop of two rows. Otherwise it falls exactly when it's beside the
  road and not in a hop, and is put back in the middle of the same row, at a standstill.
- **A race ends in a takeover exactly when a color has more than half of the beads.** Otherwise it's
  finished once the ball is past the last row, or lost when its time is up. A race that has ended
  never changes. Starting a race, running a tick and taking back can't crash.
- **A take-back puts the ball and the clock exactly where they were three seconds earlier,** or at
  the start. A race allows three. They change no tile, bead or bend, and never end a race.
- **A best never gets worse.** A run is kept exactly when it has no take-back and is its road's first
  finish or a faster one. A tour is kept exactly when it's complete, and is the first or scores more.
  What's kept is the driving, which replays to the same result, and only counts if it really
  finishes. Other roads' and tours' bests are left alone.
- **A leg starts with exactly what the last one's finish earned:** the road, beads and clock that
  [Tours](#tours) describes. It's never taken over or out of time at the start. A try moves the tour
  on exactly when it finishes that leg, from that start, with no take-back. The score is what leg 3
  banks.
- **The chart's sums are right.** A tile descends from some rows exactly when its bead was dropped in
  them, or by a tile that descends from them. For each stretch of 20 rows, up to the last that was
  touched, it counts each color's touched tiles, and the descendants with their percentage of the
  road that was laid. At each row, a ribbon is its color's share of the beads that the race began
  with or dropped in earlier rows, and its bright core is the part that comes from the chosen stretch.
- **A road's number, written as it is in a link, is read as the same number.**

The compiler also checks that a new best can only come from the code that runs the player's own race,
and that the page only uses the browser's Navigation to click a button as a finger lifts. The proofs
rely on Stet's own claims about its libraries, and on its model of pages.

## What's only tested

The proofs stop at the rules themselves. The tests cover the rest:

- **A road stays the same from one version to the next,** which links and saved bests rely on.
  published.tests pins seven whole races and the bends of roads 1 to 2000, and tour.tests pins tours
  1779 and 60. Roads use only those calls of Stet's generator that it promises to keep the same.
- **Every bead is equally likely to be picked,** in urns of 12 to 400 beads, whatever the neighboring
  picks were. The strength of each color and the layout of the bends are only tested too.
- **The game is balanced.** On roads 1 to 20, a computer driver that always takes red nearly always
  loses, one that swerves in time nearly always finishes, and one that never steers hardly ever does.
  The computer completes tours 1, 7, 36, 1779 and 99999999.
- **The page shows the race that's being run.** Tests drive races and tours, and read back their
  words, figures, addresses and some of their pixels. They check that the race and its ghost have the
  right road, urn and clock, and that a tour goes on from the latest try.
- **The controls, take-backs, messages and layout follow the finer rules below.** That includes
  telling a tap from a slide. Phones and keyboard layouts are only emulated, and the layout is tried
  at about 170 sizes, with the fonts of the machine that tests it.
- **Bests are saved in the browser,** even when two tabs finish at the same moment. The computer's
  race behind the title is never saved.

No test listens to the sound, looks at the scenery or leaves the window other than by hiding its tab.
No person has tried the difficulty. A search that isn't among the tests found a finish on each of
roads 1 to 99999, and on each day's road from 2027 to 2036.

## The finer rules

A rule that's marked *(settled)* is one of the owner's decisions.

### Races

Changing any of the first three would alter the races on published roads.

- Only the ball's center touches a tile *(settled)*. So a tile drops no bead if only the ball's side
  covers it, if the center cuts its corner between two ticks, or if it's reached as the race ends.
- A hop that crosses the finish line beside the road counts as a finish *(settled)*.
- About one road in 23 can be finished with no steering *(settled)*.
- The handling won't be tuned, so bests carry no version *(settled)*.
- Times are kept in ticks, and shown rounded down to hundredths of a second.
- A ghost has an urn and a clock of its own. On a tour, they're the ones that it had in that leg.

### Take-backs

B and the "Take back" button only work while a single race is running, and holding the key uses just
one. The ghost goes back too, and a countdown follows.

- The road and the urn aren't undone *(settled)*. So a take-back mends a fall, but not an urn that's
  near a takeover.
- The race becomes practice, and its results say how many take-backs it used.
- The chart's line is the one that you drove in the end, but its ribbons count every bead by its row.
  So they can differ from the odds that were shown at the time.

### Tours

Tour N's legs are on roads N, N+1 and N+2, where road 1 follows road 99999999.

- **The urn remembers.** A later leg has the usual 12 beads and then 12 more, in the order red,
  yellow, green, blue, shared in proportion to the urn that the last leg ended with. Each color gets
  the whole part of its share, and the spare beads go to the largest remainders, with ties in that
  order. They count for odds and takeovers, and descend from no rows.
- **Time is banked.** The prize colors are green, then blue, then yellow. A finish banks the time
  that's left, and 0.2 s for each prize tile touched. Leg 1 has 60 s, and a later leg has 40 s and
  what the last one banked, with no cap. Prizes never extend their own leg.
- **Only the latest leg can be raced again** *(settled)*, won or lost, which R also does. It begins as
  it did before, and the earlier try is forgotten. The only way back to an earlier leg is to start
  the tour over. An unfinished tour isn't saved, so Menu or a reload ends it.
- **A score is saved as leg 3 finishes,** and stays if that leg is raced again *(settled)*. Tours and
  single roads never count toward each other's bests.

### The address

`?road=N` or `?tour=N` opens the title with that road or tour ready to start, and a valid tour
outranks a road. The title has one number for both, and the address says whichever was last opened or
started. Starting the road of the day leaves a bare address bare, so that a bookmark always gives
today's road *(settled)*.

### Keys and fingers

- In a race, a press on anything but a button steers. A key or a finger steers for as long as it's
  down, even if it went down before the race, unless the browser took the finger for scrolling the
  title or the results. Leaving the window pauses a race, and lets go of them all.
- Steering is read once a frame, so on a slow device a short tap can be missed or stretched
  *(settled)*. Otherwise the frame rate has no effect, except that below four frames a second the
  race slows down.
- Keys go by their letters on any layout, but the places of A and D always steer, even on a layout
  that has P, R or B there. QWERTY's places for P, R and B count in other alphabets, such as Russian,
  and never for another Latin letter, accented or not, a digit or a sign.
- A button acts once for a tap, whether or not another finger is steering. A finger that slides onto
  it does nothing, and nor does one that slides off, even if it comes back. A wobble of 8 pixels isn't
  a slide.
- On the chart's ribbons and map, the mouse, a tap and a sideways drag choose rows, and a drag that
  scrolls leaves them alone.

### Messages and layout

- Messages, such as that a link was copied, show only on the results and the title. During a race
  they wait, unless their time runs out. Their text has a contrast of at least 4.5 to 1.
- Each save that fails is told, until that's dismissed or a later save makes it good.
- In a race, the clock, row count, buttons, gauges and urn are in view and clear of each other, from
  320 × 440 upright and from 480 × 320 sideways. On a touch screen, each of those buttons is at least
  44 pixels each way.

### Limits

- A browser that's killed may lose a new best.
- Saved bests that something else has damaged may all be unreadable.
- No tour is promised to be completable.
- Forced colors aren't supported.
- In a wide window, the message about a failed save lies over the title's Mute until it's dismissed.

## The code

It's in site/src, except for the last two rows. A file's tests are beside it, and so are a screen's
styles.

| Files | What they hold |
|-|-|
| color, urn, road, bends, ball, race, run | A race's rules and their claims, with no vars or views |
| tour, memory | The rules of a tour, and its remembered beads |
| records, tour_records | The rules for keeping a best |
| story, proofs/ | The chart's sums, and the lemmas for their claims |
| wording, seeds, keys, pilot | Sentences, road numbers, what keys ask for and the computer driver |
| choice, address | The road or tour that's chosen, and how the address names it |
| game, phases, frame_clock, tosses | The race on the screen, its stage, its pace and its flying beads |
| bests, ghost | Saving bests, and driving one again beside the player |
| controls, keyboard, taps | What a key or a finger does |
| sound, messages | The notes that are played, and the message about a failed save |
| app, screens/ | The markup, and how a finger points at the chart |
| picture/ | What's painted on the canvases |
| helpers.tests, drivings.tests | The steps and the driving that tests share |
| take_backs.tests, tour_bests.tests, screens/layout.tests | Page tests of things that span several files |
| published.tests, golden/ | Races as they were first published |
| site/style.css | The colors and styles that the screens share |
| test/contrast.mjs | A script that measures the colors of messages in Chromium |

The page uses Stet's look, icons, dialog and toasts. It leaves out three parts:

- widgets/shortcuts runs commands on a press. Steering needs keys that are held, and the same handler
  covers the others.
- extra/gestures is for panning and zooming a picture that takes every finger. Its tap is a lone
  finger, where a button here needs a second one, and the chart has to let the page scroll.
- extra/data_table brings in the opt-out `markup.attribute_text`, which the owner doesn't want and
  package.stet forbids. So the table of legs is a plain one.
