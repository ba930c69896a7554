# Reviews

## 2027-01-08, of 13fafac

I drove the built page in Chromium, by keys, mouse and touch. Phones and keyboard layouts were
emulated. There are three bugs, all in the controls or the layout. I found none in the rules of the
road, take-backs, tours or saved bests.

### Bugs, worst first

1. **Pause and Mute ignore a tap while another finger is steering.**
   - Input: on a touch screen of 360 × 640, start road 36. Hold a finger on the left of the road, and
     tap Pause with a second finger.
   - Right: the race pauses. A phone has no P key, and steering means holding a finger down. "Take
     back", which is beside it, does take the same tap.
   - Seen: nothing happened, then or when the first finger lifted. The race ran on from 57 s and 11
     rows to 55 s and 18 rows. Mute didn't mute. Both work with no other finger down.

2. **On a Turkish F keyboard, ı throws the race away, and ç makes it practice.**
   - Input: on road 36 at 20 s, press ç (key `ç`, code `KeyB`). After the countdown, press ı (key `ı`,
     code `KeyR`).
   - Right: neither does anything. README.md says that keys go by their letters on any layout, but
     for the places of A and D, and this layout has its own R and B. Its ı is just above its A, which
     steers.
   - Seen: ç used a take-back, from 80 rows to 66, so the race could no longer set a best. ı started
     over, at 0 rows and 60 s.

3. **On a short, narrow screen, "Take back" and the row count are drawn over the gauges.**
   - Input: race road 36 on a touch screen of 360 × 480, 320 × 454 or 480 × 320.
   - Right: the button overlaps nothing at 360 pixels wide (the ticket's case 8), and the odds can be
     read.
   - Seen: at 360 × 480, the button overlaps Yellow's gauge by 6 pixels, and "26 of 240 rows" is
     printed over "Red" and its percentage. At 360 wide, the button overlaps at each height tried
     from 400 to 504, and the row count at 540 and below. At 480 × 320, "3 left" is printed on top of
     Yellow's percentage, and neither can be read. 360 × 560 and 375 × 553 are clear.

### For the owner to decide

- **A swerve that's taken back can still lose the race,** since its beads stay. This is README.md's
  open question. Road 170 finishes in 58.82 s with no steering. Hold right from 8 s to 10 s, let go,
  press B and steer no more, and red takes over at row 79. On road 36, the same with left meets the
  sunset at row 199. Nothing on the page says that the beads stay.
- **A finger that slides off "Take back" still uses one, if another finger is steering.** I lifted it
  350 pixels below the button, and the race became practice. With no other finger down, sliding off
  cancels the press.
- **A browser that's killed loses a new best,** as README.md warns. Killed 1.5 s after road 36's
  results, it came back with no best. Killed 75 s after, it had it.
- **Some tours may be impossible,** as README.md allows. With one try at each leg, the careful
  computer driver completes 70 of tours 1 to 100. I didn't search the other 30.

### Tried, and found right

- Forty races with random steering and take-backs, read ten times a second. The clock, row and fall
  went back three seconds, a fourth B did nothing, no bead left, the percentages and takeovers matched
  the counts, and the chart's stretches added up to the urn. A practice finish saved no best.
- Tour 1779, with leg 3 raced again for a lower score and a higher one, and then a reload.
- A key, mouse button or finger let go during a pause. Enter held on "Take back", keys after it's
  disabled, and leaving the window in its countdown.
- Saved bests that were cut short, of the wrong shape or written by hand, and 2,000 of them at once.
- Road and tour numbers in the address at the limits, beyond them, repeated and malformed.

## 2027-01-08, a second look, of 6fc86c9

I drove the released page in Chromium, with phones emulated, and looked where the first review didn't:
messages, the chart's controls, what's painted, more tours, and browser settings. There are two more
bugs, both on touch screens. I found none in the rules or in saved bests. The code hasn't changed since
the first review, so its three bugs are still open.

### Bugs, worst first

1. **A message from the results covers both steering pads in the next race, and they don't steer.**
   - Input: on a touch screen of 360 × 640, race road 571 to its results. Tap "Copy a link to it", and
     a second later "Race again". At "go", hold a finger on the left pad.
   - Right: the ball steers left, as it does if no link was copied. README.md says that holding
     either half of the screen steers, and the pads show where to press.
   - Seen: "Copied…" lay over both pads and took the touch. The ball never steered, and red took over.
     Trying to steer keeps the message up: with a press every half second, it was still there 12 s
     after the copy, though it's meant to last 5 s. "This browser wouldn't copy it" blocks the pads too.
   - Also: with site data blocked in the browser, finish road 36 and tap "Race again". "Your changes
     couldn't be saved on this device" was still over the pads 65 s later, and neither steered. Its
     "Dismiss" can hardly be read, being nearly black on dark purple (a contrast of 1.4 to 1). Full
     storage gives the same message in the same place.

2. **Scrolling the results with a finger on the chart changes the chosen rows.**
   - Input: on a touch screen of 740 × 360 or 320 × 568, finish road 36 with no steering. Scroll down,
     and tap the bar for rows 101–120. The sentence about them is above the top of the screen, so
     drag straight down from near the right end of the ribbons to read it.
   - Right: "In rows 101–120… 88 tiles, or 7% of the road". Those rows were chosen, and the drag was
     only a scroll.
   - Seen: the page scrolled, and said "In rows 201–220… 10 tiles, or 1% of the road". At 740 × 360 the
     sentence and the bars don't fit on the screen together, so each choice by a bar needs a scroll.

### For the owner to decide

- **The road of the day isn't put in the address when it's started.** Open the page with no road, and
  start the race: the address stays bare, though README.md says that it names whichever was last
  started. A reload after midnight in UTC (I moved the page's clock) swapped road 20270108 for
  20270109. That suits a bookmark of the daily road, but not a player who was working on a best.
- **With forced colors, as in a light high-contrast theme, parts of the chart can't be read.** The
  chosen bar and its figures are nearly white on white, the other bars have no fill, and the box
  round the chosen rows can hardly be seen. In a race, the gauges' bars are empty, and Pause and Mute
  are black on the night sky. The gauges' percentages can still be read.

### Tried, and found right

- What's painted, in 30 races with random steering and take-backs, over 19,459 frames. Each frame had
  the rows that it should, and no tile changed color. Of 29,765 tiles, each color came up within about
  1% of the number that the gauges' counts predicted.
- Fifteen tours on the page, with the computer's driving, including 99999998 and 99999999. Each leg's
  urn and clock matched my own sums. So did the scores of the 13 that finished, before and after a
  reload.
- Typing a road, pressing Enter and then steering or pausing. Escape five times, a click outside the
  pause dialog and one inside it, and Tab in a race.
- Double clicks and double taps on "Take back" and Pause, which act once.
- Leaving for another page in a tour's leg, and coming back by Back, which finds it paused.
- A script that takes 3 s to load, and the page served from a folder, with the link that it gives.
- A whole race with storage blocked, and with it full. Both say that the save failed.
