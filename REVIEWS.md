# Reviews

## 2027-01-08, of 13fafac

I drove the built page in Chromium, by keys, mouse and touch. Phones and keyboard layouts were
emulated. There are three bugs, all in the controls or the layout. I found none in the rules of the
road, take-backs, tours or saved bests.

### Bugs, worst first

1. **Pause and Mute ignore a tap while another finger is steering.**
   - Input: on a touch screen of 360 × 640, start road 36. Hold a finger on the left of the road, and
     tap Pause with a second finger.
   - Right: the race pauses. A phone has no P key, and steering means holding a finger down. "Take
     back", which is beside it, does take the same tap.
   - Seen: nothing happened, then or when the first finger lifted. The race ran on from 57 s and 11
     rows to 55 s and 18 rows. Mute didn't mute. Both work with no other finger down.

2. **On a Turkish F keyboard, ı throws the race away, and ç makes it practice.**
   - Input: on road 36 at 20 s, press ç (key `ç`, code `KeyB`). After the countdown, press ı (key `ı`,
     code `KeyR`).
   - Right: neither does anything. README.md says that keys go by their letters on any layout, but
     for the places of A and D, and this layout has its own R and B. Its ı is just above its A, which
     steers.
   - Seen: ç used a take-back, from 80 rows to 66, so the race could no longer set a best. ı started
     over, at 0 rows and 60 s.

3. **On a short, narrow screen, "Take back" and the row count are drawn over the gauges.**
   - Input: race road 36 on a touch screen of 360 × 480, 320 × 454 or 480 × 320.
   - Right: the button overlaps nothing at 360 pixels wide (the ticket's case 8), and the odds can be
     read.
   - Seen: at 360 × 480, the button overlaps Yellow's gauge by 6 pixels, and "26 of 240 rows" is
     printed over "Red" and its percentage. At 360 wide, the button overlaps at each height tried
     from 400 to 504, and the row count at 540 and below. At 480 × 320, "3 left" is printed on top of
     Yellow's percentage, and neither can be read. 360 × 560 and 375 × 553 are clear.

### For the owner to decide

- **A swerve that's taken back can still lose the race,** since its beads stay. This is README.md's
  open question. Road 170 finishes in 58.82 s with no steering. Hold right from 8 s to 10 s, let go,
  press B and steer no more, and red takes over at row 79. On road 36, the same with left meets the
  sunset at row 199. Nothing on the page says that the beads stay.
- **A finger that slides off "Take back" still uses one, if another finger is steering.** I lifted it
  350 pixels below the button, and the race became practice. With no other finger down, sliding off
  cancels the press.
- **A browser that's killed loses a new best,** as README.md warns. Killed 1.5 s after road 36's
  results, it came back with no best. Killed 75 s after, it had it.
- **Some tours may be impossible,** as README.md allows. With one try at each leg, the careful
  computer driver completes 70 of tours 1 to 100. I didn't search the other 30.

### Tried, and found right

- Forty races with random steering and take-backs, read ten times a second. The clock, row and fall
  went back three seconds, a fourth B did nothing, no bead left, the percentages and takeovers matched
  the counts, and the chart's stretches added up to the urn. A practice finish saved no best.
- Tour 1779, with leg 3 raced again for a lower score and a higher one, and then a reload.
- A key, mouse button or finger let go during a pause. Enter held on "Take back", keys after it's
  disabled, and leaving the window in its countdown.
- Saved bests that were cut short, of the wrong shape or written by hand, and 2,000 of them at once.
- Road and tour numbers in the address at the limits, beyond them, repeated and malformed.
