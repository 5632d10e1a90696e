# Reviews

## 2027-01-08, at d2af31a

Two small bugs, and none in a reading, a fine, a time or a replay. Drives are written as the lawyer's recordings are.

### Bugs

**1. When the browser can't save, its notice covers the controls.**

- Input: fill the site's local storage, and finish Ignorance Avenue with "G510 GR44 G160 GR43 G500".
- Right answer: the ticket's buttons can be used. README.md says that no notice covers another control, in any window from 320x568 or 568x320 up.
- What happened: "Your changes couldn't be saved on this device" lay over all four of the ticket's buttons at 568x320, over three at 1280x800 and over two at 320x568. It was still there after 20 seconds, and pressing "Drive again" did nothing. Its "Dismiss" does work.
- Also: with storage full at 568x320, choose the lawyer as the ghost, and then "Watch your lawyer". The notice lies over "Take the wheel", Pause, the steps and the timeline.

**2. On a Colemak keyboard, R brakes and doesn't start over.**

- Input: press the key that types "r" on Colemak, which is in QWERTY's S place. It was sent to Chromium as key "r" with code "KeyS".
- Right answer: the drive starts over. README.md says that R does so and goes by the keyboard's layout, and excepts only a layout with no R.
- What happened: a drive went on. At the start line it started the clock. After taking the wheel from the lawyer at 3.48 s, it started the clock and slowed the car to 79 km/h, where it should have gone to the start line. In the pause, the same key does start over.

### For the owner to decide

Each of these was seen, and may be wanted.

- **Keys that are held through R are dropped.** Take the wheel from the lawyer at 3.48 s, and drive "GSL10". Keep Space and Left down, press R, and then press the gas. Only the gas counts until the others are pressed again. A test asks for this, but it can spoil the very slide that a player is trying again.
- **Damaged best times are lost together, without a word.** With the saved "best-times" cut short, all six routes said "No record". A 62.44 s drive was then stamped "New best", just above "+38.44 s against your 24.00 s drive".
- **With storage full, the ticket says "New best" for a time that's gone after a reload.** The notice in bug 1 is the only warning about the time, so whatever mends that bug should keep one.
- **Dragging the timeline to the finish and back leaves a playing replay paused.** README.md says both that it "goes on if it was playing" and that it holds at the finish.
- **T does nothing on a layout with no T,** such as Russian. README.md warns only of R. The button works.
- **Very long drives get heavy.** With a 15-minute drive of 372 fines kept, its route took 2 s and 200 MB to open. Taking the wheel near its end took 1.6 s, and driving its last 4 seconds and opening the ticket took 6 s, and 560 MB in all.

### What was tried

All of it was in Chromium, on the built page.

- **The rules, proved ones too,** against a separate model, with the law written from README.md and the car's handling copied. There were 36 random drives on the six routes, half of them taken over, mostly a tick before a fine, and started over up to three times. Every ticket, dashboard, final gap, best time and kept drive's time agreed, and all six offenses came up. So did the tickets of a 5-minute drive and a 15-minute one.
- **Taking the wheel:** waiting 22 seconds in real time, starting over from the idle pause, a double click, T in the middle of a drag, Caps Lock, and a drive with just one tick of the lawyer's, which saved nothing.
- **Storage:** full, blocked, damaged, cleared during a replay, a best time set in another tab during a drive, and a kept drive of 30 minutes.
- **Layout** in about 660 sizes of window, with and without touch: two routes' briefings, a replay, the prompt to go on, and a ticket's sums and photographs. Nothing covered the car or a button.
- **The claims,** by planting slips in a copy. Entering a drive with the lawyer's keys was refused, and so was saving from another place. Three slips passed `stet prove`: entering the wrong time on the wrong route, keeping the lawyer's drive in place of the player's, and swapping the player and the ghost in the gap. None is in the program, and README.md now says that those parts are only tested.
