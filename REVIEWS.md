# Reviews

## 2027-01-08, at d2af31a

Two small bugs, and none in a reading, a fine, a time or a replay. Drives are written as the lawyer's recordings are.

### Bugs

**1. When the browser can't save, its notice covers the controls.**

- Input: fill the site's local storage, and finish Ignorance Avenue with "G510 GR44 G160 GR43 G500".
- Right answer: the ticket's buttons can be used. README.md says that no notice covers another control, in any window from 320x568 or 568x320 up.
- What happened: "Your changes couldn't be saved on this device" lay over all four of the ticket's buttons at 568x320, over three at 1280x800 and over two at 320x568. It was still there after 20 seconds, and pressing "Drive again" did nothing. Its "Dismiss" does work.
- Also: with storage full at 568x320, choose the lawyer as the ghost, and then "Watch your lawyer". The notice lies over "Take the wheel", Pause, the steps and the timeline.

**2. On a Colemak keyboard, R brakes and doesn't start over.**

- Input: press the key that types "r" on Colemak, which is in QWERTY's S place. It was sent to Chromium as key "r" with code "KeyS".
- Right answer: the drive starts over. README.md says that R does so and goes by the keyboard's layout, and excepts only a layout with no R.
- What happened: a drive went on. At the start line it started the clock. After taking the wheel from the lawyer at 3.48 s, it started the clock and slowed the car to 79 km/h, where it should have gone to the start line. In the pause, the same key does start over.

### For the owner to decide

Each of these was seen, and may be wanted.

- **Keys that are held through R are dropped.** Take the wheel from the lawyer at 3.48 s, and drive "GSL10". Keep Space and Left down, press R, and then press the gas. Only the gas counts until the others are pressed again. A test asks for this, but it can spoil the very slide that a player is trying again.
- **Damaged best times are lost together, without a word.** With the saved "best-times" cut short, all six routes said "No record". A 62.44 s drive was then stamped "New best", just above "+38.44 s against your 24.00 s drive".
- **With storage full, the ticket says "New best" for a time that's gone after a reload.** The notice in bug 1 is the only warning about the time, so whatever mends that bug should keep one.
- **Dragging the timeline to the finish and back leaves a playing replay paused.** README.md says both that it "goes on if it was playing" and that it holds at the finish.
- **T does nothing on a layout with no T,** such as Russian. README.md warns only of R. The button works.
- **Very long drives get heavy.** With a 15-minute drive of 372 fines kept, its route took 2 s and 200 MB to open. Taking the wheel near its end took 1.6 s, and driving its last 4 seconds and opening the ticket took 6 s, and 560 MB in all.

### What was tried

All of it was in Chromium, on the built page.

- **The rules, proved ones too,** against a separate model, with the law written from README.md and the car's handling copied. There were 36 random drives on the six routes, half of them taken over, mostly a tick before a fine, and started over up to three times. Every ticket, dashboard, final gap, best time and kept drive's time agreed, and all six offenses came up. So did the tickets of a 5-minute drive and a 15-minute one.
- **Taking the wheel:** waiting 22 seconds in real time, starting over from the idle pause, a double click, T in the middle of a drag, Caps Lock, and a drive with just one tick of the lawyer's, which saved nothing.
- **Storage:** full, blocked, damaged, cleared during a replay, a best time set in another tab during a drive, and a kept drive of 30 minutes.
- **Layout** in about 660 sizes of window, with and without touch: two routes' briefings, a replay, the prompt to go on, and a ticket's sums and photographs. Nothing covered the car or a button.
- **The claims,** by planting slips in a copy. Entering a drive with the lawyer's keys was refused, and so was saving from another place. Three slips passed `stet prove`: entering the wrong time on the wrong route, keeping the lawyer's drive in place of the player's, and swapping the player and the ghost in the gap. None is in the program, and README.md now says that those parts are only tested.

## 2027-01-08, a second review, at 4642121

One small bug, and none in a reading, a fine, a time or a replay. This review looked where the one above didn't, and didn't try its findings again.

### Bugs

**1. On a phone, Start over and Pause do nothing while a finger holds a pedal.**

- Input: at 390x844 or 844x390 with touch, watch the lawyer on Ignorance Avenue, and take the wheel after about a second. Hold Gas with one finger, and tap "Start over" with another. The touches were sent to Chromium, and not made on a real phone.
- Right answer: the car goes back to where the wheel was taken. TICKET.md and README.md say that "Start over" does so "while driving", and driving on a phone means holding a pedal.
- What happened: nothing, and the car drove on. Pause, the sound button and "All routes" ignored such a tap too. So did "Start over" when Gas was let go in the middle of the tap. With no other finger down, "Start over" and Pause worked.

### For the owner to decide

Each of these was seen, and may be wanted. The first two follow from README.md's rule that a turn goes by the streets.

- **A swerve on the way straight through a junction is fined as two turns.** On The Shortcuts, "G100 GL10 G20 GR10 G80 GL20 GR44 G20" carries straight on at the first junction, but the car's center is in the side street for 0.12 s. It's fined $120 for "Turned left" in tick 265, and again in tick 288, while it's steering right or not at all.
- **Overshooting a lawful turn makes it a banned one.** On The Shortcuts, "G100 GL10 G20 GR10 G80 GR8 G8 BL16 GL44 G16 GR4 G36 GR4 G60 B70 GR80 G50" misses the right turn at the second junction, backs up and takes it. That's fined $120 for "Turned left" in tick 616, besides a real left turn earlier. README.md gives only the side of this that helps the driver, and the page's highway code gives neither.
- **A slide can't be carried through a pause.** On Ignorance Avenue, drive "G174 GSL6 GS20", keep Up and Space down, and press Esc twice. Neither key counts afterward, and nor does gas that's pressed during the pause. At 6.24 s the car is down to 5 km/h, where it would have been doing 80. A test asks for this, as it does for R above.
- **Esc in the ticket's first second throws the ticket away.** A player who tries to pause just at the finish lands on the start line, and can't get the ticket back. README.md guards that second only against clicks, touches and the driving keys.
- **The ticket loses its place after "Watch this".** At 390x844, scroll to the last exhibit of "G510 GR44 G160 GR43 G500" on Ignorance Avenue, watch it and go back. The ticket is at its top again, 816 px away. Also, Down, Page Down and End don't scroll a ticket that has just opened.
- **High contrast hides the speed and the timeline's marks.** With forced colors on a light theme, the speedometer's number is white on white, except over a limit. On a light or a dark one, the timeline shows no readings or fines.

### What was tried

All of it was in Chromium, on the built page, with key, mouse and touch events sent through the browser. `stet release` passed in a scratch copy, and the turns, the pause, the ticket's place and the light high-contrast theme were seen on that build.

- **About 22,000 random actions:** keys held and repeated, clicks, double clicks, taps, resizing, leaving the window, and takeovers near the finish. There was no error, stuck key or stuck screen, no clock ran that should have been still, and no time or drive was saved except at a ticket.
- **Time:** screens of 10 to 240 frames a second keep the same clock, to a tick. In real time, a notice goes after 1.4 seconds even in the pause, and a drive is still there, paused, after going to another page and back.
- **A crowded dashboard:** all of Contempt of Court, ending with five bans in force and a gap of over 150 s, in nine sizes of window. The car, notices, pedals, map and dials never overlapped. The menu, the pause and the highway code were looked at in 320x568 and 568x320.
- **Sound:** no note is played in the menu, on a step, while the car waits or with the sound off.
- **Memory:** it stayed at 6 MB or less through 12 minutes of the menu, 120 restarts and 32 tickets. Going from one ticket to its dashcam and back left about 290 DOM nodes behind each time, which did no harm in 90 trips.
- **Also:** reduced motion, turning the phone with a pedal held, and letting go of the timeline far from it. In a copy of the car's handling, 1,600 tries at wedging it between a bus and a wall never got it into the bus.
