# Do Not Read This Sign

This is a night driving game, in HTML and SVG. In this town a road sign binds you only once your headlights have read it, so you slide sideways to keep them off the speed limits and turn bans. What you do read piles up on the dashboard. At the finish, a ticket cites each offense, with a photograph of the moment that its sign was lit.

## How to run it and play

The game is written in Stet. You need `stet`, and Node 22.15 or later. Run this in the project's folder, and open the address that it prints, which is on port 8080:

    stet run --watch

Pick one of the six routes, and reach the checkered line in the lowest time. Every $10 of fines adds a second.

- **The arrows or WASD** drive. The brake is also reverse, at up to 20 km/h. On a phone, hold the pedals on the screen.
- **Hold Space and steer** to slide. The nose turns while the car goes straight on, and when you let go, the car follows its nose.
- **R** starts over, and **Esc** pauses.
- **Watch your lawyer** replays a drive with no fines, and shows the keys that it takes. **Watch the dashcam** and **Watch your best drive** replay your own.
- **In a replay,** Space plays or pauses, the left and right arrows step, T takes the wheel, R starts a new drive, and Esc goes back.
- **Choose a ghost** at the start line, and the dashboard shows how far ahead of it or behind you are.
- **The highway code,** in the menu and the pause, lists the sixteen signs and their fines.

### A first drive

This one needs no steering.

1. Click **Ignorance Avenue**, and then **Watch your lawyer**. The lawyer slides past the speed limits without reading them.
2. Press **Space** when the clock shows about 15 seconds. Any time from 14.60 s to 15.80 s gives the same result, and you can drag the timeline there if you miss.
3. Press **T** to take the wheel, and hold **Up** until the finish. The car scrapes along the curb, and its beam reads "Speed limit 20".

The ticket gives **$314** in fines and 26.96 s on the road, for a final time of **58.36 s**. The lawyer looks away from that sign, and finishes in 24.00 s with no fine.

Now click **Drive again**, and hold **Up** from the start line. You read "Speed limit 30" at 3.70 s, and are fined $60 at 5.20 s. Press **R**, and try to slide past it.

## The rules

The game moves in *ticks*, each a fiftieth of a second. A *look* is an unbroken run of ticks with the beam on a sign.

### What must always hold

1. A sign applies only after the beam has rested on it, with nothing in between.
2. When two signs conflict, the one that was read later wins.
3. Every fine names one sign that was in force, and the fines add up exactly.
4. A replay or a ghost is exactly the drive that was driven, with the same readings, fines and final time. Neither changes a drive, its ticket or a best time.
5. After taking the wheel, everything goes just as it would have if the same keys had been pressed from that tick of the original drive.
6. However long the car waits, nothing moves, is read or is fined.
7. Only a drive that the player drove from the start line, without a replay, sets a best time or is kept.

### Reading signs

- A sign is read once a look at its center, from any side, has lasted for 0.3 seconds. Houses and buses stop light, and parks and canals don't.
- A sign stays in force until the finish or until it's overruled. Two signs conflict if they're about the same subject, such as speed.
- Reading a sign again counts as reading it later. If two are read in the same tick, the one that the route lists later wins.
- A blue sign that's read under "No reading blue signs" costs a fine, and applies all the same.
- The first reading of "Do not read this sign" is innocent, since it wasn't yet in force. The offense is to keep the beam on it for another 0.3 seconds, or to read it again. One look costs $99 at most: it's fined in its 15th tick if the sign is in force, or else in its 30th if the sign is in force then.

### Turns

- A turn ban covers every junction. A turn goes by the streets that the car takes, and not by its nose. Bends and turning back aren't turns.
- A car has left a junction only once its center is at least 2 m past the junction's edge. The turn is made in that tick, and is judged by the signs in force before it.
- A shallower dip into any street counts for nothing: the car is still in the junction, from the street that it came by. After a deeper overshoot, it comes back into the junction from the street that it overshot into. So backing in can dodge a turn ban, or run into one.

### Speeding and sliding

- Speeding and sliding each keep a count, so there's time to obey a sign that you've just read. A tick that breaks the sign in force adds one, and any other takes one off, down to zero. At 75 for speeding (1.5 seconds), or 25 for sliding (0.5), the driver is fined and the count returns to zero.
- Reading a different kind of sign on that subject empties the count, even one that lifts the limit or ban, or is overruled in the same tick. Reading the same limit or ban again doesn't, whether on the same post or another.

### Notices and the ticket

- A fine's notice gives the amount, the deed and the sign. It goes after 1.4 seconds, or at once if the drive is restarted or left, or the ticket opens. A wide window shows the newest three, and a phone or a squarish window only the newest.
- The ticket has an exhibit for each reading that was fined, and a fine cites the latest reading. If that kind of sign was already in force from an earlier tick, the exhibit also says "In force since", with the time of the reading that began its unbroken term. Reading any different kind of sign on that subject is a break.
- The ticket gives its sums before its exhibits, and opens with them in sight. Each photograph can be scrolled wholly into view, with its caption.
- For its first second, the ticket ignores clicks, touches and the driving keys, so that a late one doesn't dismiss it. That second doesn't come again after a replay.

### Keys, fingers and the pause

- A car waits at the start line, or where the wheel was taken, until a fresh press of the gas or the brake starts the clock. A key's repeat isn't a fresh press.
- A gas or a brake that was already down doesn't count until it's pressed again, repeats once the clock is running, or is still down as a pause ends.
- Slide and steering can be held beforehand. They go on counting through R, "Start over" and any other way of getting to a waiting car.
- The game pauses when you leave the window, or touch no control for 20 seconds. On resuming, every driving key or finger that's down counts, whether it was pressed before the pause or during it.
- No key or pedal stays held after it's let go. Leaving the window lets go of everything. Opening the browser's menu or letting go of Command lets go of the keys, since a browser hides a key's release under those.
- A tap on a button acts once, whatever other fingers are doing, if it begins and ends on that button.

### Layout

- No notice, briefing, prompt or replay control covers the car or another control, in any window from 320x568 or 568x320 up.
- The lower part of the briefing, under the car, has the choice of ghost and "Watch your best drive".
- No house is drawn over a street.

### Replays

- "Watch the dashcam" replays the ticket's drive. An exhibit's "Watch this" begins 2 seconds before its reading, but never before the start.
- A replay opens playing at full speed, and holds at the finish, where Play begins it again. It has quarter speed, a step of one tick either way, and a timeline that marks each reading and fine.
- Stepping pauses it, and so does leaving the window, but idleness never does. It waits while the timeline is held, and then goes on if it was playing.
- At any tick, however it was reached, the car, beam, signs, dashboard, map and pedals show what they did in that tick. The pedals can't be pressed.
- Notices, sounds and the police lights come only from playing through a tick. A jump or a step clears any notice, and the tire marks of later ticks.
- Esc or "Back" returns to the start line, or to the same ticket.

### Taking the wheel

- "Take the wheel" and T work in every replay, playing or paused, but not at the finish. At 0.00 s they go to the start line, and the drive counts like any other from there.
- At any later tick, the replay closes and the car waits in that tick, with its lights on and only the prompt "Hold the gas to go on".
- The drive's ticket and its dashcam cover the whole way from the start line, and earlier fines give no new notice or sound. The ticket says that it sets no best time, whoever's replay it came from.
- While driving or paused, R and "Start over" go back to where the wheel was last taken, and wait again. The pause has its own "Start over" for that. While waiting, on the ticket or in a replay, they go to the start line, where the ghost is as it was chosen.

### The ghost

- The ghost is the player's best drive, the lawyer or none. The choice holds for all routes, is remembered, and at first is the best drive. Where that's absent there's no ghost.
- It's settled when the clock starts. It moves tick for tick with the player, and stays at its finish. It lights, shades and hits nothing, and makes no sound or notice.
- The gap changes only when the car first reaches a tile, other than the start, that the ghost's drive reaches at any time. It's the player's time so far, less the ghost's on first reaching that tile. Both include the time in court for fines up to and including that tick.
- The ticket gives the final gap, and names the ghost that was raced.
- Replays, photographs, the menu and a drive that was taken over have no ghost and no gap.

### Best times and kept drives

- The browser keeps each route's best time, and the player's own finished drive with the lowest final time. A tie keeps the older.
- Best times are kept apart from drives. So a route with a best time and no drive keeps the next one, even if it's slower, and the best time doesn't rise.
- If the saved best times are damaged, all six count as absent.
- A kept drive counts as absent if it's damaged, or doesn't replay to the finish in its saved final time. That includes one that an older version fined differently for its turns.
- If a drive can't be saved, the ticket says so and the older one stays. Neither that nor an absent drive costs a best time or another route's drive.
- If a best time can't be saved, the ticket says so, and the time holds until a reload. So do the choice of ghost and the sound setting, with no message. No message about saving appears outside the ticket.

## What's proved

`stet prove` checks the following for every input. A proof says nothing about a call that panics.

### Driving and reading

These claims, and those on fines, hold for the drive that the page runs, on any route and with any controls.

- A drive is judged by its own route's signs. The route's buses stop light, and so does every house beside open ground. Nothing but a house or a bus does.
- The beam is cast once a tick, from where the car has just got to. After the finish, nothing in the drive changes.
- A sign is never lit through one of those houses or buses. A sign in the beam stays dark only if one of them is in the way.
- A sign is read in the 15th tick of a look, and at no other time, so one look is one reading. Signs that are read in the same tick count in the order that they're listed.
- A sign that's read overrules earlier ones on every subject that it's about, and on no other.
- The beam that's given as evidence for a reading is the one from that tick, and it does light the sign.

### Fines

- Each turn, full count of speeding or sliding, and reading gets one fine if a sign in force forbids it. Nothing else is fined.
- The car leaves a junction just when its center gets 2 m past the edge, and a turn is fined in no other tick.
- The counts go up, go down and empty just as the rules above say. A speeding fine goes by the speed in the tick that fills the count.
- A speeding fine comes only while the driver is over the limit, and has been for at least 75 ticks in all since it came into force. The same goes for sliding, with 25 ticks.
- Under "No reading blue signs", each reading of a blue sign costs $35, exactly once.
- While "Do not read this sign" is in force, a look at it is fined in its 15th tick, or else in its 30th. One look is never fined twice.
- "In force since" is worked out as the rules above say: from the reading that brought that kind of sign into force, and only if that was before the cited one.
- Each fine cites one reading: the last on its subject before the tick of the offense. Its amount is that sign's penalty, and is above zero. A driver who has read no red sign is never fined.
- No reading and no fine is ever removed, moved or altered.
- The total is the sum of the fines, and the final time is the time on the road plus 0.1 seconds for each dollar.

### The dashcam and best times

Here the proofs cover the working out. That the page hands over the right drive, tick, time and ghost is only tested, and so is saving the result in the browser and reading it back.

- Each tick up to the finish is filmed as it was: the car, the readings, the fines and how long each sign had been lit. They depend on the route and the controls, and on nothing else.
- Taking the wheel at a tick gives the very drive of that tick, so the same keys go on to do just what they would have.
- A drive that's packed for keeping unpacks to the same controls, and so to the same car, readings, fines and final time.
- A kept drive is only accepted if it reaches the finish with its last key, in its saved final time.
- The gap is the difference that the rules above describe. There's a new one just when the car first reaches a tile, other than the start, that the ghost reaches.
- A new time replaces a route's best only if it's faster, and touches no other route's. That says nothing of saved times that are damaged.
- Every drive that's made from recorded keys is marked as having them. That covers the lawyer's, a kept one, and any that's cut short for taking the wheel, whoever's it was. Driving on never clears the mark, and the step that saves a best time and a drive is never run for a drive that has it. That the step does run for other drives, and what it saves, are only tested.
- The page saves only in that step, on choosing a ghost, and on turning the sound on or off. That the step runs only at the finish of a drive, and never in a replay, is only tested.
- Saving a best time, the choice of ghost or the sound setting never asks for Stet's own notice of a failed save. What the ticket says in its place is only tested.

## What's only tested

The proofs take the following as they find it, and tests check it:

- The beam's reach and width, and where the lamp sits on the car.
- Each sign's color and subject, which deeds it forbids, and the size of each fine but the $35.
- Where a map puts its houses, buses and signs, how large they are, and that the town lists its signs in the route's order.
- That no house or bus has a negative size, and that no route has two of "Do not read this sign".
- How the car handles, its speed in km/h, when it counts as sideways, and which tile it's on. That includes that the brake can meet any limit in the time allowed.
- What's a junction, how far a point is past its edge, which way is left, and that the car can't skip a junction by cutting its corner.

No proof covers the following, which is only tested:

- That every route can be driven for three stars with no fine.
- That notices, the prompt to go on, a replay's controls, the choice of ghost and the gap keep clear of the car and the other controls, which is tested in 38 sizes of window. The ticket's sums are tested in 10, and its photographs in 13.
- Which frame a replay or a ghost shows, and its tire marks, excuses and camera. That the gap stays between tiles, and which drive is kept.
- That nothing happens while the car waits, and where starting over leads.
- That the page steps the trip fifty times a second with the controls that are held, and enters only the player's own times.
- What the page shows, including the beam, the dashboard, the ticket and its photographs, and its keys, touch, pausing and saving. Held keys are tested on drawn sequences, and several fingers only by touches sent to Chromium, and not on a real phone.

That a map is a rectangle, with a mark for each sign and bus, is checked as the page is built. That it has a start and a finish, and that the lamp is within 100 km of its corner each way, is checked at run time.

The sound runs in a test, but nothing checks how it sounds. The times for stars come from the lawyer's, and not from people's play.

## The limits

- Stet's pages are experimental, and the game has only been tried in Chromium.
- R goes by the keyboard's layout. It doesn't start over on one with no R, or where it's in a driving key's place, as on Colemak. Use the Start over button there.
- T needs a layout with a T. The Take the wheel button works on any.
- High-contrast themes can hide the speed and the timeline's marks.
- After a best time has failed to save, that tab doesn't take in a best time that another tab then saves. From then on it can't save its own best times either, even if there's room again. A reload ends that, and loses the times that weren't saved.
- Long drives take a moment, since they're driven again. Opening a route checks its kept drive, which takes about a second for a five-minute one. Taking the wheel five minutes in takes about half a second, though starting over from there doesn't.

## Where things are in the code

The code is in site/src. Three folders have no vars or views, and hold the proofs:

- **law/** has the rules of reading and fining. Start with court.stet.
- **drive/** has the town, the routes, the car and a trip. The claims in trip.stet and outing.stet carry the law's proofs to the page. If you change a route or the car, line_search.stet makes a new recording for the lawyer.
- **dashcam/** has a drive's footage, the form that it's kept in, and the gap.

The page's state is in the files at the top:

- **app.stet** puts the page together, and has the claims on saving.
- **screen.stet** lists the screens. **game.stet** says which one is showing, and has each way from one to another.
- **current.stet** has the drive that's under way, and **replay.stet** the one that's being watched. **shown.stet** says what's drawn of them.
- **ticker.stet** is the loop that moves the current drive on. It shares **frames.stet** with replays, and goes by **backdrop.stet** for the menu's drive and **idle.stet** for the idle pause.
- **input.stet** has the controls that are held, and the rule of the fresh press. It hears of them from keyboard.stet and pedals.stet, in screens/.
- **records.stet** has the best times, the kept drives and what the latest finish saved. **ghost.stet** has the race against a ghost.
- **effects.stet** announces fines, and **sound.stet** plays the notes.

The views are in two folders. **picture/** draws the town, and **screens/** has the rest of the page. Each view's styles are beside it. site/style.css has the colors, and explains the two breaks for a phone that's held sideways.

`stet test` runs the tests, which are beside the files that they test. takeover.tests covers taking the wheel, and screens/layout.tests covers what fits in each window. The shared helpers are in player.tests, boxes.tests and drive/trials.tests.

Of Stet's own parts, it uses the look, icons, dialog, toasts, shortcuts, and data_table for the highway code. The ticket's offenses are a short list beside each photograph, and not a data_table, since they have no headers and nothing to sort. A toast can only be withdrawn if it has a button, so a fine's has one that's hidden. The driving keys don't go through shortcuts, which reports a press but not a key that's held. The timeline is the browser's own slider, since range_slider has two thumbs.
