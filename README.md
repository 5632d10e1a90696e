# Do Not Read This Sign

A night driving game, in HTML and SVG. In this town a road sign binds you only once your headlights have read it, so you slide sideways to keep them off the speed limits and turn bans. What you do read piles up on the dashboard. At the finish, a ticket cites each offense, with a photograph of the moment that its sign was lit.

It's written in Stet, whose pages are experimental. It has only been tried in Chromium.

    stet run --watch    # serves the page on port 8080, with Node 22.15 or later
    stet test
    stet prove

## How to play

Pick one of the six routes, and reach the checkered line.

- **The arrows or WASD** drive. On a phone, hold the pedals on the screen.
- **Hold Space and steer** to slide. The nose turns while the car goes straight on, and when you let go, the car follows its nose.
- **R** starts over, and **Esc** pauses.
- **Watch your lawyer** shows a drive with no fines, and the keys that it takes.

Every $10 of fines adds a second to your time. Your best times are kept in the browser. The page's highway code lists the sixteen signs and their fines.

## The rules

1. A sign applies only after the beam has rested on it, with nothing in between. That takes 0.3 seconds without a break, on the sign's center, from any side. Houses and buses stop light, and parks and canals don't.
2. When two signs conflict, the one that was read later wins. They conflict if they're about the same subject, such as speed. Reading a sign again counts as reading it later. If two are read in the same tick, which is a fiftieth of a second, the one that the route lists later wins.
3. Every fine names one sign that was in force, and the fines add up exactly.

The brief left these open:

- A sign stays in force until the finish or until it's overruled, so a turn ban covers every junction. A turn goes by the streets that the car takes, and not by its nose. Bends and turning back aren't turns.
- Speeding is fined for each unbroken 1.5 seconds of it, and sliding for each 0.5, so there's time to obey a sign that you've just read. A different limit starts the count over. Reading the same limit or ban again doesn't, whether on the same post or another, though the fine then cites the newer reading.
- A blue sign that's read under "No reading blue signs" costs a fine, and applies all the same.
- The first reading of "Do not read this sign" is innocent, since it wasn't yet in force. The offense is to keep the beam on it for another 0.3 seconds, or to read it again.
- The game pauses when you leave the window, or touch no control for 20 seconds.

## What's proved

These hold for any signs, any path of the beam and any deeds that are reported to the court. A proof says nothing about a call that panics.

- Every sign on the record was lit in each of the 15 ticks up to its reading. A sign goes on the record when it has been lit for 15 ticks in a row, and never comes off.
- When a sign is lit, no point on the line from the lamp to it is inside any house or bus that the court was given.
- A sign that's read takes over every subject that it's about, and no other.
- Each fine is filed under one reading: the last about its subject before the tick of the offense. Its amount is that sign's penalty, and is above zero.
- The total is the sum of the fines. In each tick it rises by just the price of the deeds that are put on the docket.
- A driver who has read no red sign is never fined.
- The beam that's given as evidence for a reading does light its sign.
- Nothing in a trip changes after the finish, and entering a time never loses or worsens a best one.

## What's only tested

- The beam's reach and width, that a clear line is never taken for a blocked one, and that the beam on the screen matches the one that reads.
- Which subject each sign is about, and the size of each fine.
- Turning a map into houses, buses and signs, and how the car handles.
- Noticing the deeds and putting them on the docket: speeding, sliding, turning and forbidden reading.
- That every route can be driven for three stars with no fine.
- What the page shows, including the dashboard, the ticket and its photographs, and its keys, touch, pausing and saving.

The sound runs in a test, but nothing checks how it sounds. The times for stars come from the lawyer's, and not from people's play.

## The code

In site/src:

- **law/** has the rules and their proofs. Start with court.stet.
- **drive/** has the town, the routes, the car and a trip. Neither folder has vars or views. If you change a route or the car, line_search.stet makes a new recording for the lawyer.
- **picture/** draws the town, and **screens/** has the rest of the page.
- **game.stet** has the state and the loop, with input.stet, effects.stet and sound.stet beside it.

Of Stet's own parts, it uses the look, icons, dialog, toasts, shortcuts, and data_table for the highway code. The ticket's offenses are a short list beside each photograph, and not a data_table, since they have no headers and nothing to sort. The driving keys don't go through shortcuts, which reports a press but not a key that's held.
