# Late from Somewhere Else

This page shows travelers why a flight can be late under a clear sky. An invented airline flies 349 flights a day across North America. Each needs an aircraft and a rested crew, and those often arrive on different flights, so a morning storm in Chicago can hold up a departure in sunny Phoenix. Each late minute keeps the color of its first cause, which is one of three storms or a baggage jam.

## Run it, and trace a delay

Run `stet run` in this folder, and open http://127.0.0.1:8080 in a browser that has WebGPU.

1. The page opens at 12:40 on day 1. If the clock is running, press P to pause it.
2. At the foot of the panel, choose Phoenix in "Look at an airport".
3. Find flight 263, due out at 12:35, and press "Los Angeles" in its row.

The panel says that the flight is 60 minutes late, and why:

> The sky over Phoenix is clear. It goes back to storm Ada in Chicago at 08:20, 2,312 km away.

The map lights the three flights of that story: Washington to Chicago, Chicago to Phoenix, and Phoenix to Los Angeles. Press Escape to go back to the whole day.

From there, scrub through the day, zoom in, or just watch. Drag a storm onto an airport, or slide its bar on the timeline to change its hours. Then fight the delays with spare aircraft, reserve crews and slack, try another duty limit, or turn the dispatchers' swaps off.

## What is proved, and what is only tested

`stet prove` proves that no flight leaves without its aircraft and crew, that neither is ever in two places, that every late minute has exactly one cause, and that a swap reduces its two flights' combined delay. The first two rest on the logbook's check, which is described below. Each subject of the rules lists just what is proved of it. Take any other rule as only tested, by `stet test`.

The proofs hold for any day that's flown to its end. They take the timetable, weather, spares, reserves and duty limit as given, and stop at the figures that the page is handed. How the controls set those inputs, and all that's drawn or written, is only tested. So is the fact that every day can be flown to its end, and that a clear day runs on time.

Three things are checked on every call, and the page would report an error if one failed. That none ever fails is only tested.

- The logbook refuses a flight whose aircraft or crew isn't there and ready, whose crew's duty has been started afresh, or that has been flown already. It's proved to refuse exactly those.
- On a perfect day, a flight's aircraft and crew would have been ready, and the crew would have had the hours for it.
- A flight that's looked up or traced is in the logbook.

The tests use Chromium's emulated touch screen and software GPU. A real phone hasn't been tried, and the frame rate on a real GPU hasn't been measured.

## The owner's decisions

These may surprise a viewer, and are meant to stay.

- **Under a limit shorter than 11 hours, extra crews take over, though a stricter limit can then give fewer late minutes.** The timetable plans duties of up to 11 hours, so some crews couldn't fly their last flights even on a perfect day. Day 1 has 5,453 late minutes at 11 hours, but 4,350 with 19 extra crews at 10 hours 30.
- **A longer limit can add late minutes,** since a relief is then called later.
- **A change that makes a playing day shorter than its clock ends that day.**
- **A storm's bar can slip under the pointer** while that storm is what lengthens the day.

## The rules

### The day

A day runs from 04:00 to 04:00, or longer if a flight or a storm does, and the timeline stretches to fit. Any change flies the whole day again, the past included, so that you can ask "what if?". Days only go forward, and a reload starts afresh. A new day brings new weather, but keeps your settings, and the places and timeline hours that you gave the storms.

These are proved:

- Every flight in the timetable is flown, and no other is.
- No flight leaves without its aircraft and a rested crew at that airport, and no aircraft or crew of any kind is ever in two places. Each starts where it was put or called, and gets anywhere else only by flying. Between flights an aircraft has 35 minutes on the ground, and a crew 30.

### Storms and late minutes

A storm slows an airport, and doesn't close it. It gives each flight a chance to slip through: one minute in 180 at the gate, one in 45 if it's circling, and one in 30 in the storm's last half hour. A flight is held for a storm ahead only once that storm has broken. A storm that's moved starts its hours afresh, unless it's raging with over an hour to run. Of storms that break together, the first by name takes the blame.

These are proved:

- A flight leaves at the first minute when nothing holds it, and lands at the first when no storm does.
- Each minute that it loses goes to the first of these that applies: its aircraft, its crew or a relief, its baggage, a storm here, a storm ahead. A storm is blamed directly only if it's keeping the flight from a runway, and broke first of those that are.
- A late aircraft or crew passes on its last flight's late minutes in order, each with its first cause.
- The totals by cause lose no minute and repeat none.
- A sky is called clear just when no storm is over the airport from when the flight is due out until it leaves. An hour's clear-sky list has every flight that's held at the gate then under such a sky, longest delay first. The page shows the first four.

### Swaps and spares

Dispatchers know the forecast, and take flights in turn. If a flight's aircraft is late, they choose the swap or spare that saves most, and never miss one. They weigh only the flights involved, so a swap, a spare or a reserve can still hurt a later one. You have six spares, and an aircraft that has finished its day isn't used as one. The flight that gives up its aircraft in a swap is the lender, and it isn't rescued in turn.

These are proved, though the search for the best choice isn't:

- A swap that's weighed is accepted just when it's possible, saves ten minutes or more, and leaves the lender's crew time to fly. So a flight whose crew would time out doesn't lend, even if it would have anyway.
- A swap reduces the two flights' combined delay by just what it reports. That's compared with flying both next on their own aircraft, with the same crews and counting any time-outs. The one flight's gain and the other's cost are exact too, and so is a spare's saving, which is also ten minutes or more.
- Every change of aircraft is a reported swap or spare, and every report is one that happened. There are no swaps when they're turned off, and a spare is never an aircraft that other flights are counting on.
- A rescued flight may still have to wait for its stand-in. Those minutes keep the causes of the aircraft that it gave up, and lead back to that aircraft's last flight. The flight that brought the stand-in, and when that was ready, are found correctly.
- A lender keeps the reason, color and ancestry of each minute that it would have spent at the gate anyway. Only its later minutes can be blamed on the aircraft that it got. It never gets a reserve.

### Crews and their hours

The duty limit starts at 11 hours 30 minutes, and runs from 9 hours to 14 in steps of 30 minutes. It changes no flight's due time.

The published timetable gives a crew at most four flights. No duty is planned past 11 hours, or past the limit if that's shorter, with or without slack. From the first flight that would be due to land later, an extra crew takes over at no cost in delay, and another if that one's duty grows too long. The page counts those that the limit needs by itself, and then the difference that slack makes.

You have six reserves, and each is ready at its airport all day. Dispatchers weigh a flight with its own crew and with the reserve, each time with its best spare or swap and counting any lender's cost. They use the reserve if that's at least 30 minutes better, and the difference is what it saved. A spare's or swap's saving is measured with the crew that they chose, so the two savings may overlap. A crew that's replaced goes off duty at that airport.

These are proved:

- Every crew has the same limit, and none leaves on a flight that can't land within it, though circling may then take it past. Every swap, spare and reserve is weighed under it. A duty starts once, when the crew's first flight is due out, or for a relief, when it's ready.
- A crew times out just when its flight is held in its last minute to leave, even if the crew hasn't arrived. A relief is ready there 90 minutes after that minute ends. Waiting for it has that minute's color, and leads back through it. The day's list has each time-out once, earliest first.
- A crew keeps its flights until a relief or a reserve takes over the rest of them. Its replacement can time out too, even before it has flown.
- A reserve is used once, at the airport where it was placed. It reports a saving of at least 30 minutes, and the flight lands at least that much sooner than it would with its own crew and aircraft.
- Calling in extra crews changes only which crew a flight has.

### Slack and savings

Slack puts departures back, until each aircraft and crew that connects at that airport has that many minutes in hand. That can push a flight into a storm. "Slack everywhere" sets every airport, including any that had its own. What spares, reserves and slack save is measured against the same day under the same duty limit, since the limit isn't a remedy. None of this is proved.

### Stories

A story follows each of a flight's late minutes of its main color back to where it began, and names the city that began the most. Circling or being held back for a storm counts at the storm's airport. The airports' own totals differ on purpose, and count a minute where it was spent. A story says "It goes back to" only if that color and city account for the whole delay, and otherwise says how many minutes do.

Each line names its first cause. Where only some of a step's late minutes lead to the touched flight, the step says how many, and lists just those. A step is dashed on the map if only its crew passed the delay on.

Both flights of a swap are told which flight the other was, and what the rescued one gained, and the lender is told its cost. Those minutes are counted at landing, so a lender that leaves later but circles less may lose none. A flight that got a spare is told so, and what that saved. If a stand-in wasn't ready when the flight was due out, the story names the flight that brought it, how late that was, and when the aircraft was ready. Touching a flight that's named there opens its story, but being named doesn't light it or make it an ancestor.

These are proved:

- A late flight's ancestry has its late minutes and every minute that they came from, once each, and nothing else. Its flights are in the order that they were due out, so none comes before one that made it late. A cause lights exactly the minutes of its color.
- The main color is the one that cost the flight the most. All baggage jams count as one color.
- No city began more of those minutes than the one that's named. Its count is exact, its time is the earliest of those minutes', and a tie goes to the earlier time, and then by name. Each minute leads back to one that was lost to its color at first hand, but reading the city and the time off that one is only tested.

### The map and the controls

These are only tested:

- Touching an aircraft or a late flight's trail opens its story, an airport opens its departures, and a storm opens the cities that it reaches. Aircraft and airports come before the cloud that they're in. A storm's label comes before them all, unless a spare or a reserve is being placed. A drag goes by the cloud, and not by the label.
- The map shows each aircraft once at every minute, and a gate has no crew while it waits for a relief.
- A storm's label sits above it, or else at the nearest place where it hides no airport, name, mark of a spare or a reserve, or other storm's label. While the storm's middle is in sight, all of its label is on the map, even if it has to hide an airport or a name. Otherwise it moves only to keep off another storm's label.
- The map announces a time-out for half an hour after it happens, and a swap, a spare or a reserve for half an hour after its flight leaves. The overview lists crews that time out together by flight number.
- Scrolling the panel changes no setting, even for a moment. A finger sets one of its sliders by a tap or a sideways drag, and not by a swipe up or down, or by a touch that stops the panel as it coasts. The duty limit's slider stays put while it's dragged.
- Tab reaches the map, and the arrows pan it. If a storm is chosen in the panel, Shift with an arrow moves it one step, in sight or not, as far as the edge of the unzoomed map. In "Look at an airport", arrows and letters only move through the cities, and Enter opens one.

## The code

In site/src, rules/ flies a day in whole minutes, starting from dispatch.stet, and audit.stet there spells out what's proved of that day. scene/ turns a moment of it into shapes and shaders, and views/ has the markup and the pointer. world.stet and focus.stet hold what the viewer has changed and chosen. AGENTS.md says where the tests go.

The page uses Stet's own parts, except where these didn't fit. extra/zoomable gives only its buttons, since the map is drawn afresh at each zoom and shares its drags with the storms. widgets/range_slider has two thumbs, the Select of widgets/menus forgets a name that's typed slowly, and toasts can't show where something happened. The panel has a fixed width and short lists, so it needs no panes, and only the board is a data_table.
