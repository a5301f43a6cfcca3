# Late from Somewhere Else

An invented airline flies 349 flights a day across North America. Each needs an aircraft and a rested crew, and those often arrive on different flights, so a morning storm in Chicago can hold up a departure in sunny Phoenix. Each late minute keeps the color of its first cause, which is one of three storms or a baggage jam.

    stet run    # serves it at http://127.0.0.1:8080, for a browser that has WebGPU

- **Drag a storm** onto an airport, and see every flight that it will delay. Slide its bar on the timeline to change its hours.
- **Touch a late aircraft or its trail** to light its whole ancestry and read its story. Touch an airport for its departures, or a storm for the cities that it reaches. Aircraft and airports come before the cloud that they're in, so a storm's label is the sure way to open it.
- **Place spare aircraft and reserve crews, add slack** at one airport or at all of them, and turn the dispatchers' swaps off to see what they're worth.
- **Choose the duty limit,** to see what another half hour would buy, or what a stricter rule would cost.
- Scrub through the day, zoom in, or just watch. Each new day brings new weather, but keeps the places and the timeline hours that you gave the storms.
- **With a keyboard,** Tab to the map and pan it with the arrows. Choose a storm in the panel first, and Shift with an arrow moves it one step, in sight or not, as far as the edge of the unzoomed map. In "Look at an airport", arrows and letters only move through the cities, and Enter opens one.

## The owner's decisions

These may surprise a viewer, and are meant to stay.

- **Under a limit shorter than 11 hours, extra crews take over, though a stricter limit can then give fewer late minutes.** The timetable plans duties of up to 11 hours, so some crews couldn't fly their last flights even on a perfect day. Day 1 has 5,453 late minutes at 11 hours, but 4,350 with 19 extra crews at 10 hours 30.
- **A longer limit can add late minutes,** since a relief is then called later.
- **A change that makes a playing day shorter than its clock ends that day.**
- **A storm's bar can slip under the pointer** while that storm is what lengthens the day.

## Crews' hours

- **The limit.** A crew's duty begins when its first flight is due out. It may leave on a flight only if, without circling, it would land within the duty limit of that. Circling past the limit is allowed.
- **Choosing it.** The limit starts at 11 hours 30 minutes, and runs from 9 hours to 14 in steps of 30 minutes. It's the same for every crew, changes no flight's due time, and is kept for the next day. It isn't a remedy, so what spares, reserves and slack save is measured against the same day under the same limit.
- **Timing out.** If a flight is still held during its crew's last minute to leave, the crew times out as that minute ends, even if it hasn't arrived. A relief is ready there 90 minutes later, and its duty begins then. Waiting for it has the color of that last minute, and leads back through it.
- **Reserves.** You have six. Each is ready at its airport all day and is used once, and its duty begins when the flight that takes it is due out. Dispatchers weigh a flight with its own crew and with the reserve, each time with its best spare or swap and counting the lender's cost. They use the reserve if that's at least 30 minutes better, and the difference is what it saved. The spare's or swap's saving is measured with the crew that they chose, so the two savings may overlap.
- **A relief or a reserve** flies the rest of the replaced crew's flights under the same limit, so it can time out too, even before it has flown. The replaced crew goes off duty at that airport. Flights are taken in turn, so a flight's crew is whichever one flew the flight before it.
- **A lender** never gets a reserve, and a flight doesn't lend its aircraft if its crew would then time out, even if it would have anyway.
- **Extra crews.** No duty is planned past 11 hours, or past the limit if that's shorter, with or without slack. From the first flight that would be due to land later, an extra crew takes over at no cost in delay, and another if that one's duty grows too long in turn. The page counts those that the limit needs by itself, and then the difference that slack makes.
- The map announces a time-out for half an hour after it happens, and a reserve, like a swap, for half an hour after its flight leaves. The overview lists crews that time out together by flight number.

## What the brief left open

- Any change flies the whole day again, the past included, so that you can ask "what if?". A storm that's moved starts its hours afresh, unless it's already raging with over an hour to run.
- Scrolling the panel never changes the day. A finger sets one of its sliders by a tap or a sideways drag, and not by a swipe up or down, or by a touch that stops the panel as it coasts.
- A reload starts afresh, days only go forward, and "Slack everywhere" sets every airport, including any that had its own.
- A day runs from 04:00 to 04:00, or longer if a flight or a storm does, and the timeline stretches to fit.
- A crew is rested after 30 minutes on the ground, and an aircraft is turned in 35. The published timetable gives a crew at most four flights and 11 hours. No flight is canceled.
- A storm slows an airport, and doesn't close it. It gives each flight a chance to slip through: one minute in 180 at the gate, one in 45 if it's circling, and one in 30 in the storm's last half hour. Most flights that it holds get one. A flight is held for a storm ahead only once that storm has broken.
- When a flight has several reasons to wait, the minute goes to the first of these: its aircraft, its crew or a relief, its baggage, a storm here, a storm ahead. Of two storms on one airport, it goes to the one that broke first, and by name if they broke together.
- A flight that's given a swapped or spare aircraft may still have to wait for it. Those minutes keep the causes of the late aircraft that it gave up, and lead back to that aircraft's last flight.
- A flight that lends its aircraft keeps the reason, color and ancestry of each minute that it would have spent at the gate anyway, on its own aircraft. Its later minutes go by the usual order, with the late aircraft that it got.
- A story follows each of the flight's late minutes of its color back to where it was first lost, and names the city with the most. Circling or being held back for a storm counts at the storm's airport. It says "It goes back to" only if that color and city account for the whole delay, and otherwise says how many minutes do.
- Each line of a story names its first cause. Where only some of a step's late minutes lead to the touched flight, the step says how many, and its lines list just those.
- A story tells a lender which flight got its aircraft, what that cost it and what it saved the other. It tells a rescued flight whose aircraft it got, or that it was a spare, and what that saved it. Those minutes are counted at landing, so a lender that leaves later but circles less may lose none. If the stand-in wasn't ready when the flight was due out, the story names the flight that brought it, how late that was, and when the aircraft was ready. Touching a flight that's named there opens its story, but being named doesn't light it or make it an ancestor.
- A tap or a click on a storm's label opens that storm, whatever is under or near it, unless a spare or a reserve is being placed. A drag goes by the cloud, and not by the label.
- A storm's label sits above it, or else at the nearest place on the map where it hides no airport, name, mark of a spare or a reserve, or other storm's label. While the storm's middle is in sight, all of its label is on the map, even if the map is so crowded that it has to hide an airport or a name. Otherwise it moves only to keep off another storm's label.
- Dispatchers know the forecast, and swap or use a spare for a saving of ten minutes or more. They weigh only the two flights, so a swap can still hurt a later one. So can a spare or a reserve, and slack can push a flight into a storm. A flight that lends its aircraft isn't rescued in turn, and an aircraft that has finished its day isn't used as a spare.

## The rules

`stet prove` proves the rules below of any day that's flown to its end. The proofs take the timetable, weather, spares, reserves and duty limit as given, and stop at the figures that the page is handed. How the controls set those, and all that's drawn or written, is only tested. The code is in site/src/rules.

- **Every flight in the timetable is flown,** and no other is.
- **No flight leaves without its aircraft and a rested crew at that airport.** Each starts where the timetable or the viewer put it, and a relief starts where it's called. It gets anywhere else only by flying, and has its time on the ground between flights. This rule is checked on every call, as the next list says.
- **No aircraft or crew is ever in two places.** That includes reliefs, reserves and extra crews, and rests on the same check.
- **No crew of any kind leaves on a flight that can't land within the chosen limit,** though circling may then take it past. That holds for any limit from 9 hours to 14, and every swap, spare and reserve is weighed under it. A crew's duty starts once, when its first flight is due out, or for a relief, when it's ready.
- **A crew times out just when its flight is held in its last minute to leave.** The flight then waits 90 minutes for a new relief. The day's list has each time-out once, earliest first.
- **Calling in extra crews changes only which crew a flight has,** and never when it's due.
- **A crew keeps its flights until a relief or a reserve takes them over.** A reserve is used once, at the airport where it was placed. It reports a saving of at least 30 minutes, and the flight lands at least that much sooner than it would with its own crew and aircraft. The exact saving is only tested.
- **Every late minute has exactly one cause.** A flight leaves at the first minute when no aircraft, crew, relief, jam or storm holds it, and lands at the first when no storm does. Each minute that it loses goes to the first reason that applies, in the order above. A storm is blamed directly only if it's keeping the flight from a runway, and broke first of those that are. The totals by cause lose no minute and repeat none.
- **Each delay keeps the color of its first cause.** A late aircraft or crew passes on its last flight's late minutes in order, each with its cause. A flight that's given a swapped or spare aircraft keeps the causes of the one that it gave up. A wait for a relief has the cause of the old crew's last minute.
- **A late flight's ancestry is whole, with nothing extra.** It has the flight's late minutes and every minute that they came from, once each. Its flights are in the order that they were due out, so none comes before one that made it late. Touching a cause lights exactly the minutes of its color.
- **A story opens with the color that cost the flight the most.** All baggage jams count as one color.
- **No city began more of a flight's late minutes of that color than the one that its story names.** The number that it gives is exact, its time is the earliest of those minutes', and a tie goes to the earlier time, and then by name. Each minute is proved to lead back to one that was lost to its color at first hand. Reading the city and the time off that one is only tested.
- **A sky is called clear** just when no storm is over the airport from when the flight is due out until it leaves. An hour's clear-sky list has every flight that's held at the gate then under such a sky, longest delay first. The page shows the first four.
- **A swap reduces the two flights' combined delay** by just what it reports, which is at least ten minutes. That's compared with flying both next on their own aircraft, with the same crews and counting any time-outs. What it reports saving the one flight and costing the other is exact too, and so is a spare's saving, which is also at least ten minutes.
- **Lending an aircraft never changes the reason or color of a minute that the flight would have spent at the gate anyway.** Only its later minutes can be blamed on the aircraft that it got. A lender never gets a reserve, and its crew doesn't time out on that flight, though it may on a later one.
- **Every change of aircraft is a reported swap or spare,** and every report is one that happened. There are no swaps when they're turned off, and a spare is never an aircraft that other flights are counting on. If the aircraft that a flight got wasn't ready on time, the flight that brought it and the time that it was ready are found correctly.

These are checked on every call. If one failed, the page would report an error. That none ever fails is only tested.

- The logbook refuses a flight whose aircraft or crew isn't there and ready, whose crew's duty has been started afresh, or that has been flown already. It's proved to refuse exactly those.
- A flight's aircraft and crew would have been ready on a perfect day, so that no late minute lacks a cause, and the crew would have had the hours for it.
- A flight that's looked up or traced is in the logbook.

These are only tested:

- The timetable keeps a crew's limits and can be flown with any slack and limit, extra crews take over just where a duty would pass 11 hours or a shorter limit, the limit changes no due time, a day comes to an end in any weather, and a clear day runs on time under every limit.
- Dispatchers take flights in turn, never miss a swap, spare or reserve that they should use, and choose the swap or spare that saves most. Weighing one swap is proved to accept it just when it's possible and saves ten minutes, but the search isn't proved. Generated days of the page's own timetable, with storms, jams, spares, reserves, slack and any limit, check each choice and undo each rescue.
- Which links of an ancestry are dashed, the city and time at which a minute was first lost, and where and when the totals put each minute.
- How the viewer's storms, spares, reserves, slack and limit become the day's inputs, that the remedies' saving is measured under the same limit, how a touch chooses what's traced, how far a key moves a storm, what a new day keeps, and that the timeline reaches the last landing.
- Scrolling the panel changes no setting, even for a moment. That's tested with Chromium's emulated touch screen, and not on a real phone.
- The map shows each aircraft once at every minute of a stormy day, and a gate has no crew while it waits for a relief.
- All that's drawn or written, including a story's sentences, the airport picker, where labels go and that the limit's slider stays put. The tests in page_tests read the panels, and look at the picture in a tab that has a GPU. That GPU is in software, so the frame rate on a real one hasn't been measured.

## The code

In site/src, rules/ flies a day in whole minutes, starting from dispatch.stet, and audit.stet there spells out what's proved of that day. scene/ turns a moment of that day into shapes and shaders, and views/ has the markup and the pointer. world.stet and focus.stet hold what the viewer has changed and chosen.

The page uses Stet's look, icons, data_table, combobox, gestures, dialog, tooltips and shortcuts. It takes only the buttons from extra/zoomable, since the map has to be drawn afresh at each zoom and share its drags with the storms. Swaps, reserves and time-outs are announced on the map and not by toasts, because where they happen is the point. The time-outs are a few buttons, like the clear-sky list, and not a data_table. The panel is a fixed width, so there are no panes. The panel's sliders are the browser's own, since widgets/range_slider has two thumbs. The airport picker isn't the Select of widgets/menus, since that forgets a name that's typed slowly.
