# Late from Somewhere Else

An invented airline flies 349 flights a day across North America. Each needs an aircraft and a rested crew, and those often arrive on different flights, so a morning storm in Chicago can hold up a departure in sunny Phoenix. Each late minute keeps the color of its first cause, which is one of three storms or a baggage jam.

    stet run    # serves it at http://127.0.0.1:8080, for a browser that has WebGPU

- **Drag a storm** onto an airport, and see every flight that it will delay. Slide its bar on the timeline to change its hours.
- **Touch a late aircraft or its trail** to light its whole ancestry and read its story. Touch an airport for its departures, or a storm for the cities that it reaches.
- **Place spare aircraft, add slack** at one airport or at all of them, and turn the dispatchers' swaps off to see what they're worth.
- Scrub through the day, zoom in, or just watch. Each new day brings new weather.

## What the brief left open

- Any change flies the whole day again, the past included, so that you can ask "what if?". A storm that's moved breaks at once, unless it's already raging with an hour to run.
- A crew is rested after 30 minutes on the ground, and an aircraft is turned in 35. The published timetable gives a crew at most four flights and 11 hours, but neither delays nor slack send a crew home, and no flight is canceled.
- When a flight has several reasons to wait, the minute goes to the first of these: its aircraft, its crew, its baggage, a storm here, a storm ahead.
- A flight that's given a swapped or spare aircraft may still have to wait for it. Those minutes keep the causes of the late aircraft that it gave up, and lead back to that aircraft's last flight. The flight that lent its aircraft waits for the late one, and takes on its causes too.
- Dispatchers know the forecast, and swap for a saving of ten minutes or more. They weigh only the two flights, so a swap can still hurt a later one. So can a spare, and slack can push a flight into a storm.

## The rules

These are proved by `stet prove`, of calls that return. The code is in site/src/rules.

- **No flight leaves without its aircraft and a rested crew at that airport.** Every flight in the day's logbook is on both of their itineraries, and an itinerary only leaves from where it is, after its time on the ground. The logbook checks this for every flight, and is proved to refuse exactly those that would break it or have been flown already. That the dispatchers never offer it such a flight, which would be a panic, is only tested.
- **Neither is ever in two places.** No aircraft or crew is on two flights at once, at two airports, or on a flight and at an airport.
- **Every late minute has exactly one cause.** A flight has one entry for each minute that it lands late, and no minute is entered twice. A storm is blamed directly only if it's over the airport that the flight needs, and a minute that's passed on keeps a cause that the awaited aircraft or crew came with. Adding up minutes by cause loses none and repeats none.
- **A swap reduces the two flights' combined delay,** by just the amount that it reports, compared with flying both on their own aircraft. That the dispatchers weigh the right aircraft, and then fly what they weighed, is only tested.

These are only tested:

- The timetable can be flown with any slack, every flight is flown in any weather, and a clear day runs on time.
- Following a late minute back through the flights before it ends at a first cause of the same color.
- The map shows each aircraft once at every minute of a stormy day.
- All that's drawn or written. app.tests looks at the picture in a tab that has a GPU, and panels.tests reads the panels. That GPU is in software, so the frame rate on a real one hasn't been measured.

## The code

In site/src, rules/ flies a day in whole minutes, starting from dispatch.stet. scene/ turns a moment of that day into shapes and shaders, and views/ has the markup and the pointer. world.stet and focus.stet hold what the viewer has changed and chosen.

The page uses Stet's look, icons, data_table, gestures, dialog, tooltips and shortcuts. It takes only the buttons from extra/zoomable, since the map has to be drawn afresh at each zoom and share its drags with the storms. Swaps are announced on the map and not by toasts, because where they happen is the point. The panel is a fixed width, so there are no panes, and 26 airports fit a plain select.
