# Reviews

These tell of the page as it was. Bugs 1 to 5 have since been fixed, as has the slack that scrolling overwrote, and README.md gives the owner's decisions.

## 2027-01-08, after the duty limit was added

**What was tried**

- A second model of the day, in Python, agreed with the program on every flight's times, aircraft, time-outs, reasons, colors and savings over 600 generated days. They had every limit, uneven slack, three storms on one airport, and up to six spares and six reserves there.
- 10,000 more days were flown and every flight was traced. None panicked, and no crew left past its limit.
- In Chromium, twelve days that were set up through the page's controls gave the same totals, savings and counts of time-outs as the rules do.
- Also tried there: dropping a storm outside the map, a shaky click on one, zooming, the keys, the guide, the airport picker, sorting a board, the end of a long day, and three phone sizes. The GPU was in software.

### Bugs

**1. A story names the wrong city when two baggage jams delay one flight.**

- *Input.* Press "Next day" until day 32, look at Dallas, and open flight 391 to Chicago, which is 28 minutes late.
- *Right answer.* The largest part goes back to a jam in Dallas, which accounts for 26 of those minutes. A jam in Denver accounts for one, and Ada for one. SPEC.md says that a traveler can find out why they're late.
- *What it did.* "The largest part goes back to a baggage jam in Denver at 10:50, 1,038 km away."
- *A second input.* On day 8, look at Los Angeles, and open flight 309 to Dallas, which is 131 minutes late. The story says of the whole delay, "It goes back to a baggage jam in Phoenix at 12:55, 586 km away." Only 21 minutes do. The other 110 are the flight's own jam in Los Angeles and the wait for the relief that followed. Flight 391 inherits the mistake that day.
- Ten of the first 150 untouched days have a story that names a city with a smaller share than another's.

**2. On a zoomed map, Shift with an arrow throws a storm that's out of sight across the country, even against the arrow.**

- *Input.* Open the page in a window of 1200 by 720. Press "Zoom in" twice, choose "Storm Cleo" in the panel ("Over New York"), focus the map, and press Shift+Right once.
- *Right answer.* Cleo moves one step east, to "Over Boston and New York", as it does without the zoom. README.md says that Shift with an arrow moves the chosen storm.
- *What it did.* Cleo jumped west, to "Over Chicago", and the day was flown again with it there. Shift+Up does the same.

### For the owner to decide

These follow README.md's rules, but could mislead a viewer.

- **A stricter limit can look better.** Day 1 has 5,453 late minutes at 11 hours and 4,685 at 11 hours 30, but 4,485 at 9 hours, since 50 extra crews come at no cost in delay. This is README.md's open question.
- **Another half hour can make a day worse, even with no extra crews.** Day 6 has 3,347 late minutes at 12 hours, 3,407 at 12 hours 30 and 3,467 at 13. Flight 358's crew times out each time, and its relief isn't called until then. Some step up from 11 hours or more adds late minutes on 27 of the first 40 days, and neither the page nor README.md says that it can.
- **A crew can land past its limit by circling,** and the page doesn't say so. On day 2, flight 299 lands 9 minutes past 11 hours 30.
- **Slack can add delay.** Five minutes everywhere adds 151 late minutes to day 3, which the page does say.
- **Asking "what if?" late in a long day can end it.** With 45 minutes of slack everywhere, play day 1 from 04:20 on its second morning, and take the slack back to 0. The day is now shorter than the clock, so day 2 begins, and there's no way back but a reload. Sliding a late storm earlier does the same.

## 2027-01-08, a second look

The code hasn't changed since the review above, so its bugs are still open. This one looked at touch, the timeline, the airports' panels and the stories' words.

**What was tried**

- In Chromium, with the GPU in software: taps all over the storms on a phone, upright and on its side, swiping the panel, a right click in the middle of a drag, grabbing the storms' bars by their ends, dragging an airport's slack at four window sizes, and the shortcuts from a slider and under the guide.
- 306 stories were read from the page, over 60 days with mixed limits, slack, storms, spares and reserves. Each agreed with its row on the board, its lines added up, every flight that it waited for was one of its steps, and each relief was ready 91 minutes after the last minute to leave.
- Storms were put over five pairs of neighboring airports, at four times of day.
- Turning swaps off improved none of the first 100 untouched days, and no single spare or reserve made day 1 worse, at any airport.
- The page played by itself from day 1 into day 4, with no error and little growth in memory.

### Bugs

**3. On a phone, touching a storm that's on an airport opens something else.**

- *Input.* Open the page on a touch screen of 390 by 800, paused at 12:40 on day 1, without zooming. Tap Bruno's cloud, over Dallas.
- *Right answer.* The parts of the cloud that have no aircraft or airport open "Storm Bruno". README.md says to touch a storm for the cities that it reaches.
- *What it did.* None of 81 taps, spread evenly over the whole cloud, opened the storm. 58 opened a flight, 20 Dallas and 3 San Antonio. Tapping the label "Bruno" opened flight 238, Atlanta to Boise, which is on time. A screen of 844 by 390 gives the same. No tap inside Ada's or Cleo's ring opened those either, of 32 each, though some on the bare map outside the rings did.
- In a window of 1200 by 720, 36 of the same 81 points open the storm. On a phone, the overview's "Storm Bruno" button is the way round it.

**4. A story names the wrong city when one storm covers two airports.** This is like bug 1, but needs no baggage jam, so a cure for jams alone would miss it.

- *Input.* On day 1, pause at 16:00, and drag Cleo to halfway between Dallas and San Antonio, so that it's "Over Dallas and San Antonio, 16:00–19:00". Look at Denver, and open flight 436 to Las Vegas, which is 30 minutes late.
- *Right answer.* It goes back to Cleo in Dallas. The story's own steps put 29 of the minutes there, 7 circling and 22 grounded, and one in San Antonio.
- *What it did.* It says of the whole delay, "It goes back to storm Cleo in San Antonio at 17:19, 1,286 km away."

**5. A storm on Calgary has its label cut off by the top of the window.** This is only a matter of looks.

- *Input.* In a window of 1366 by 650, look at Calgary, and press "Ada" beside "Bring a storm".
- *Right answer.* The label, "Ada 12:40–15:40", can be read. The storm is in plain sight, with room beside it, and the page moves a label that would hide something.
- *What it did.* The top 10 of the label's 16 pixels are off the screen. Half is lost at 1440 by 760, and a third at 1920 by 950. It fits at 1200 by 720.

### For the owner to decide

- **On a phone, scrolling the panel can overwrite the viewer's slack.** Give Chicago 20 minutes, go back to the whole day, and scroll with a swipe that starts on the middle of "Slack everywhere". Every airport now has 25, Chicago included, and day 1 goes from 4,560 late minutes to 2,111. There's no undo. A swipe that starts on "Duty limit" changes the limit too. Chromium does this to any slider, but these two span the panel's width.
- **A storm's bar slips by hours if it's what makes the day run long.** Pause at 03:59 at the end of day 1, bring Ada to Denver, and drag its bar slowly left in a window of 1200 by 720. It goes by about 10 minutes for every 4 pixels down to 02:55, and then by an hour for every 4, to 23:50, as the timeline shrinks under the pointer.
