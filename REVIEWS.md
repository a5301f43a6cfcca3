# Reviews

## 2027-01-08, after the duty limit was added

**What was tried**

- A second model of the day, in Python, agreed with the program on every flight's times, aircraft, time-outs, reasons, colors and savings over 600 generated days. They had every limit, uneven slack, three storms on one airport, and up to six spares and six reserves there.
- 10,000 more days were flown and every flight was traced. None panicked, and no crew left past its limit.
- In Chromium, twelve days that were set up through the page's controls gave the same totals, savings and counts of time-outs as the rules do.
- Also tried there: dropping a storm outside the map, a shaky click on one, zooming, the keys, the guide, the airport picker, sorting a board, the end of a long day, and three phone sizes. The GPU was in software.

### Bugs

**1. A story names the wrong city when two baggage jams delay one flight.**

- *Input.* Press "Next day" until day 32, look at Dallas, and open flight 391 to Chicago, which is 28 minutes late.
- *Right answer.* The largest part goes back to a jam in Dallas, which accounts for 26 of those minutes. A jam in Denver accounts for one, and Ada for one. SPEC.md says that a traveler can find out why they're late.
- *What it did.* "The largest part goes back to a baggage jam in Denver at 10:50, 1,038 km away."
- *A second input.* On day 8, look at Los Angeles, and open flight 309 to Dallas, which is 131 minutes late. The story says of the whole delay, "It goes back to a baggage jam in Phoenix at 12:55, 586 km away." Only 21 minutes do. The other 110 are the flight's own jam in Los Angeles and the wait for the relief that followed. Flight 391 inherits the mistake that day.
- Ten of the first 150 untouched days have a story that names a city with a smaller share than another's.

**2. On a zoomed map, Shift with an arrow throws a storm that's out of sight across the country, even against the arrow.**

- *Input.* Open the page in a window of 1200 by 720. Press "Zoom in" twice, choose "Storm Cleo" in the panel ("Over New York"), focus the map, and press Shift+Right once.
- *Right answer.* Cleo moves one step east, to "Over Boston and New York", as it does without the zoom. README.md says that Shift with an arrow moves the chosen storm.
- *What it did.* Cleo jumped west, to "Over Chicago", and the day was flown again with it there. Shift+Up does the same.

### For the owner to decide

These follow README.md's rules, but could mislead a viewer.

- **A stricter limit can look better.** Day 1 has 5,453 late minutes at 11 hours and 4,685 at 11 hours 30, but 4,485 at 9 hours, since 50 extra crews come at no cost in delay. This is README.md's open question.
- **Another half hour can make a day worse, even with no extra crews.** Day 6 has 3,347 late minutes at 12 hours, 3,407 at 12 hours 30 and 3,467 at 13. Flight 358's crew times out each time, and its relief isn't called until then. Some step up from 11 hours or more adds late minutes on 27 of the first 40 days, and neither the page nor README.md says that it can.
- **A crew can land past its limit by circling,** and the page doesn't say so. On day 2, flight 299 lands 9 minutes past 11 hours 30.
- **Slack can add delay.** Five minutes everywhere adds 151 late minutes to day 3, which the page does say.
- **Asking "what if?" late in a long day can end it.** With 45 minutes of slack everywhere, play day 1 from 04:20 on its second morning, and take the slack back to 0. The day is now shorter than the clock, so day 2 begins, and there's no way back but a reload. Sliding a late storm earlier does the same.
