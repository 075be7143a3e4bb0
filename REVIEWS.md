# Reviews

## 9 January 2027, at 7846c14

One bug, in the lists of hours. No day's outcome, count or blame was found to break a rule.

**What was tried,** all on the built page in Chromium:
- A separate model, written from the rules, agreed with the page for inventions 1 and 4242. It compared the figures, the calendar's counts, the buses and the suggestion's promise on 300 plans, many with bars chosen, and the ranking, the bars and steps of the hill on 60 more. It also checked the outcome, time home, minutes late and minutes forgiven in 1,402 stories.
- 33 odd addresses, a reload, leaving and coming back, double clicks, 400 quick steps through the stories, drags that end outside or are cancelled, touch, typing in the lists, and widths from 320 to 1,280 pixels.

### Bug: typing a time in "Until" can throw away "From"

- **Input.** Open `?hours=1100-2000`, Tab to "Until" without opening the list, and type `17` or `17:00`.
- **Right answer.** 11:00–17:00, which is possible on 1,480 days (67.5%). She only changed the end, and it's still well after the start.
- **What it did.** The hours became 06:00–10:00 at the first key and 06:00–17:00 at the second. "From" was lost without a word, the address became `?hours=0600-1700`, and the page showed 0 possible days and 2,191 never offered.
- **Also.** Click Cinema, type `14` in "From", Tab, and type `18` in "Until". That gives 06:00–18:00 and 0 days, in place of 14:00–18:00 and 1,725.

### For the owner to decide

README.md names each of these, so none is counted as a bug, but each could mislead a resident.

1. **"Which buses to take" doesn't say that a trip is seasonal.** The doctor (09:00–10:00) has two rows that both say "Monday to Friday". The better one, home at 14:30 and held on 89%, doesn't run from October to April, and nothing says so. At `?leave=0800` the only row says "Monday to Friday" and 08:55, though no winter Wednesday has that bus, or any other trip.
2. **Lateness in the timetable isn't forgiven,** which is README.md's open question. `?leave=0800&home=1715&forgive=15` says "There, and home by 17:30" on 0 days, and that such a visit "was never possible". `?leave=0800&home=1730` has the same words under 865 days. At `?hours=0800-1000&forgive=15` no day is possible, and 1 June 2026 calls 08:05 "too late for 08:00", though she'd be at the door 10 minutes late and forgives 15.
3. **A visit that she wholly missed can count as kept.** At `?hours=0900-0915&transfer=10&forgive=15`, she's at the door at 09:15, as it ends, on 195 of the 960 possible days. 23 December 2026 is one.

## 9 January 2027, second review, at 76a6e56

Two more bugs, both in how the page answers the pointer. No wrong outcome, count or blame was seen. The bug in "Until", above, is still there.

**What was tried,** on the built page in Chromium, with phones and screens emulated:
- 500 random clicks, drags, keys and choices. After each, the whole page matched a fresh load of its address.
- Clicking a bar twice, at many scroll positions and five window sizes. 1,360 clicks on the calendar at 100%, 125% and 200% scaling. Also 120 taps on the middle of a square, each of which opened its day.
- A key held down for 600 stories, after which the address caught up. 600 nudges of the hours, at about 50 ms each, with little growth in memory. Far time zones, dark mode, high contrast, large text and a phone on its side.
- All 9,999 inventions, by `stet eval` and not in the browser. Each gives 2,191 days, and none panics.

### Bug: choosing a bar can throw the charts out from under her finger

- **Input.** On a phone of 390 × 844, open the page and swipe until the bars of "Season" are about 300 pixels from the top. Tap July, and then tap the same spot to let go of it.
- **Right answer.** The bar stays where it is, and the second tap counts all 2,191 days again. It does so when the bars are 420 pixels from the top.
- **What it did.** The page jumped 198 pixels at the first tap, so the second chose Thursday. The address became `?only=month-7.weekday-4`, and every figure was then about 27 days. The line that says so was far off the screen.
- **Also.** With "Day of the week" in the middle of that screen, a tap on Monday moves it 425 pixels, and nearly all of the charts go off the top. So she can't go on to pick a month, for README.md's "winter Mondays", without scrolling back. It happened at 5 of 12 scroll positions. At 1920 × 1080, with "Which buses to take" in sight, a click on Monday moves the bar 84 pixels, and a second click misses it.

### Bug: a click can open another day than the one that's outlined

- **Input.** Use a mouse on a screen that's scaled to 125% or 200%, as many laptops are. Point just inside the left or top edge of a square, so that it's outlined and named, and click without moving. For example, in a window 1,440 wide at 200%, scrolled to 982.5, click at (740.5, 430.5).
- **Right answer.** The story of the day that's outlined and named, which there is "Saturday 9 December 2023 · Stranded overnight".
- **What it did.** It opened Saturday 2 December 2023, "Possible". At (745.5, 424.5), with the same day named, it opened Friday 8 December.
- **How often.** At random points, 25 of 500 clicks at 125% and 18 of 500 at 200% didn't open the day that was named. None of 120 did at 100%. The story is headed with the date that it tells of, so she can notice.

### For the owner to decide

1. **One more minute to change more than doubles the stranded days.** README.md says that the village bus waits for a late ferry but leaves only 5 minutes to board. The page doesn't say so. The work day (08:30–17:00) is stranded on 56 days with 5 minutes to change, and on 125 with 6. At `?hours=0830-1700&transfer=6&day=2026-12-16` the ferry is in at 19:52, and the 19:55 bus waits for it until 19:57. She's still "Stranded overnight", and the ferry is blamed for being "too late to change to the bus".
2. **In high contrast mode, the bars and the colour key vanish.** With forced colours, as in Windows' contrast themes, the charts and the ranking keep their figures but draw no bars. The calendar keeps its colours, and nothing says which is which. Nothing promises this mode, so it isn't counted as a bug.
