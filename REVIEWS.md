# Reviews

## 9 January 2027, at 7846c14

One bug, in the lists of hours. No day's outcome, count or blame was found to break a rule.

**What was tried,** all on the built page in Chromium:
- A separate model, written from the rules, agreed with the page for inventions 1 and 4242. It compared the figures, the calendar's counts, the buses and the suggestion's promise on 300 plans, many with bars chosen, and the ranking, the bars and steps of the hill on 60 more. It also checked the outcome, time home, minutes late and minutes forgiven in 1,402 stories.
- 33 odd addresses, a reload, leaving and coming back, double clicks, 400 quick steps through the stories, drags that end outside or are cancelled, touch, typing in the lists, and widths from 320 to 1,280 pixels.

### Bug: typing a time in "Until" can throw away "From"

- **Input.** Open `?hours=1100-2000`, Tab to "Until" without opening the list, and type `17` or `17:00`.
- **Right answer.** 11:00–17:00, which is possible on 1,480 days (67.5%). She only changed the end, and it's still well after the start.
- **What it did.** The hours became 06:00–10:00 at the first key and 06:00–17:00 at the second. "From" was lost without a word, the address became `?hours=0600-1700`, and the page showed 0 possible days and 2,191 never offered.
- **Also.** Click Cinema, type `14` in "From", Tab, and type `18` in "Until". That gives 06:00–18:00 and 0 days, in place of 14:00–18:00 and 1,725.

### For the owner to decide

README.md names each of these, so none is counted as a bug, but each could mislead a resident.

1. **"Which buses to take" doesn't say that a trip is seasonal.** The doctor (09:00–10:00) has two rows that both say "Monday to Friday". The better one, home at 14:30 and held on 89%, doesn't run from October to April, and nothing says so. At `?leave=0800` the only row says "Monday to Friday" and 08:55, though no winter Wednesday has that bus, or any other trip.
2. **Lateness in the timetable isn't forgiven,** which is README.md's open question. `?leave=0800&home=1715&forgive=15` says "There, and home by 17:30" on 0 days, and that such a visit "was never possible". `?leave=0800&home=1730` has the same words under 865 days. At `?hours=0800-1000&forgive=15` no day is possible, and 1 June 2026 calls 08:05 "too late for 08:00", though she'd be at the door 10 minutes late and forgives 15.
3. **A visit that she wholly missed can count as kept.** At `?hours=0900-0915&transfer=10&forgive=15`, she's at the door at 09:15, as it ends, on 195 of the 960 possible days. 23 December 2026 is one.
