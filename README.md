# There and Back Today

The ferry company says that most of its sailings ran. This page asks what a resident of a Faroese village wants to know instead: on how many days could she keep an appointment in Tórshavn, and get home that night? It invents six years of sailings, buses, cancellations and weather, and judges every day. The village and its records are made up.

It's written in Stet, whose pages are experimental, and it has only been tried in Chromium. It has no server.

    stet run --watch                   # serves it at http://127.0.0.1:8080
    stet prove --thorough              # proves the claims
    stet test --thorough --scripts     # runs the tests, some of them in Chromium
    stet release                       # writes the site to site/dist

## Using it

- **Brush your hours** across the day, pick them from the lists, or nudge them with the arrow keys. Set how long you need to change. The page suggests the best time for a visit of that length.
- **Click an outcome** to filter the calendar, the charts and the ranking of connections to its days.
- **Click bars** in the charts to count only those days, such as winter Mondays.
- **Click a day** for its story, with every bus and sailing drawn over the state of the sea.
- **Copy the address** to share your hours, filters and open day.

## The rules

A trip is a bus, the ferry and another bus. Every change takes the transfer time, and so does the walk to and from the appointment. Each day has one of these outcomes.

| Outcome | When |
|-|-|
| Possible | By actual times, there was a trip there and a trip home. |
| Impossible: never offered | It wasn't possible, and the timetable had no such round trip. |
| Impossible: the trip out broke | The timetable had one, but no trip got her there in time. |
| Stranded overnight | The timetable had one and she got there, but no trip got her home. |

Where the brief is silent, it was decided that:

- "Possible" is with hindsight. She may leave as early as she likes, and take any run that worked.
- If the timetable has a way there but none back, she doesn't set out, so that day is never offered and not stranded.
- If a delay happens to make a trip that the timetable lacked, actual times win. The day is possible, and its story calls it luck.
- Missing the last bus from the island's pier counts as stranded. A day's runs end by 03:00.
- A broken day is blamed on one connection: her last chance, from as far as she got while the timetable still promised a way on. A delay is let off if it cost her no change: all that it was meant to connect with was cancelled, or left late enough for her to catch it. The blame then passes to her last chance on the next leg.
- A day's wind and waves are the highest of its readings, from 06:00 to midnight.

## What's proved

These hold for any records, hours and transfer time. The claims are in site/src/rules/.

- Every day has exactly one outcome, as the table gives it. The search finds a trip exactly when some three runs connect with enough time to change.
- A day is stranded only if the trip out worked. A day when everything ran on time is never stranded or broken.
- A shorter visit within the same hours, or a quicker change, never loses a possible day.
- The totals count each day once, under its own outcome. So does each chart, among the days that it's given.
- A day has a connection to blame exactly when it's stranded or its trip out broke, so a trip that was never offered is never put down to a cancellation. That connection is one of the day's runs in the direction that broke, and was cancelled or arrived late.
- The ranking has each blamed connection once, with its number of days, and the worst first.
- The short cut behind the brush's hill agrees with the way that days are judged. No visit of the same length fits more days than the one that's suggested.

## What's only tested

- Which of several failed runs gets the blame, which runs count as the same connection, and the ranking's split into cancelled and late.
- Which bar a day falls in, which days a click on an outcome or a bar selects, and adding the two kinds of impossible day into one figure.
- The invented records, the company's figure, the rounding of percentages, a day's story and the address.
- All that the page draws, and how it answers the pointer and the keys. Page tests read back its figures, squares and bars, and compare them with a slow model, site/src/model.tests, that tries every combination of runs.

## The code

In site/src/, rules/ judges days and has no views, records/ invents the years, and views/ draws. app.stet joins them.

It uses Stet's look, data table, dialog, tooltips and icons. It leaves out widgets/range_slider, whose two thumbs can't draw new hours or slide a whole visit, and would be read out as minutes and not as times of day. Stet has no part for charts, so those are drawn here.
