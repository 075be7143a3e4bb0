# There and Back Today

The ferry company says that most of its sailings ran. This page asks what a resident of a Faroese village wants to know instead: on how many days could you keep an appointment in Tórshavn, and get home that night? It invents six years of sailings, buses, cancellations and weather, and judges every day. The village and its records are made up.

It's written in Stet, whose pages are experimental, and it has only been tried in Chromium. It has no server.

## Try it

Run this in the project's folder:

    stet run --watch

Then open <http://127.0.0.1:8080/?hours=1100-1500&leave=0800&home=1730>. That asks about being in town from 11:00 to 15:00, if you can leave home from 08:00 and have to be back by 17:30. The company says that 93.5% of its sailings ran, but your figures are these:

| Outcome | Share | Days |
|-|-|-|
| Possible | 39.5% | 865 |
| Impossible | 48.4% | 1,060 |
| Home late | 11.0% | 240 |
| Stranded overnight | 1.2% | 26 |

To ask your own question, drag across the day at the top of the page. Click an outcome to see only its days, and click a day in the calendar to read what happened on it.

## Known limits

- High contrast mode hides the bars of the charts and of "What broke the trip".
- In "Leave home from" and "Home by", you have to type 11:00, and not 11.

## The rules

### Your hours and limits

You can drag your hours, nudge them with the arrow keys, pick them from the lists, or click an errand such as "Doctor". A press near an edge of the visit takes hold of that edge, and a drag leaves the other where it is, unless they meet. Sliding the visit keeps its length and follows the pointer. A press only starts new hours if it's outside the visit and near neither edge.

In "From" or "Until" you can type a time, as 17, 17:30, 1730 or 9:15. That gives the same hours as picking it would have before you began to type in that list. After a second's pause you can begin another time, or go on with the same one. A time that isn't in the list changes nothing.

"Leave home from" and "Home by" are your *limits*. Each is "Any time" or a quarter hour from 06:00 to 23:45, and the exact minute is within a limit. Without the first, you may set out as early as it takes. Limits never move your hours or each other, and errands and suggested hours leave them alone.

### A day's outcome

A trip is a bus, the ferry and another bus. Every change takes your "Time to change", and so does the walk to and from the appointment. Each day has one of these outcomes.

| Outcome | When |
|-|-|
| Impossible: never offered | The timetable had no round trip within both limits, whatever really ran. |
| Impossible: the trip out broke | The timetable had one, but no trip from your leaving time on got you there in time. |
| Possible | The timetable had one and, by actual times, you got there in time and a trip got you home in time. |
| Home late | The timetable had one, you got there, and you could get home that night, but not in time. |
| Stranded overnight | The timetable had one and you got there, but no trip got you home that night. |

- "Possible" is with hindsight. On a day that was offered you may take any run that worked, even one that you caught only because it was late.
- A day stays never offered even if a delay happened to make a round trip. If the timetable has a way there but none back, you don't set out, so you aren't stranded.
- Your island's pier isn't home, so missing the last bus from there strands you. The village bus waits up to 20 minutes for a late ferry, but only leaves 5 minutes to board, however long you need. A day's runs end by 03:00.
- Home late is neither impossible nor stranded. Without "Home by" no day is late, and its figure and key are hidden.

### Forgiving being late

"Forgive being late" is "Not at all" at first, and then a day goes by your exact hours and limits. With 5, 10 or 15 minutes, you're in time if you're late by no more than that. Errands and suggested hours leave it alone.

- You get all of those minutes at your appointment, after the walk, and again at "Home by". So the words under the figures turn 17:30 and 10 minutes into "home by 17:40".
- Your visit ends when it did, changes take as long, and "Leave home from" stays exact. A visit of a quarter of an hour, forgiven 15 minutes, is kept even if you're at the door as it ends.
- Only real trips are forgiven, whether a delay made them late or you had to take a later bus. The timetable has to fit exactly, so nothing that the page takes from the timetable changes.

### The hill and the suggested hours

Behind your hours is a graph, the *hill*, of the days when you could spend each quarter of an hour in town and get home. "By the timetable" counts the offered days, and "as things ran" counts the possible ones.

The page suggests the visit of the same length that's possible on the most days, and of several, the nearest to your hours. Taking it gives exactly the days that it promised. It suggests nothing if your own hours are the best. Both count with your limits, your time to change and what you forgive.

### Which buses to take

Each offered day has one *planned trip*, by the timetable and within your limits. That's the last village bus that gets you there, the soonest arrival home, and the last bus from town that makes that arrival. It *held* only if that trip itself was in time: a real trip there began with that bus, and a real trip home ran from that town bus to that village bus.

- Each offered day is counted once, in the row for its three times. Rows go by most days, and then by those times, earliest first.
- A row's weekdays are those of the days that it counts. If its trip is the planned one on a weekday for only part of the year, it names the months, and names weekdays with the same months together.
- The months go by all six years, whichever days are being counted. So a row never offers a trip for a weekday and month in which it's never the planned one.
- A row only says "all year" to tell some weekdays from others that have months. It never mentions that nothing sails at Christmas and New Year.

### Charts and filters

Clicking an outcome filters the calendar, the charts and "What broke the trip" to its days, but not "Which buses to take".

Clicking bars in the charts makes the whole page count only their days, such as winter Mondays. A day is counted if it's in a chosen bar of every chart that has one, and a chart itself is narrowed by the other charts alone. A day's wind and waves are the highest of its readings, from 06:00 to midnight.

A bar that you choose or let go of stays where it is on the screen, and so does an outcome's key above the charts. Where the page can't scroll far enough for that, it leaves a gap in "Which buses to take" or at its foot.

### What broke the trip

When the trip out broke, or you were home late or stranded, the day is *blamed* on one connection. Runs on different days are the same connection if they're on the same leg, in the same direction, and due to leave at the same time. The ranking has one row for each, worst first, which tells its late days from its stranded ones.

- The blame goes to your last chance, from as far as you got while the timetable still promised a way on. If your bus and your ferry were both cancelled, that's the bus, since it stopped you first.
- A delay is let off if it cost you no change: all that it was meant to connect with was cancelled, or left late enough for you to catch it. The blame then passes to your last chance on the next leg.
- Blame goes by your exact hours and limit, whatever you forgive. A stranded day is blamed as if you had no "Home by", and a late day on your last chance of being home in time.
- On a late day, that chance may be a village bus which left late, and whose ride would have been in time from a punctual start. Then the last ferry due in before it is blamed, provided that ferry arrived late.
- That ferry needn't be one that you were on, and may be due in at the very minute that the bus is due out. It's never one that was due to sail before you could leave town, which would take a timetable in which ferries overtake.

### The calendar

The arrow keys, Page Up and Page Down walk the calendar, and Enter opens a day. A click opens the day that the pointer has outlined and named, at any scaling, and a tap opens the one that your finger landed on. If the keys have taken the outline elsewhere, a press brings it back to the pointer. On a phone, only Monday, Wednesday, Friday and Sunday are labelled.

### A day's story

Opening a day tells its *story*, with every bus and sailing drawn over the state of the sea.

- Your rides make a whole trip in each direction that worked, and end at the blamed connection in one that broke. The trip home is the one that got you back soonest.
- A story only uses a forgiven trip in a direction where no trip was exactly in time. It then shows the one that arrived soonest, and says how many minutes were forgiven.
- A late day shows both whole trips, the soonest that you got home, the minutes past your limit itself, and what's to blame.
- A day that was never offered has the timetable's reason, and no rides. If only your limits were in the way, it names each one that was, with the latest bus that gets you there or the soonest that you could be home.
- The village bus that's timed for a ferry is the first that's due out once the ferry is due in. If a ferry home is blamed for a missed change, and that bus ran and didn't leave before it was in, the story gives both times and the minutes that you need to change. It says that the bus waited only if it left late.

### The address and the browser's keys

Copy the address to share your hours, limits, filters and open day. Limits are written `leave=0800` and `home=1730`, and a bad one means any time. What you forgive is written `forgive=10`, and any value but 5, 10 or 15 means not at all. Without "Home by", `show=home_late` means all days, but it stays in the address, so the filter comes back with the next limit.

A key that's pressed with Alt, Ctrl or Meta is left to the browser, and changes nothing in your hours, the calendar or a story.

## What's proved

These hold for any records and any choices that you can make. They're about what the page works out, and end at the numbers and lists that it goes on to draw.

- **Outcomes.** Every day has exactly the outcome in the table, with lateness forgiven as described. The totals count each day once, and each figure is the number of days that a click on it leaves.
- **No surprises.** A day when everything ran on time is possible or never offered. A shorter visit within the same hours, a quicker change, a looser limit or forgiving more never loses a possible day. Forgiving more leaves a stranded day stranded, and no limit makes a day possible or stranded that wasn't so without it. You're only counted as there if you could be at the door by the last minute of your visit.
- **Dragging and typing.** A press and a drag change your hours as described, and a press right on an edge takes that edge. Whatever you type in "From" or "Until" is read as one of that list's times, or as none.
- **The hill and the suggestion.** Both count exactly as described, whichever bars are chosen. "As things ran" is never above "by the timetable", and other hours are only suggested if some day offered them.
- **Which buses to take.** Just the offered days have a planned trip, which only holds on a possible day. Its times and whether it held are as described, and so are the rows' order, days, days held, weekdays and months.
- **Charts.** A day falls in exactly one bar of each chart, each bar counts its own days, and choosing bars leaves just the days described.
- **Blame.** Just the days described are blamed, on the connection described. If two runs on a leg were due in the same minute, the proof allows either.
- **No bystander is blamed.** A blamed run was cancelled or arrived late, though a later run may have failed too. It wasn't due in after your appointment began, or, on the way home, due to leave before it ended. A late run is only blamed if a run that it was meant to meet left too soon for you to change, if it got you to town or home later than you forgive, or if it's the ferry before a village bus that left late and got you home later than that. Forgiving only moves a broken day's blame if it gets you to town and the trip home then breaks.
- **The ranking.** It has each blamed connection once, and no others, worst first. Each row's days lost, days cancelled, days home late and last date are exact, and the days lost add up to the days that are blamed. Late and stranded days rank only connections home, impossible days only connections out, and other days none.
- **Stories.** The rides are that day's own runs, you could catch each one that ran, and they make the trips described. Minutes are forgiven just when you were in time only thanks to them, and they're the fewest that would do. Every day gets a sentence, and a day that was never offered always has a reason.
- **No crashes.** Working out the outcomes, the bars, the ranking, the planned trips, the hill, the suggestion, and a story's rides and sentences never crashes.

## What's only tested

Nothing proves that each panel is handed the right days and choices, or that it draws them as they are. Page tests read back the figures, squares, bars, hill, tables and stories, and compare them with a slow model that shares no logic with the rules. These are only tested too:

- **All wording and rounding.** That includes the bars' labels, the words under the figures, a trip's weekdays, months and time away, and the times, reasons and minutes in a story's sentences.
- **A few sums.** They are the company's figure, from each day's proved count of sailings, and the "Ran late" and stranded days in a row of the ranking.
- **A story's drawing,** and which trip out it shows when several were exactly in time.
- **What the controls do,** and what they leave alone. That includes the address, hiding Home late, suggesting nothing, which panels follow a filter, and giving "Which buses to take" all six years for its months.
- **The pointer.** That covers turning pixels into minutes, how near to an edge is near enough, and a press on the hours' label. Clicks on the calendar are tried at 100%, 125% and 200%, and a pressed bar has to stay within 2 pixels in four sizes of window.
- **The keys.** Reading a typed time is tested for every time in the lists, and on the page for each hour from 07 to 22. Keys with Alt, Ctrl or Meta are pressed on every control of the built page.
- **The invented records.** The timetable has no two runs on a leg that are due in the same minute. On a sample of inventions, there's one ferry and no run arrives early, which a story relies on when it calls a ride "on time". As each run is invented, the page checks that it doesn't leave early, arrive before it leaves, or end after 03:00.

## Working on it

    stet prove --thorough              # proves the claims
    stet test --thorough --scripts     # runs the tests, which need Chromium and Python 3
    stet release                       # writes the site to site/dist

AGENTS.md says where the code, the claims and the tests are.

The page uses Stet's look, data table, dialog, tooltips and icons. It leaves out widgets/range_slider, whose two thumbs can't draw new hours or slide a whole visit, and would be read out as minutes and not as times of day. It leaves out widgets/combobox, since the lists are the browser's own and picking from them suits a phone, and widgets/list_keys, whose typeahead goes by a label's first letters and so wouldn't read 9 or 1730. Stet has no part for charts, so those are drawn here.
