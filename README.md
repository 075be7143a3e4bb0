# There and Back Today

The ferry company says that most of its sailings ran. This page asks what a resident of a Faroese village wants to know instead: on how many days could she keep an appointment in Tórshavn, and get home that night? It invents six years of sailings, buses, cancellations and weather, and judges every day. The village and its records are made up.

It's written in Stet, whose pages are experimental, and it has only been tried in Chromium. It has no server.

    stet run --watch                   # serves it at http://127.0.0.1:8080
    stet prove --thorough              # proves the claims
    stet test --thorough --scripts     # runs the tests, some of them in Chromium
    stet release                       # writes the site to site/dist

## Using it

- **Brush your hours** across the day, pick them from the lists, or nudge them with the arrow keys. Set how long you need to change. The page suggests the best time for a visit of that length.
- **Type a time** in "From" or "Until", as 17, 17:30, 1730 or 9:15. It gives the same hours as picking it would have before you began to type in that list. After a second's pause you can begin another time, or go on with the same one. A time that isn't in the list changes nothing.
- **Give your limits** with "Leave home from" and "Home by". Each is "Any time" or a quarter hour from 06:00 to 23:45. They never move your hours or each other, and errands and suggestions leave them alone.
- **Forgive being late** by 5, 10 or 15 minutes, or "Not at all", which is the default. Errands and suggestions leave that alone too.
- **See which buses to take** in the panel under the figures, and how often each trip held.
- **Click an outcome** to filter the calendar, the charts and the ranking of connections to its days.
- **Click bars** in the charts to count only those days, such as winter Mondays. A bar that you choose or let go of stays where it is on the screen, and so does an outcome's key above the charts. Where the page can't scroll far enough for that, it leaves a gap in "Which buses to take" or at its foot.
- **Click a day** for its story, with every bus and sailing drawn over the state of the sea. The arrow keys, Page Up and Page Down walk the calendar, and Enter opens a day. A click opens the day that the pointer has outlined and named, at any scaling, and a tap opens the one that your finger landed on. If the keys have taken the outline elsewhere, a press brings it back to the pointer.
- **The browser keeps its shortcuts.** A key that's pressed with Alt, Ctrl or Meta changes nothing on the timeline, in the calendar or in a story.
- **Copy the address** to share your hours, limits, filters and open day. Limits are written `leave=0800` and `home=1730`, and a bad one means any time. What you forgive is written `forgive=10`, and any value but 5, 10 or 15 means not at all.

## The rules

A trip is a bus, the ferry and another bus. Every change takes the transfer time, and so does the walk to and from the appointment. The exact minute is within a limit. By actual times, she's "in time" if she's late by no more than she forgives, at her appointment, after the walk, and at "Home by". Each day has one of these outcomes.

| Outcome | When |
|-|-|
| Possible | The timetable had a round trip within both limits and, by actual times, she got there in time and a trip got her home in time. |
| Impossible: never offered | The timetable had no round trip within both limits, whatever really ran. |
| Impossible: the trip out broke | The timetable had one, but no trip from her leaving time on got her there in time. |
| Home late | The timetable had one, she got there, and she could get home that night, but not in time. |
| Stranded overnight | The timetable had one and she got there, but no trip got her home that night. |

- No limit makes a day possible or stranded that wasn't so without it.
- Each end gets the whole allowance. Her visit ends when it did, changes take as long, and "Leave home from" stays exact.
- With "Not at all", a day's outcome and blame go by her exact hours and limits alone. Forgiving more never loses a possible day.
- Only real trips are forgiven, whether a delay made them late or she had to take a later bus. The timetable has to fit her exact hours and limits, so forgiving never changes which days were offered, the hill's "by the timetable" or a planned trip's times.
- A visit of a quarter of an hour, forgiven 15 minutes, is kept even if she's at the door as it ends.
- A story only uses a forgiven trip in a direction where no trip was exactly in time. It then shows the one that arrived soonest, and says how many minutes were forgiven.
- A day that still breaks is blamed by her exact hours and limit, and the minutes past her limit count from the limit itself.
- Home late is neither impossible nor stranded. Without "Home by", its figure and key are hidden, and `show=home_late` means all days. Its story shows both whole trips, the soonest that she got home, the minutes past her limit, and what's to blame.
- If a story blames a ferry home for a missed change, and the village bus that's timed for it ran and didn't leave before it was in, it gives both of those times and the minutes that she needs to change. It says that the bus waited only if it left late.
- If only her limits kept a day from being offered, its story names each one in the way, with the latest bus that gets her there or the soonest that she could be home.
- The hill and the suggested hours count within her limits. "As things ran" and the suggestion count possible days only, and taking the suggestion gives exactly the days that it promised.
- A stranded day is blamed as if she had no "Home by". A late day is blamed on her last chance of being home in time. But if that's a village bus which left late, and whose ride would have been in time from a punctual start, the last ferry due in before it is blamed, provided that ferry arrived late. A connection has one row in the ranking, which tells its late days from its stranded ones.
- Each offered day has one planned trip, by the timetable and within her limits: the last village bus that gets her there, the soonest arrival home, and the last bus from town that makes that arrival. It held only if that trip itself got her there and home in time, with whatever she forgives: a real trip there began with that bus, and a real trip home ran from that town bus to that village bus.
- "Which buses to take" counts each offered day once, in the row for its three times. Rows go by most days, and then by those times, earliest first. It follows the chosen bars, but not a clicked outcome.
- A row names the months for any weekday on which its trip is the planned one for only part of the year, and names weekdays with the same months together. The months go by all six years, whichever bars are chosen. So a row never offers a trip for a weekday and month in which it's never the planned one.

Where the brief is silent, it was decided that:

- "Possible" is with hindsight. On a day that was offered she may take any run that worked, even one that she caught only because it was late.
- Without "Leave home from", she may set out as early as it takes.
- If the timetable has a way there but none back, she doesn't set out, so that day is never offered and not stranded.
- Luck doesn't count. If a delay happens to make a round trip on a day when the timetable had none, the day is still never offered. Its story gives the timetable's reason, and no rides.
- The words under the figures give "Home by" with the allowance added, so 17:30 and 10 minutes read "home by 17:40".
- Her own island's pier isn't home, so missing the last bus from there counts as stranded. The village bus waits up to 20 minutes for a late ferry, but only leaves 5 minutes to board, however long she needs, as "How a day is judged" says. The bus that's timed for a ferry is the first that's due out once it's due in. A day's runs end by 03:00.
- A broken day is blamed on one connection: her last chance, from as far as she got while the timetable still promised a way on. A delay is let off if it cost her no change: all that it was meant to connect with was cancelled, or left late enough for her to catch it. The blame then passes to her last chance on the next leg.
- The ferry that takes a village bus's blame needn't be one that she was on, and may be due in at the very minute that the bus is due out. It's never one that was due to sail before she could leave town, which would take a timetable in which ferries overtake.
- Setting "Home by" to "Any time" leaves `show=home_late` in the address, so the filter comes back with the next limit.
- A row's weekdays are those of the days that it counts. It only says "all year" to tell some of them from others that have months, and never mentions that nothing sails at Christmas and New Year.
- On a phone, the calendar only has room to label Monday, Wednesday, Friday and Sunday.
- If her bus and her ferry were both cancelled, the bus is blamed, since it stopped her first.
- Runs on different days are the same connection if they're on the same leg, in the same direction, and due to leave at the same time.
- A day's wind and waves are the highest of its readings, from 06:00 to midnight.

## What's proved

These hold for any records, hours, limits, transfer time and allowance, which is the minutes that she forgives. They're about what the page works out. That it shows those answers is only tested. The claims are in site/src/rules/, apart from those on a story's sentence and a typed time, in site/src/views/account.stet and typing.stet.

**Outcomes**
- Every day has exactly one outcome, as the table gives it. A trip is found exactly when a bus, a ferry and a bus connect with enough time to change.
- A day is never offered exactly when the timetable had no round trip within her limits. Two days with the same timetable are both offered or both not, whatever was late or cancelled.
- A day is stranded only if the trip out worked. A day when everything ran on time is either possible or never offered.
- A shorter visit within the same hours, a quicker change, a looser limit or forgiving more never loses a possible day.
- With "Not at all", the outcome goes by her exact hours and limits. Forgiving more never changes which days were offered, and a stranded day stays stranded. She's only counted as there if she could be at the door by the last minute of her visit.
- Setting or tightening a limit never makes a day possible or stranded that wasn't so before. No day is late without "Home by".
- The totals count each day once, under its own outcome. "Impossible" adds up its two kinds, and each outcome's figure is the number of days that a click on it leaves.

**Charts**
- A day falls in exactly one bar of each chart, by its date or by its highest reading, and each bar counts its own days.
- Choosing bars leaves exactly the days that are in a chosen bar of every chart that has one. A chart itself is narrowed by the other charts alone.

**Blame and the ranking**
- A day has a connection to blame exactly when it's late, it's stranded or its trip out broke, so a trip that was never offered is never put down to a cancellation.
- That connection is her last chance, or on a late day the ferry that held up her village bus, just as the rules above say. rules/fault.stet spells them out. If two runs on a leg were due in the same minute, the proof allows either, and a test checks that the timetable has no such pair.
- "Home by" never changes a stranded day's blame. Forgiving never changes the blame for a day that still breaks, unless it gets her to town and the trip home then breaks.
- A blamed run was cancelled or arrived late. That doesn't mean that the day would have worked otherwise, since a later run may have failed too.
- A run out is never blamed if it was due in after her appointment began, nor a run home that was due to leave before it ended.
- A late run is only blamed if a run that it was meant to meet left too soon for her to change, if it got her to town or home later than she forgives, or if it's the ferry before a village bus that left late and got home later than she forgives.
- The ranking has each blamed connection once and no others, with the worst first. Each row's days lost, days cancelled, days home late and last date are exact, and the days lost add up to the days that have something to blame.
- Late and stranded days rank only connections home, and impossible days only connections out. Possible and never offered days rank none.

**Which buses to take**
- A day has a planned trip exactly when it was offered. Its three times, and whether it held, are as the rules above give them. So it holds only on a possible day, and only if it got her there and home in time, with whatever she forgives.
- Each offered day is counted in exactly one row, the one with its times. Each row's days, days held and set of weekdays are exact, and the rows are in the order given above.
- Each of a row's weekdays is given just the months in which its trip is the planned one on some such day, and weekdays with the same months are together. Putting that in words, and handing it all six years and not just the chosen bars' days, are only tested.

**The hill and the brush**
- Each step of the hill counts the days when that quarter of an hour in town was possible, or was offered, with her limits, allowance and transfer time. Whichever bars are chosen, "as things ran" is never above "by the timetable".
- No visit of the same length is possible on more days than the one that's suggested, and none that's possible on as many is nearer to her hours. Whichever bars are chosen, taking it gives exactly as many possible days as it promised. Hours other than her own are only suggested if some day offered them.
- A press only takes hold of an edge that it's near, and only starts new hours if it's outside the visit and near neither edge. A press right on an edge takes that edge, but how near is near enough is only tested. Dragging one edge leaves the other where it is, unless they meet. Sliding a visit keeps its length, and follows the pointer.
- Whatever is typed in "From" or "Until" is read as one of that list's times, or as none. Which time is only tested.

**A day's story**
- Its rides are that day's own runs, and she could catch each one that ran. They make a whole trip in each direction that worked, and end at the blamed connection in one that broke. On a possible or a late day, no trip got her home sooner than the one that's shown. A day that was never offered has none.
- It only shows a forgiven trip out if none was exactly in time, and then it shows the one that arrived soonest. Minutes are forgiven, at her appointment or at home, just when she was in time there only thanks to her allowance, and they're the fewest that would do.
- Every day gets a sentence. Working out that sentence, the rides, the outcomes, the bars, the ranking, the planned trips, the hill and the suggestion never crashes.

## Where the proofs stop

They end at the numbers and lists that the views are given. Nothing proves that app.stet hands each view the right days and plan, or that a view draws them as they are. Nor do they cover inventing the records, where a run's times are checked at run time: that it doesn't leave early, arrive before it leaves, or end after 03:00.

## What's only tested

- What the page draws, and how it answers the pointer and the keys, including turning pixels into minutes, a press on the hours' label, and what a click does. Page tests read back its figures, squares, bars, hill and every row of the ranking, and compare them with a slow model, site/src/model.tests, that shares no logic with rules/.
- Adding up the company's figure from each day's sailings, whose counts are proved. The rounding of percentages, the bars' labels, and "ran late" as the days lost that weren't cancelled. So are a row's stranded days, as those that weren't late, and the wording of a trip's weekdays and time away.
- That the page suggests nothing when her own hours are the best.
- That limits move nothing else, that nothing moves them or what she forgives, that Home late is hidden without "Home by", and that the panel follows bars but not outcomes.
- The words under the large figures, which are checked against every day's rides.
- The words of a day's story, whose times, reasons, limits, minutes late and minutes forgiven are compared with the slow model, the times of a village bus that she missed, its drawing, and which trip out it shows when several were exactly in time.
- The invented records, on a sample of seeds: that there's one ferry, and that no run arrives early, which a story relies on when it calls a ride "on time".
- That typing a time does the same as picking it. Reading the keys is tested for every time in the lists, and the page for each hour from 07 to 22.
- That a pressed bar stays within 2 pixels of where it was, in four sizes of window.
- That a click opens the day that's named, at 100%, 125% and 200%, and a tap the day under the finger.
- That keys with Alt, Ctrl or Meta are left to the browser. test/keys.py, which needs Python 3, presses them on every control of the built page.
- The address.

## The code

In site/src/, rules/ judges days and has no views, records/ invents the years, and views/ draws. app.stet joins them. Every key handler first asks views/keys.stet whether the press is the browser's. A control in the charts that changes the height of other panels calls `hold`, in views/anchor.stet, to stay in place.

It uses Stet's look, data table, dialog, tooltips and icons. It leaves out widgets/range_slider, whose two thumbs can't draw new hours or slide a whole visit, and would be read out as minutes and not as times of day. It leaves out widgets/combobox, since the lists are the browser's own and picking from them suits a phone, and widgets/list_keys, whose typeahead goes by a label's first letters and so wouldn't read 9 or 1730. Stet has no part for charts, so those are drawn here.
