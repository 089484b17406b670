# Cruise itinerary worksheet
An extra hour in port can cost a ship a great deal of fuel on the next leg. This terminal program
shows a shore planner how much. It turns local arrival and departure times into the speed and fuel
that each leg needs, places the ship's clock changes on nights at sea, and exports matching schedules
for the bridge and the passengers. It can also find the times that burn least fuel.

## An example
What would it cost to stay an hour longer at Apia? From this project's folder, build the program and
open a copy of the example, which is a voyage from Honolulu to Sydney:

    stet build
    cp -r example tmp/pacific
    tmp/main tmp/pacific

The top line gives the voyage's total, `Fuel 1,263.2 t`. The sheet below it has a row for each port,
and between each two ports a row for their leg. It begins like this:

    Port            UTC    Arrive            Depart            Windows       Stay
       Miles   Slow out  Slow in     Sailing  Knots     Fuel t  Clocks
    Honolulu        -10:00                   Mon 01 Mar 17:00*
     │ 2276    2@6       3@6         136h      16.9      585.9  -1h
    Pago Pago       -11:00 Sun 07 Mar 08:00  Sun 07 Mar 22:00  06:00-10:00   14h
     │ 82      3@6       ·           9h         9.3       16.3  skip a day
    Apia            +13:00 Tue 09 Mar 07:00  Tue 09 Mar 18:00  07:00-09:00   11h
     │ 643     ·         4@8         39h       16.6      163.2  -1h

1. Type `jjjjlll`, which moves the cursor down four rows and right three cells, to Apia's departure.
   A line below the sheet already says `Leaving an hour later: 17.1 kn, +4.5 t.`
2. Type `1900` and press Enter. The sheet says `Departure set: +4.5 t of fuel.` The leg to Suva now
   needs 17.1 knots and burns 167.7 t, and the total is 1,267.7 t.
3. Press `x`. The sheet says `Exported bridge.txt and passenger.txt.`
4. Press `q` to quit. Your change has already been saved.

Both schedules now have the new time:

    $ grep -h "Depart Apia" tmp/pacific/bridge.txt tmp/pacific/passenger.txt
    Tue 09 Mar 2027 19:00  +13:00  Tue 09 Mar 06:00  Depart Apia
    Tue 09 Mar 2027 19:00  Depart Apia

Before you rely on a schedule, read the program's [limits](#limits), [what's proved](#whats-proved)
and [what's only tested](#whats-only-tested).

## Planning a voyage
The program's argument is a folder. The voyage is saved there in voyage.json as you work, and the
schedules are exported beside it. Name a new folder to start from nothing: add ports with `n`, and
fill in the ship's table on the Ship page.

A leg's Knots are the speed needed on the open sea. A slow stretch is sailed at that speed too,
unless its limit is lower. A leg that needs more than the ship's top speed is marked IMPOSSIBLE, and
has no fuel figure. The lines below the sheet say what an extra hour in the selected port would cost
on each side, and what its stay burns.

| Key | What it does |
|-|-|
| arrows, `h` `j` `k` `l` | Move, as do Home, End, Page Up and Page Down |
| Enter, or a digit | Edit the cell, or type over it. Enter accepts, Esc gives up and Ctrl-U clears |
| `n` `N` `d` | Add a port after or before the cursor, or delete one. On the Ship page, add or delete a speed |
| `+` `-` | Move the selected time by 15 minutes |
| `>` `<` | Move it by 15 minutes, along with the port's other time |
| `]` `[` | Move it by a day, along with the later times as far as the next pin |
| `p` | Pin or unpin it. A pinned time has a `*`, and changes only when you type over it |
| `f` | Fit: move unpinned times until every leg is possible and every port's terms are met |
| `e` | Economize: move unpinned times to those that burn least fuel |
| `u` `U` | Undo and redo |
| Tab, Shift-Tab | Turn to the Itinerary, Ship, Bridge, Passengers or Terms page |
| `x` `?` `q` | Export, list the keys, and quit |

| Cell | What to type |
|-|-|
| UTC | The port's offset on the day of the call: `-10`, `+5:30` |
| Arrive, Depart | Local time: `17:30`, `1730`, `2027-03-01` or `2027-03-01 17:30` |
| Windows | When the port takes arrivals: `06:00-09:00, 22:00-01:00` |
| Least stay | On the Terms page, from `0m` to `999h`: `8h`, `7h30`, `45m` |
| Departure windows | On the Terms page, when a ship may leave: `16:00-23:00` |
| Miles | Nautical miles from berth to berth, including the slow stretches: `735.5` |
| Slow out, Slow in | Miles at a speed limit, in the order they're sailed: `38@12, 2@6` |
| A row of the ship's table | Knots and tonnes a day: `18 119.5`. The fastest row is the top speed |
| In port | Below the ship's table, tonnes a day alongside, from `0` to `9999.9` |
| Quiet nights | On the Passengers page, dates with commas between them: `2027-12-24, 2027-12-31` |

To remove a least stay, windows, the rate in port or the quiet nights, clear the cell: Enter,
Ctrl-U, Enter.

## Port terms
The Terms page, one Shift-Tab from the itinerary, lists every port's arrival windows, least stay and
departure windows. `f` and `e` work there too. A shorter stay, or a time outside its windows, is
accepted and flagged as a problem, so an export is a draft. It's red on the itinerary, and the term
that it breaks has a `!`. A least stay does nothing at the first or last port, nor do departure
windows at the last. To meet a departure window, `f` may cut a stay, but never below the least stay.

## Quiet nights
To keep clock changes off Christmas Eve or a gala night, turn to the Passengers page, press Enter
and type the dates. They're listed in order above the schedule, and aren't exported with it. A night
goes by the date of its evening on the ship's calendar, so `2027-12-24` is the night of Fri 24 Dec,
whose change would come at 02:00 on the 25th.

A leg with no change on a quiet night keeps its nights. Any other uses its earliest nights that
aren't quiet, an hour a night, or more if that leaves too few. A skipped or repeated day keeps off
them too. The dates stay put when port times move, and one that's in port or outside the voyage does
nothing. Quiet nights change no port time, speed or fuel figure.

A change that skips a day skips the date on which it's made, so one on the night of Thu 23 Dec would
take out Christmas Eve. A leg that would lose a quiet date like that uses its earliest nights that
aren't quiet, and puts off the skip until a night when it takes out no quiet date.

If all of a leg's nights at sea are quiet, its clocks still have to change, so it keeps its usual
nights. Its Clocks are then yellow, and a line below the sheet and on the Passengers page says so.
A leg that can't help skipping a quiet date at sea is marked in the same way, and the line names the
date. Neither is counted as a problem.

## Fuel alongside
With a rate in port, each stay burns it for its length, to the nearest tenth of a tonne. The total
and the cost of an extra hour include that, and the bridge schedule heads with fuel at sea,
alongside and in all. Nothing is counted before the first departure or after the last arrival.

## Economizing
On a voyage with no problems, `e` picks the times with the lowest total, of all that keep these
rules:

- The first departure, the last arrival and every pinned time stay put.
- Each other time stays put, or goes to a quarter hour of the same local date.
- The voyage has no problems.
- A port with no least stay keeps a stay at least as long as it has now.

Among equal totals, it takes the times that move the fewest minutes, and then the earlier. It says
how many times moved and what that saved, and one `u` takes it all back. At a port with no windows
any hour will do, so give it some to keep its times out of the night.

With no rate in port, `e` may lengthen stays at no cost. It then says that the saving is of fuel at
sea, and how much time it added in port. Enter a rate to see whether anything is really saved.

## A call has one offset
If summer time starts or ends during a stay, one of the port's legs would be an hour out. So enter
the port twice, first with the offset on arrival and then with the one on departure, and give the
leg between them 0 miles. Have that leg leave and arrive at the moment when the clocks change, such
as 02:00 and 03:00, so that its sailing time is 0, and pin both times. Give the arrival windows to
the first entry and the departure windows to the second, share any least stay between them, and type
in again any distance that adding the second cleared. The schedules list that leg's departure and
arrival, with the clock change between them.

## Exporting
`x` saves your edits first. If they can't be saved, it says why and touches neither schedule.

Both schedules carry an edition code, which changes with any edit. Once either file exists, every
page says that the schedules are out of date unless both have the current code, and so does a line
on standard error when you quit. Only `x` brings them up to date.

The schedules may be links to other files in the folder. If a link would put a schedule over
voyage.json, a rescue file or the other schedule, `x` is refused and writes neither.

## If voyage.json changes, or can't be saved
A sheet never saves or exports over a voyage that something else has put in voyage.json. With no
edits, it says that the file has changed: quit, and open it again.

With edits that can't be saved, for that reason or any other, it says NOT SAVED and keeps the whole
voyage in a rescue file in the same folder: unsaved-1.json, or the next number that's free. To carry
on from one, copy it to a new folder as voyage.json:

    mkdir tmp/rescued
    cp tmp/pacific/unsaved-1.json tmp/rescued/voyage.json
    tmp/main tmp/rescued

To carry on in the same folder, quit its sheets, keep a copy of voyage.json, which may have someone
else's work, and copy the rescue file over it. Nothing merges the two. Delete a rescue file yourself
when you're done with it.

## Limits
- The terminal should be at least 80 columns wide.
- Years run from 0001 to 9998, and offsets from -12:00 to +14:00. Distances go up to 99,999.9 miles,
  speeds to 99.9 knots, consumption to 9,999.9 tonnes a day, and a least stay to 999 hours.
- A port's windows are the same on every date.
- A call has one offset, even if summer time starts or ends during the stay. The section above has a
  way around that.
- Offsets exactly 12 hours apart never cross the date line. From Valparaíso (-03:00) to Yokohama
  (+09:00), the clocks go forward 12 hours, as if the ship sailed east. The sailing time and the fuel
  are still right.
- With no rate in port, time in port is free, so on a slow leg an extra hour there can show as a
  saving.
- `f` doesn't name the stays that it cuts, and may leave a leg at top speed.
- `e` and `f` ignore quiet nights, so they can put a clock change on one.
- Quiet nights can put several hours' change on one night, with no warning.
- A leg whose other nights are all quiet can't move its changes to its last night, if the ship
  arrives by 02:00 on the clock of the port that it left.
- Deleting an end port takes its neighbor's time, pin and slow stretches on that leg. `u` brings
  them back, as long as the sheet is still open.
- A sheet with no edits says nothing if voyage.json is removed.
- A power cut or `kill -9` can lose an edit that you've only just made.
- The folder's files may be links, but only to places inside it.
- The edition code covers only what's entered, so export again after updating the program.

## What's proved
`stet prove` shows that these hold for every voyage, as long as the program doesn't crash.

- **Sailing time** is the difference between the two local times, less what the clocks gain, to the
  minute and for any two offsets.
- **Speed.** Once a leg has its distance and the ship its table, and its slow stretches fit in that
  distance, the leg is impossible exactly when the open sea needs more than the top speed. That's
  after each slow stretch has had the fewest whole minutes that break neither its limit nor the top
  speed. What the leg is short by is the least time that would do. A possible leg's speed is the
  slowest, in tenths of a knot, that gets there in time when the stretches with lower limits are held
  to them.
- **Speed limits.** On a possible leg, each slow stretch is sailed at its limit or at the leg's speed,
  whichever is lower.
- **Fuel.** A possible leg's figure is the sum of what the table gives for each stretch that's held
  and for the rest as one run, each to the nearest kilogram, rounded to a tenth of a tonne. It's
  never negative. A stay's is the rate in port for its length, to the nearest tenth with halves
  going up, or none if it ends before it begins. There's a total exactly when every leg is possible,
  and it's the sum of the legs' figures and the stays'.
- **Problems.** An arrival or a departure is flagged exactly when the port has windows for it and
  it's in none of them, and a stay exactly when it ends before it begins or is shorter than the
  port's least. A voyage has no problems exactly when nothing is flagged and every leg is possible.
- **Pins.** Moving, fitting and economizing leave every pinned time as it was, and change nothing
  but times. Only five keys can change a pin: Enter, `d`, `p`, `u` and `U`. What's typed changes no
  time or offset but the one that it's typed over. When a port is added or deleted, the others keep
  their times and pins, apart from the leg that goes with an end port. `p` changes just one pin, and
  undo and redo bring back a whole voyage.
- **A fit** that succeeds leaves no problem, and so meets every port's terms. At a port with no
  least stay, it cuts no stay to less than an hour, and doesn't cut a shorter one at all. It
  succeeds whenever any times would do that and keep the pins, unless a time that it picks is off
  the calendar. Taking the times in order, each goes to the nearest minute that leaves a way to fit
  the rest, or to the earlier of two. A departure aims to keep the length of its stay. A voyage with
  no problems is left alone.
- **Economizing** is refused exactly when the voyage has a problem or no leg. Otherwise its times
  keep the four rules under "Economizing", and no times that keep them have a lower total. Of those
  with the same total, none moves fewer minutes, or as few and is earlier at the first time that
  differs. It either lowers the total or changes nothing.
- **Clock changes** on a leg are in order, and lead from one port's offset to the next's. Each is made
  at sea at 02:00. If the ship arrives before its clocks have passed 02:00, there's one change, on
  arrival.
- **Quiet nights.** No change at sea is on a quiet night, as long as the leg has another night to
  use: one whose 02:00, on the clock of the port that it left, comes at sea. Skipped dates aside,
  a leg keeps its usual changes if it has no such night or none of its usual nights is quiet, and
  otherwise takes its earliest nights that aren't quiet.
- **Skipped dates.** No change at sea skips a quiet date, as long as the leg has such a night that
  isn't quiet and isn't the eve of a quiet date. A leg's changes move for that reason only if they
  would have skipped one, and then go to the earliest nights that they can. If one is skipped all the
  same, the leg's list of warnings has one for that date.
- **Quiet nights change nothing else.** Typing them changes no other entry, and other cells, moving
  times, pinning, and adding or deleting a port leave them alone. Two voyages that differ only in
  them have the same speeds and fuel figures, and one has a problem only if the other does.
  Economizing picks the same times for both. So does a fit, which succeeds for both or neither,
  unless a time that it picks is off the calendar.
- **The two schedules** of a voyage are written from the same departures, arrivals and clock changes.
  Both have a line for each, which begins with the same date and time. Departures and arrivals are at
  the sheet's times. On a possible leg, the bridge has a line for each slow stretch, at the minute
  that's nearest to when the ship gets there if it sails them in the order they were entered. Any
  other leg is given no speeds or limits.
- **Your work.** Every edit can be undone. Whenever a save fails, a rescue file is tried. When the
  sheet closes with an edited voyage, it tries to save it, unless voyage.json is read and already has
  it. If that save fails, a rescue file is tried and then the voyage is printed. Nothing is saved
  over a voyage that couldn't be opened, and none of your files is ever removed or moved.
- **An export** writes no schedule until it has locked the folder, and then found that voyage.json
  has the very voyage that's being exported. If the file is missing, that has to be the voyage that
  the sheet remembers as saved. The folder's links have to pass a check too.

## What's only tested
`stet test --scripts` tries these on chosen and random cases. None of them is proved.

- **The screen and the keys.** Tests show that the program doesn't crash, that the screen shows the
  figures and warnings above, and that each key does its job on the cell under the cursor. They show
  that dates, and all else that's typed, are read and written correctly.
- **Figures and messages.** Tests cover the cost of an extra hour, and the wording of problems and
  warnings. They cover which pin or leg a failed fit blames, what `e` says that it moved and saved,
  and how long `e` takes.
- **The choice of nights.** Tests cover which nights a leg usually takes, how the hours are shared
  among them, and which has the date line. They show that a leg which leaves its usual nights takes
  as many others as it can, and that one which has to use a quiet night warns of it.
- **The rest of the schedules.** Tests cover the order of the lines, what other lines there are, and
  the DRAFT heading. They cover the words after a line's time too, including a stretch's limit and
  speed, how far the clocks go, and the time after the date line.
- **Saving and rescuing** are tested with crashes, failing disks and two planners at once. Only those
  tests show what a save or a rescue writes, which rescue file it picks, and that the sheet remembers
  what it saved. They show that a file which something else has changed isn't overwritten, and that
  the sheet then says NOT SAVED or that the file has changed.
- **Exporting** is tested in the same ways. The tests show that the two files never disagree, that
  the check on links finds just the harmful ones, and that the sheet says when the schedules are out
  of date.

## What's checked as it runs
Numbers are checked against their ranges when they're typed or loaded. So is that the ship's table
and the quiet nights are in order, and that there's one leg between each two ports.
