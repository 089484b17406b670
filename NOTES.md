# Notes

## Rules that must always hold
1. Sailing time is the exact number of minutes that pass between leaving one port and reaching the next, whatever their clocks say, and across the date line too.
2. A leg that needs more than the ship's top speed is marked impossible, and has no fuel figure. No total hides it.
3. An automatic adjustment never moves a pinned port time.
4. The ship's clocks agree with the port's when it arrives. They change at night and at sea, if the leg has such a night.
5. The bridge and the passengers are never given different times.
6. The planner's work is never lost without a word, and a file that can't be read is never overwritten.
7. A sheet never exports once another voyage has replaced its own in voyage.json.
8. While the folder can be written to, edits that can't go in voyage.json are kept in a file.
9. The ship never breaks a limit, and never sails a limited stretch faster than the open sea.
10. Economizing never raises the total, leaves a problem or moves a pin.
11. No times that economizing's rules allow have a lower total than those that it picks.
12. A fit that succeeds meets every port's terms.
13. Quiet nights change no port time, speed or fuel figure, and none of the times that a fit or economizing picks.
14. An export never harms the voyage or a rescue file.
15. A sheet never exports edits that haven't been saved in voyage.json.
16. No change at sea skips a quiet date without a warning.

## Other rules
- On a possible leg, the stretches are taken from the lowest limit up. If the miles that aren't yet held, over the time that's left for them, need more than a stretch's limit, it's held to that limit and its time is rounded up to a whole minute. The other stretches are sailed with the open sea at one speed, which Knots shows, even if the leg has no open sea.
- Whether a leg is possible, the figures for one that isn't, and the times that a fit picks all go by each stretch at its limit, or at the top speed if that's lower, with its time rounded up.
- The bridge has a line for every stretch, with its limit, and with the speed to make if it isn't held. Each line is timed when the ship gets there, to the nearest minute or the later of two, so it's the speed that has to be kept to, and not the gap between two lines. An open sea of 0 miles has no line, unless the whole leg is 0 miles and takes some time.
- Speeds are shown rounded up to a tenth of a knot. Fuel is worked out from the exact speed, and rounded to a tenth of a tonne for each leg.
- Consumption follows a straight line between two rows of the table. Below the slowest row it stays at that row's, so add a row for 0 knots if the ship ever idles.
- With a rate in port, each stay burns it for its length, to the nearest tenth of a tonne, with halves going up. A stay that ends before it begins burns none, and the first and last ports have no stay. The total and the cost of an extra hour include the stays. With no rate, time in port is free, so on a slow leg an extra hour there can show as a saving.
- With a rate in port, even of 0, the bridge schedule heads with fuel at sea, alongside and in all. While a leg has no figure, only the fuel alongside is given.
- On a leg with no sea night, clocks change on arrival, and the sheet says "In port". That isn't counted as a problem.
- Clocks move an hour a night, with an odd part of an hour last. With too few nights each takes more, and on a long leg they're spaced out.
- Offsets more than 12 hours apart mean that the leg crosses the date line. The day is skipped or repeated on the night that takes the clocks past 12 hours from UTC, or else with the leg's last change.
- The voyage has one list of quiet nights, kept in order with no date twice. A night goes by the date of its evening on the ship's calendar, even if the ship sails after midnight. The dates stay put when times move or ports come and go, and one that's in port or outside the voyage does nothing.
- A leg that would change its clocks or its date on a quiet night uses its earliest nights that aren't quiet instead, with no spacing out. The hours are shared among them, and the date line placed, as on any other leg with that many nights.
- A change at sea that skips a day skips the date on which it's made, the day after its night's evening. If the nights above would skip a quiet date, the leg uses its earliest nights that aren't quiet, and the change that skips the day also passes over any night that would skip a quiet date. With too few nights each takes more. If that can't be done even with one change, the leg keeps the nights above, and the sheet names the date.
- A leg whose clocks can't keep off the quiet nights keeps its usual nights, and the sheet says so. Neither that nor a skipped quiet date is counted as a problem, so they don't make a draft or stop economizing. A change on arrival is on no night, so quiet nights don't touch it, and it brings no warning even if it skips a quiet date.
- Windows are times of day that hold on every date. Arrival windows limit only the arrival, and departure windows only the departure.
- A least stay runs from 0m to 999h. Minutes after an `h` take two digits, and minutes alone may pass an hour, as in `90m`. A bare number is refused.
- A least stay does nothing at the first or last port, nor do departure windows at the last. They can still be entered there, and apply if the port stops being an end.
- Changing a port's offset keeps its local times, pinned or not.
- A typed time moves no other. A missed window, a stay that's shorter than the port's least, or a departure before its arrival, is accepted and flagged. The last of those isn't flagged as a short stay too. With no least stay, a stay of no minutes is allowed.
- A fit goes from the first time to the last, and moves each to the nearest minute that works, or the earlier of two, which may leave a leg at top speed. A delayed call aims to keep the length of its stay, which is cut only if a pin needs that or the nearest minute in a departure window is earlier.
- A departure window may cut a stay even when no pin needs it, so a fit takes a 17:00 departure with windows that close at 16:30 to 16:30, and not to the next day. A least stay is how the planner prevents that.
- At a port with no least stay, a fit cuts a stay to no less than an hour, doesn't cut a shorter one, and aims a departure that's before its arrival an hour after it. A least stay replaces that hour, even if it's less, and a shorter stay is lengthened to at least that.
- A fit that can't mend everything moves nothing, and says what's in the way.
- Economizing keeps the first departure, the last arrival and the pins. Each other time stays put or goes to a quarter hour of the same local date, the voyage has no problems, and a port with no least stay keeps a stay at least as long as it has. Of those times it takes the lowest total as the sheet shows it, then the fewest minutes moved, then the earlier at the first time that differs.
- Economizing is one edit, and says how many times moved and what that saved. With no rate in port, if the stays are longer in all, it calls the saving one of fuel at sea, gives the time added in port, and says that this was counted as free. If nothing saves fuel, or the voyage has a problem or no leg, it says so and leaves nothing to undo.
- Adding or deleting a port clears the distance of each leg whose ends changed. Deleting an end port takes its leg with it, including the neighbor's time on that leg.
- Alt and a letter is never a command. A key that comes within 50 ms of Esc counts as having Alt, since a terminal sends them alike.
- If something else changes voyage.json while it's open, it isn't overwritten, and any edits made on the sheet count as not saved, even those that were saved before. If the file is removed, an edited voyage is saved again. Whenever a save fails, the sheet says "NOT SAVED" and keeps trying, and if it still fails at the end, the voyage is printed and the exit code is 1.
- Whenever a save fails, the whole voyage goes in the sheet's rescue file, as promptly and in the same form. That's the first of unsaved-1.json, unsaved-2.json and so on that doesn't exist. The NOT SAVED line and the message at the end name it, or say that it can't be written either.
- A sheet keeps to its own rescue file, and writes it again if it's removed. If something else changes that file or makes it unwritable, the sheet leaves it and takes the next free name. No rescue file is ever removed, and one stays as it was last written once a save succeeds or the edits are undone.
- An export is refused, and touches neither schedule, if voyage.json at that moment can't be read or holds a voyage other than the one that the sheet last read or saved. A file that's missing, that's been put back, or that has the same voyage laid out differently doesn't stop it.
- `x` saves any edits first. If they aren't then in voyage.json, it's refused, gives the reason that the save failed, and touches neither schedule. With no edits, it doesn't write voyage.json, even if that's missing. Edits that were undone before they could be saved don't stop it.
- An export is also refused, and touches neither schedule, if symbolic links would put a schedule in the same file as voyage.json, a rescue file or the other schedule, whichever way they point. That goes for a file that doesn't exist yet, and for any rescue file's name. A hard link doesn't stop it, since a schedule replaces its file and isn't written into it.
- While voyage.json can't be read or holds another voyage, a sheet with no edits says that voyage.json has changed and should be reopened, within two seconds. It still quits with code 0. So does one whose edits were all undone before any was saved.
- A voyage with problems is exported as a draft, even over a pair that was fit for issue. Both schedules are headed "DRAFT, NOT FOR ISSUE" and list the problems.
- Once either schedule's file exists, the schedules are out of date unless each has a line with the edition code that an export would give now. A file that can't be read has none, and a link to nothing counts as missing. Every page says so within two seconds, whoever changed the files, unless the sheet says NOT SAVED or that voyage.json has changed.
- Quitting with the schedules out of date, even by Ctrl-C or a signal, says so in a line on standard error, and doesn't change the exit code. If the voyage can't be saved or voyage.json has changed, the line says that instead.
- Schedules change only when they're exported. Both carry the same edition code, and an export that fails may leave the bridge's with just a note in passenger.txt that there's no schedule.
