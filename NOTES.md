# Notes

## Open questions about the spec
None.

## Rules that must always hold
1. Sailing time is the exact number of minutes that pass between leaving one port and reaching the next, whatever their clocks say, and across the date line too.
2. A leg that needs more than the ship's top speed is marked impossible, and has no fuel figure. No total hides it.
3. An automatic adjustment never moves a pinned port time.
4. The ship's clocks agree with the port's when it arrives. They change at night and at sea, if the leg has such a night.
5. The bridge and the passengers are never given different times.
6. The planner's work is never lost without a word, and a file that can't be read is never overwritten.
7. A sheet never exports once another voyage has replaced its own in voyage.json.
8. While the folder can be written to, edits that can't go in voyage.json are kept in a file.
9. The ship never breaks a limit, and never sails a limited stretch faster than the open sea.

## Other rules
- On a possible leg, the stretches are taken from the lowest limit up. If the miles that aren't yet held, over the time that's left for them, need more than a stretch's limit, it's held to that limit and its time is rounded up to a whole minute. The other stretches are sailed with the open sea at one speed, which Knots shows, even if the leg has no open sea.
- Whether a leg is possible, the figures for one that isn't, and the times that a fit picks all go by each stretch at its limit, or at the top speed if that's lower, with its time rounded up.
- The bridge has a line for every stretch, with its limit, and with the speed to make if it isn't held. Each line is timed when the ship gets there, to the nearest minute or the later of two, so it's the speed that has to be kept to, and not the gap between two lines. An open sea of 0 miles has no line, unless the whole leg is 0 miles and takes some time.
- Speeds are shown rounded up to a tenth of a knot. Fuel is worked out from the exact speed, and rounded to a tenth of a tonne for each leg.
- Consumption follows a straight line between two rows of the table. Below the slowest row it stays at that row's, so add a row for 0 knots if the ship ever idles.
- Fuel is counted from berth to berth, with none for time alongside. So on a slow leg, an extra hour in port can show as a saving.
- On a leg with no sea night, clocks change on arrival, and the sheet says "In port". That isn't counted as a problem.
- Clocks move an hour a night, with an odd part of an hour last. With too few nights each takes more, and on a long leg they're spaced out.
- Offsets more than 12 hours apart mean that the leg crosses the date line. The day is skipped or repeated on the night that takes the clocks past 12 hours from UTC, or else with the leg's last change.
- A call has one offset, even if summer time starts or ends during the stay.
- Arrival windows are times of day that hold on every date, and they limit only the arrival.
- Changing a port's offset keeps its local times, pinned or not.
- A typed time moves no other. A missed window, or a departure before its arrival, is accepted and flagged. A stay of no minutes is allowed.
- A fit goes from the first time to the last, and moves each to the nearest minute that works, or the earlier of two, which may leave a leg at top speed. A delayed call keeps the length of its stay, unless a pin needs it cut, and then to no less than an hour. A shorter stay isn't cut. A departure that's before its arrival goes an hour after it.
- A fit that can't mend everything moves nothing, and says what's in the way.
- Adding or deleting a port clears the distance of each leg whose ends changed. Deleting an end port takes its leg with it, including the neighbor's time on that leg.
- Alt and a letter is never a command. A key that comes within 50 ms of Esc counts as having Alt, since a terminal sends them alike.
- Years run from 0001 to 9998, distances to 99,999.9 miles, speeds to 99.9 knots and consumption to 9,999.9 tonnes a day.
- If something else changes voyage.json while it's open, it isn't overwritten, and any edits made on the sheet count as not saved, even those that were saved before. If the file is removed, an edited voyage is saved again. Whenever a save fails, the sheet says "NOT SAVED" and keeps trying, and if it still fails at the end, the voyage is printed and the exit code is 1.
- Whenever a save fails, the whole voyage goes in the sheet's rescue file, as promptly and in the same form. That's the first of unsaved-1.json, unsaved-2.json and so on that doesn't exist. The NOT SAVED line and the message at the end name it, or say that it can't be written either.
- A sheet keeps to its own rescue file, and writes it again if it's removed. If something else changes that file or makes it unwritable, the sheet leaves it and takes the next free name. No rescue file is ever removed, and one stays as it was last written once a save succeeds or the edits are undone.
- An export is refused, and touches neither schedule, if voyage.json at that moment can't be read or holds a voyage other than the one that the sheet last read or saved. A file that's missing, that's been put back, or that has the same voyage laid out differently doesn't stop it.
- While an export would be refused, a sheet with no edits says that voyage.json has changed and should be reopened, within two seconds. It still quits with code 0. So does one whose edits were all undone before any was saved.
- A voyage with problems is exported as a draft, even over a pair that was fit for issue. Both schedules are headed "DRAFT, NOT FOR ISSUE" and list the problems.
- Schedules change only when they're exported. Both carry the same edition code, and an export that fails may leave the bridge's with just a note in passenger.txt that there's no schedule. The folder's files may be links, but only to places inside it.
