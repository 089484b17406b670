# Notes

## Rules that must always hold
1. Sailing time is the exact number of minutes that pass between leaving one port and reaching the next, whatever their clocks say, and across the date line too.
2. A leg that needs more than the ship's top speed is marked impossible, and has no fuel figure. No total hides it.
3. The ship never breaks a limit, and never sails a limited stretch faster than the open sea.
4. An automatic adjustment, including a fit and economizing, never moves a pinned port time.
5. A fit that succeeds meets every port's terms.
6. Economizing never raises the total or leaves a problem, and no times that its rules allow have a lower total than those that it picks.
7. The ship's clocks agree with the port's when it arrives. They change at night and at sea, if the leg has such a night.
8. Quiet nights change no port time, speed or fuel figure, and none of the times that a fit or economizing picks.
9. No change at sea skips a quiet date without a warning.
10. The bridge and the passengers are never given different times.
11. The planner's work is never lost without a word. While the folder can be written to, edits that can't go in voyage.json are kept in a file. A file that can't be read is never overwritten.
12. A sheet never exports edits that haven't been saved in voyage.json, or once another voyage has replaced its own there. An export never harms the voyage or a rescue file.

## Other rules
These are the ones that neither SPEC.md nor README.md gives.

### Entering a voyage
- A typed time moves no other, and changing a port's offset keeps its local times, pinned or not.
- A departure before its arrival is accepted and flagged, but not as a short stay too. With no least stay, a stay of no minutes is allowed.
- In a least stay, minutes after an `h` take two digits, and minutes alone may pass an hour, as in `90m`. A bare number is refused.
- A term that does nothing at an end port can still be entered there, and applies if the port stops being an end.
- Adding or deleting a port clears the distance of each leg whose ends changed.
- Alt and a letter is never a command. A key that comes within 50 ms of Esc counts as having Alt, since a terminal sends them alike.

### Speed and fuel
- On a possible leg, the stretches are taken from the lowest limit up. If the miles that aren't yet held, over the time that's left for them, need more than a stretch's limit, it's held to that limit and its time is rounded up to a whole minute. Knots shows the speed of the rest, even if the leg has no open sea.
- The figures for an impossible leg, and the times that a fit picks, go by each stretch at its limit, or at the top speed if that's lower, with its time rounded up.
- Speeds are shown rounded up to a tenth of a knot, but fuel is worked out from the exact speed.
- Consumption follows a straight line between two rows of the table. Below the slowest row it stays at that row's, so add a row for 0 knots if the ship ever idles.

### Fitting and economizing
- A fit cuts a delayed call's stay only if a pin needs that, or if the nearest minute in a departure window is earlier. The window cuts any stay, so a 17:00 departure with windows that close at 16:30 goes to 16:30, and not to the next day. A least stay replaces the usual floor of an hour, even if it's less, and a shorter stay is lengthened to at least that. With no least stay, a departure that's before its arrival aims for an hour after it.
- A fit that can't mend everything moves nothing, and says what's in the way.
- If nothing saves fuel, or the voyage has a problem or no leg, economizing says so and leaves nothing to undo.

### Clock changes
- Clocks move an hour a night, with an odd part of an hour last. With too few nights each takes more, and on a long leg they're spaced out.
- Offsets more than 12 hours apart mean that the leg crosses the date line. The day is skipped or repeated on the night that takes the clocks past 12 hours from UTC, or else with the leg's last change.
- A leg that leaves its usual nights, for a quiet night or a skipped quiet date, isn't spaced out. Its hours are shared, and its date line placed, as on any leg with that many nights. If it can't spare the quiet date even with one change, it keeps the nights that it had. A night goes by its evening even if the ship sails after midnight, and a date that's typed twice is listed once.
- When clocks change on arrival, the sheet says "In port", which isn't counted as a problem. That change is on no night, so quiet nights don't touch it, and it brings no warning even if it skips a quiet date.

### Saving
- If something else changes voyage.json while it's open, any edits made on the sheet count as not saved, even those that were saved before. If the file is removed, an edited voyage is saved again.
- A save that fails is tried again. If it still fails at the end, the exit code is 1.
- A rescue file is written as promptly as a save, and in the same form. The NOT SAVED line and the message at the end name it, or say that it can't be written either. A sheet keeps to its own, and writes it again if it's removed. If something else changes it or makes it unwritable, the sheet leaves it and takes the next free name. It stays as it was last written once a save succeeds or the edits are undone.
- While voyage.json can't be read or holds another voyage, a sheet with no edits says within two seconds that it has changed, and still quits with code 0. So does one whose edits were all undone before any was saved.

### The schedules
- The bridge's line for a stretch gives its limit, and the speed to make if it isn't held. A line that falls halfway between two minutes has the later, and it's the speed that has to be kept to, not the gap between two lines. An open sea of 0 miles has no line, unless the whole leg is 0 miles and takes some time.
- A rate in port of 0 still counts as one in the bridge's heading. While a leg has no figure, that heading gives only the fuel alongside.
- A voyage with problems is exported as a draft, even over a pair that was fit for issue. Both schedules are headed "DRAFT, NOT FOR ISSUE" and list the problems.
- An export is refused, and touches neither schedule, if voyage.json can't be read at that moment. The refusal for symbolic links holds whichever way they point, for a file that doesn't exist yet, and for any rescue file's name. An export isn't stopped by a hard link, by edits that were undone before they could be saved, or by a voyage.json that's missing, that's been put back, or that has the same voyage laid out differently. With no edits, it doesn't write voyage.json, even if that's missing.
- An export that fails partway may leave the bridge's schedule with just a note in passenger.txt that there's none.
- A schedule that can't be read has no edition code, and a link to nothing counts as missing. The sheet says within two seconds that the schedules are out of date, whoever changed the files. It says so on quitting even by Ctrl-C or a signal, with the usual exit code. In both places, if the voyage isn't saved or voyage.json has changed, it says that instead.
