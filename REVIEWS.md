# Reviews

## 2027-01-07, after quiet nights (58ace9b)
**No bug found.** Some cases follow the written rules but could hurt a planner, and are listed below.

### What was tried
All of it was on the built program, in a terminal of 80 by 24.

- 5,600 random legs, exported with and without quiet nights, across the date line both ways, with
  half-hour offsets and dates before 1970. Their fuel, and the 2,498 legs that had a change on a quiet
  night, matched a separate model of the rules. The other legs kept their nights, and the two
  schedules always agreed.
- Odd and pasted lists of dates, odd port names, a voyage built from nothing, the years 0001 to 9998
  in one leg, and README.md's recipe for the end of summer time.
- 5,000 random keys and entries. Nothing panicked, each voyage reopened, and undo led back to the
  start. Terminals down to 1 by 1 did no harm.
- A voyage.json that was empty, cut short, doubled, linked, removed or replaced, a folder that was
  moved or replaced while open, two sheets at once, and signals or a closed terminal just after an
  edit.
- 1,000 calls with 1,500 quiet nights. No key took over 0.3 s.

### For the owner to decide
Each was seen, with the example's ship. The likeliest to hurt comes first.

1. **Making a night quiet can take its date out of the voyage, with no warning.** Leave -10:00 on
   2027-12-23 at 17:00, and reach +13:00 on 2027-12-29 at 08:00, after 1,630 miles. The ship has
   24 Dec and skips the 25th. Make `2027-12-24` quiet, and it goes from Fri 24 Dec 02:00 to Sat 25 Dec
   01:00, so there's no Christmas Eve at all. The ticket says that a skipped date does nothing. Should
   the date line avoid skipping a quiet date where a later night is free, or the sheet warn of it?
2. **`e` can put a change back on a quiet night, and its message doesn't say so.** Leave A (+00:00) on
   2027-12-24 at 17:00, call at B (+01:00, 300 miles, no windows) on the 26th from 08:00 to 17:00, and
   reach C (+01:00, 320 miles) on the 27th at 08:00. With `2027-12-24` quiet, clocks change on the
   night of the 25th. `e` moves B's arrival to 00:00, and so the change to the night of the 24th. It
   says only "Moved 2 times and saved 48.1 t of fuel", and `x` says only "Exported". The leg's usual
   warning is the only sign, and neither schedule carries it. Should `e` and `x` mention it?
3. **A leg can use its quiet nights although its last night at sea is free.** Take the ticket's New
   York to Southampton, with 20 to 25 Dec all quiet. Clocks change on five quiet nights, 20 to 24 Dec,
   with the warning, and not on the night of the 26th, which case 4 uses. Still on New York time, the
   ship would reach that 02:00 just as it berths. Arriving at 07:01 instead, all five hours go on the
   26th, with no warning of so large a change. Which is wanted? NOTES.md's open question asks only
   about a leg whose nights are all quiet.
4. **Two sheets that edit and export in the same quarter second can leave the wrong schedules.** On
   the example, A types `2027-03-03` as the quiet nights and presses Enter and `x`. Within 0.2 s, B
   does so with `2027-03-09`. Both say "Exported". voyage.json has A's list, but the schedules are
   B's, with a change on Wed 03 Mar. B says NOT SAVED and is rescued, and A is told nothing. At 0.4 s,
   B's export is refused. Should `x` save first, and export only if that works?
5. **A sheet with no edits says nothing if voyage.json is removed.** It quits with code 0, and what
   may be the last copy goes with it. NOTES.md promises to save only an edited voyage again. Should it
   warn?
