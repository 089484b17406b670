# Reviews
The owner has decided the twelve cases below. Cases 1, 4, 6, 7 and 12 have been fixed, and the rest
stay as built.

## 2027-01-07, after quiet nights (58ace9b)
**No bug found.** Some cases follow the written rules but could hurt a planner, and are listed below.

### What was tried
All of it was on the built program, in a terminal of 80 by 24.

- 5,600 random legs, exported with and without quiet nights, across the date line both ways, with
  half-hour offsets and dates before 1970. Their fuel, and the 2,498 legs that had a change on a quiet
  night, matched a separate model of the rules. The other legs kept their nights, and the two
  schedules always agreed.
- Odd and pasted lists of dates, odd port names, a voyage built from nothing, the years 0001 to 9998
  in one leg, and README.md's recipe for the end of summer time.
- 5,000 random keys and entries. Nothing panicked, each voyage reopened, and undo led back to the
  start. Terminals down to 1 by 1 did no harm.
- A voyage.json that was empty, cut short, doubled, linked, removed or replaced, a folder that was
  moved or replaced while open, two sheets at once, and signals or a closed terminal just after an
  edit.
- 1,000 calls with 1,500 quiet nights. No key took over 0.3 s.

### For the owner to decide
Each was seen, with the example's ship. The likeliest to hurt comes first.

1. **Making a night quiet can take its date out of the voyage, with no warning.** Leave -10:00 on
   2027-12-23 at 17:00, and reach +13:00 on 2027-12-29 at 08:00, after 1,630 miles. The ship has
   24 Dec and skips the 25th. Make `2027-12-24` quiet, and it goes from Fri 24 Dec 02:00 to Sat 25 Dec
   01:00, so there's no Christmas Eve at all. The ticket says that a skipped date does nothing. Should
   the date line avoid skipping a quiet date where a later night is free, or the sheet warn of it?
2. **`e` can put a change back on a quiet night, and its message doesn't say so.** Leave A (+00:00) on
   2027-12-24 at 17:00, call at B (+01:00, 300 miles, no windows) on the 26th from 08:00 to 17:00, and
   reach C (+01:00, 320 miles) on the 27th at 08:00. With `2027-12-24` quiet, clocks change on the
   night of the 25th. `e` moves B's arrival to 00:00, and so the change to the night of the 24th. It
   says only "Moved 2 times and saved 48.1 t of fuel", and `x` says only "Exported". The leg's usual
   warning is the only sign, and neither schedule carries it. Should `e` and `x` mention it?
3. **A leg can use its quiet nights although its last night at sea is free.** Take the ticket's New
   York to Southampton, with 20 to 25 Dec all quiet. Clocks change on five quiet nights, 20 to 24 Dec,
   with the warning, and not on the night of the 26th, which case 4 uses. Still on New York time, the
   ship would reach that 02:00 just as it berths. Arriving at 07:01 instead, all five hours go on the
   26th, with no warning of so large a change. Which is wanted? NOTES.md's open question asks only
   about a leg whose nights are all quiet.
4. **Two sheets that edit and export in the same quarter second can leave the wrong schedules.** On
   the example, A types `2027-03-03` as the quiet nights and presses Enter and `x`. Within 0.2 s, B
   does so with `2027-03-09`. Both say "Exported". voyage.json has A's list, but the schedules are
   B's, with a change on Wed 03 Mar. B says NOT SAVED and is rescued, and A is told nothing. At 0.4 s,
   B's export is refused. Should `x` save first, and export only if that works?
5. **A sheet with no edits says nothing if voyage.json is removed.** It quits with code 0, and what
   may be the last copy goes with it. NOTES.md promises to save only an edited voyage again. Should it
   warn?

## 2027-01-07, a second look, where the first didn't (37f1f95)
**No bug found.** More cases that follow the written rules but could hurt a planner are listed below.

### What was tried
All of it was on the built program.

- 1,500 random voyages of six ports, with pins, windows, least stays, slow stretches and a rate in
  port. All of these matched a separate model: 11,936 costs of an extra hour, the pin and the minutes
  that 507 failed fits blamed, and what `e` said that it moved and saved on the other 993. In their
  exports, the passengers' days at sea and in port agreed with the bridge's lines, which were in
  order and had the right UTC.
- Odd offsets, times, distances, stretches, windows, least stays and rows of the table, the largest
  distance, rates and dates all at once, and the example as it was first committed.
- In tmux: pasting in and outside a cell, keys under the help, scrolling the schedules, wide
  characters, resizing and pipes. An edit just before Ctrl-Z was saved when the job was killed or the
  terminal closed. With the terminal's output stalled, the first edit was saved, but later keys did
  nothing before the program was stopped.
- Odd and linked folder names, a locked folder, a limit on file size, and links or a folder where a
  rescue file would go. A voyage.json with unknown or doubled names was refused and left alone.
- 1,000 calls with 20 stretches a leg and a table of 221 rows. `e` took 0.5 s, and 300 edits and an
  export took 2.8 s, with a peak of 171 MB.

Read-only files weren't tried, since the review ran as root.

### For the owner to decide
Each was seen, with the example's ship. They're numbered on from the last review's, and the likeliest
to hurt comes first.

6. **Nothing says that the exported schedules are out of date.** On the example, press `x`, type
   `1800` over Pago Pago's departure, and quit. The voyage leaves at 18:00, and passenger.txt still
   says 22:00. NOTES.md has schedules change only on export. Should the sheet say when they're behind?
7. **With no rate in port, `e` can report a saving that isn't there.** Leave A on 2027-06-01 at 17:00,
   call at B on the 2nd from 08:00 to 17:00, and reach C on the 3rd at 08:00, all at +00:00 with legs
   of 60 miles. `e` stretches the call to 00:00-23:45, and says that it "saved 16.6 t of fuel". Enter
   the table's 28 t a day at 0 knots as the rate in port, and those times burn 52.3 t, against 51.7 t
   for the old ones. README.md warns of this for the extra hour, but not for `e`. Should `e` say that
   it took time in port to be free?
8. **`f` doesn't say that it cut a stay.** On the example, type `2027-03-03 05:00` over Honolulu's
   departure and press `f`. Nouméa's eight hours by day become 01:25 to 04:42, with both of its legs at
   top speed. It says only "Moved 8 times, starting with the arrival at Pago Pago", and nothing is
   flagged. On a longer voyage that port could be off the screen. Should it name the stays that it cut?
9. **README.md's recipe for summer time tells passengers of a sailing that isn't one.** Enter
   Southampton at +00:00 and again at +01:00, with 0 miles from 2027-03-28 01:00 to 02:00.
   passenger.txt has "01:00  Depart Southampton", "Clocks go forward 1h as we arrive" and
   "02:00  Arrive Southampton", though the ship stays until 17:00. README.md says that they're listed.
   Should a leg of no miles and no time show only its clock change?
10. **Deleting an end port takes its neighbor's pinned time and slow approach, without saying so.** On
    the example, pin Pago Pago's arrival, delete Honolulu, and add Hilo in its place with `N`. The pin
    and the approach of `3@6` are gone, and the message was only "Honolulu deleted: -585.9 t of fuel".
    Undo brings them back, but only until the sheet is closed. Should the message name them?
11. **A Pacific leg whose offsets are exactly 12 hours apart goes the wrong way round.** Leave
    Valparaíso (-03:00) on 2027-02-01 at 17:00, and reach Yokohama (+09:00) on the 25th at 08:00, after
    9,300 miles. Clocks go forward on twelve nights, with no date line, where a westbound ship would
    put them back and skip a day. Sailing time and fuel don't depend on that. NOTES.md needs more than
    12 hours for a crossing. Should the planner be able to say which way a leg goes?
12. **An export follows a link onto the voyage itself.** Make bridge.txt or passenger.txt a symbolic
    link to voyage.json, open the example, and press `x` and `q`. voyage.json now holds a schedule, and
    the exit code is 0. NOTES.md allows links inside the folder, and nobody is likely to make this one.
    Should it be refused all the same?
