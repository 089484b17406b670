# Notes

## Rules that must always hold
1. Sailing time is the exact number of minutes that pass between leaving one port and reaching the next, whatever their clocks say, and across the date line too.
2. A leg that needs more than the ship's top speed is marked impossible, and has no fuel figure. No total hides it.
3. An automatic adjustment never moves a pinned port time.
4. The ship's clocks agree with the port's when it arrives. They change at night and at sea, if the leg has such a night.
5. The bridge and the passengers are never given different times.
6. The planner's work is never lost without a word, and a file that can't be read is never overwritten.
