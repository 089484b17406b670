# Cruise itinerary worksheet
A table of port calls on the terminal. It turns local arrival and departure times into the speed and
fuel that each leg needs and the nights when the ship's clocks change, and exports matching bridge
and passenger schedules.

    stet build
    cp -r example /tmp/pacific
    tmp/main /tmp/pacific

The argument is a folder. The voyage is saved there in voyage.json as you work, and `x` writes
bridge.txt and passenger.txt beside it. Name a new folder to start from nothing: add ports with `n`,
and fill in the ship's table on the Ship page. The terminal should be at least 80 columns wide.

    Port            UTC    Arrive            Depart            Windows       Stay
       Miles   Slow out  Slow in     Sailing  Knots     Fuel t  Clocks
    Honolulu        -10:00                   Mon 01 Mar 17:00*
     │ 2276    2@6       3@6         136h      16.9      585.9  -1h
    Pago Pago       -11:00 Sun 07 Mar 08:00  Sun 07 Mar 22:00  06:00-10:00   14h
     │ 82      3@6       ·           9h         9.3       16.3  skip a day
    Apia            +13:00 Tue 09 Mar 07:00  Tue 09 Mar 18:00  07:00-09:00   11h

Between each two ports is their leg, whose Knots are the speed needed on the open sea. The lines
below the sheet say what an extra hour in the selected port would cost on each side.

| Key | What it does |
|-|-|
| arrows, `h` `j` `k` `l` | Move, as do Home, End, Page Up and Page Down |
| Enter, or a digit | Edit the cell, or type over it. Enter accepts, Esc gives up and Ctrl-U clears |
| `n` `N` `d` | Add a port after or before the cursor, or delete one. On the Ship page, add or delete a speed |
| `+` `-` | Move the selected time by 15 minutes |
| `>` `<` | Move it by 15 minutes, along with the port's other time |
| `]` `[` | Move it by a day, along with the later times as far as the next pin |
| `p` | Pin or unpin it. A pinned time has a `*`, and changes only when you type over it |
| `f` | Fit: move unpinned times until every leg is possible and every arrival is in a window |
| `u` `U` | Undo and redo |
| Tab, Shift-Tab | Turn to the Itinerary, Ship, Bridge or Passengers page |
| `x` `?` `q` | Export, list the keys, and quit |

| Cell | What to type |
|-|-|
| UTC | The port's offset on the day of the call: `-10`, `+5:30` |
| Arrive, Depart | Local time: `17:30`, `1730`, `2027-03-01` or `2027-03-01 17:30` |
| Windows | When the port takes arrivals: `06:00-09:00, 22:00-01:00` |
| Miles | Nautical miles from berth to berth, including the slow stretches: `735.5` |
| Slow out, Slow in | Miles at a speed limit, in the order they're sailed: `38@12, 2@6` |
| A row of the ship's table | Knots and tonnes a day: `18 119.5`. The fastest row is the top speed |

## What's proved
- Sailing time is the difference between the two local times, less what the clocks gain, to the
  minute and for any two offsets. Reading and writing the dates is only tested.
- Given a leg's open miles and its time in slow water, it's marked impossible exactly when the open
  sea needs more than the top speed. A leg that's too long even at top speed from berth to berth is
  never called possible. There's a fuel total exactly when every leg is possible. Adding up the time
  in slow water is only tested.
- Moving times and fitting them leave every pinned time as it was, and change nothing but times.
- When a fit succeeds, every leg is possible, no arrival is flagged as outside its windows, and the
  ship leaves no port before it arrives. What counts as inside a window is only tested, and so is
  that a fit succeeds whenever it could.
- A leg's clock changes lead from one port's offset to the next's. Each is made at sea at 02:00,
  unless the leg has no 02:00, and then there's one change on arrival. How the hours are shared among
  the nights is only tested.

## What's only tested
The fuel figures, the speeds that are shown, the screen and its keys, and that both schedules give
the sheet's times. So are saving and exporting, which are tried with crashes, failing disks and two
planners at once. Numbers are checked against their ranges when they're typed or loaded.
