# A Gap in the Clouds

This command plans an aurora tour's evening for its guide. The cloud that hides the aurora may be many
miles from the viewpoint, so it checks the forecast along the direction that you'll look in from each of your
stops. It then prints the route with the most clear, dark sky to photograph, and a fallback in case the main
stop is clouded over. Both keep off closed roads, leave time to set up and pack, and are back when you promised.

## Planning an evening

You give it a [tour file](#the-tour-file) that lists your stops, the earliest time that you can leave, and the
time that you've promised to be back. The environment variables `FORECAST_URL` and `ROADS_URL` say where the
[forecast server and the road server](#the-servers) are.

    gap-in-the-clouds TOUR --leave HH:MM --back-by HH:MM [--date YYYY-MM-DD]
      [--from PLACE [--cameras-out]] [--skip PLACE]...

`--date` is the day of leaving. Without it, the plan is for what's left of the evening that's under way, even
after midnight, or else for today's. A `--back-by` that the clocks skip in spring means the moment when they
skip it.

To try it, run `stet build`, which builds the program as tmp/main. The script in these examples runs it against
made-up servers. Their date is far ahead, so that you get the same pages whenever you try them.

```
$ python3 demo/servers.py tmp/main demo/tour.json \
    --date 2099-01-09 --leave 19:00 --back-by 01:30
From Ivalo, Fri 9 Jan 2099 19:00 EET, back by Sat 01:30 EET

Chance of a clear sight line (L, M, H: the thickest layer; ?: cells missing)
                            19:00      20:00      21:00      22:00      23:00      00:00      01:00
  Inari (N, 15° up)         95% L      95% L      95% L      57% H      4% H       4% H       4% H
  Nellim (N 340°, 15° up)   55% L      55% L      55% L      55% L      55% L      24% H      2% H
  Kaunispää (N, 10° up)     71% M      71% M      71% M      71% M      71% M      28% H      3% H
  Kaamanen (N 20°, 20° up)  95% L      95% L      95% L      95% L      6% H       4% H       4% H
  Forecast run              Fri 14:00  Fri 14:00  Fri 14:00  Fri 14:00  Fri 14:00  Fri 08:00  Fri 08:00

Closed roads
  19:00-22:30  the fell road, Saariselkä to Kaunispää  drifting snow

Route: 190 min of photography, about 157 of them clear
  19:00-19:35  Drive to Inari by E75
  19:35-19:50  Set up at Inari
  19:50-23:00  Photograph (N, 15° up) for 190 min, 83% clear
  23:00-23:10  Pack
  23:10-23:45  Drive to Ivalo by E75
  23:45        Back at Ivalo

Fallback if Inari is clouded over at 19:35: 165 min of photography, about 156 of them clear
  19:35-20:00  Drive to Kaamanen by E75
  20:00-20:15  Set up at Kaamanen
  20:15-23:00  Photograph (N 20°, 20° up) for 165 min, 95% clear
  23:00-23:10  Pack
  23:10-23:35  Drive to Inari by E75
  23:35-00:10  Drive to Ivalo by E75
  00:10        Back at Ivalo
```

The table gives your chance of a clear view from each stop in each dark hour, and says whether the low, middle
or high cloud is thickest. Its last row says when the forecast for that hour was issued. Follow the route, and
if Inari is clouded over when you get there at 19:35, follow the fallback from then on.

## Planning again from the roadside

When the evening doesn't go as planned, run the command again, and say how things stand. On a real evening,
leave out `--date`, and keep your first `--leave`, since a plan never starts in the past.

| Option | Meaning |
|-|-|
| `--from PLACE` | The van is at this place, which may be any on the road server's roads. |
| `--cameras-out` | The cameras are already set up at the `--from` place. |
| `--skip PLACE` | No photography is planned there, as when you see cloud that wasn't forecast. It may be repeated. |

With `--from`, an evening that's still to come needs a `--date`, and `--back-by` may be at most 20 hours after
`--leave`. If the promised time has already passed, give a new one.

Here it's 20:30, the cameras are out at Inari, and cloud has come in.

```
$ python3 demo/servers.py tmp/main demo/tour.json \
    --date 2099-01-09 --leave 20:30 --back-by 01:30 --from Inari --cameras-out --skip Inari
From Inari, Fri 9 Jan 2099 20:30 EET, back at Ivalo by Sat 01:30 EET
Skipping Inari

Chance of a clear sight line (L, M, H: the thickest layer; ?: cells missing)
                            20:00      21:00      22:00      23:00      00:00      01:00
  Inari (N, 15° up)         95% L      95% L      57% H      4% H       4% H       4% H
  Nellim (N 340°, 15° up)   55% L      55% L      55% L      55% L      24% H      2% H
  Kaunispää (N, 10° up)     71% M      71% M      71% M      71% M      28% H      3% H
  Kaamanen (N 20°, 20° up)  95% L      95% L      95% L      6% H       4% H       4% H
  Forecast run              Fri 14:00  Fri 14:00  Fri 14:00  Fri 14:00  Fri 08:00  Fri 08:00

Closed roads
  20:30-22:30  the fell road, Saariselkä to Kaunispää  drifting snow

Route: 100 min of photography, about 95 of them clear
  20:30-20:40  Pack
  20:40-21:05  Drive to Kaamanen by E75
  21:05-21:20  Set up at Kaamanen
  21:20-23:00  Photograph (N 20°, 20° up) for 100 min, 95% clear
  23:00-23:10  Pack
  23:10-23:35  Drive to Inari by E75
  23:35-00:10  Drive to Ivalo by E75
  00:10        Back at Ivalo

Fallback if Kaamanen is clouded over at 21:05: 70 min of photography, about 49 of them clear
  21:05-21:30  Drive to Inari by E75
  21:30-22:05  Drive to Ivalo by E75
  22:05-22:30  Drive to Saariselkä by E75
  22:30-22:35  Drive to Kaunispää by the fell road
  22:35-22:50  Set up at Kaunispää
  22:50-00:00  Photograph (N, 10° up) for 70 min, 71% clear
  00:00-00:10  Pack
  00:10-00:15  Drive to Saariselkä by the fell road
  00:15-00:40  Drive to Ivalo by E75
  00:40        Back at Ivalo
```

If no more photography fits, the page ends with "Way home". If you can't be back in time, it ends with the way
that gets you back soonest, as long as that's at most 12 hours late.

```
$ python3 demo/servers.py tmp/main demo/tour.json \
    --date 2099-01-10 --leave 00:46 --back-by 01:30 --from Inari --cameras-out
From Inari, Sat 10 Jan 2099 00:46 EET, back at Ivalo by Sat 01:30 EET

Chance of a clear sight line (L, M, H: the thickest layer; ?: cells missing)
                            00:00      01:00
  Inari (N, 15° up)         4% H       4% H
  Nellim (N 340°, 15° up)   24% H      2% H
  Kaunispää (N, 10° up)     28% H      3% H
  Kaamanen (N 20°, 20° up)  4% H       4% H
  Forecast run              Fri 08:00  Fri 08:00

No roads are closed.

Late way home: 1 min late
  00:46-00:56  Pack
  00:56-01:31  Drive to Ivalo by E75
  01:31        Back at Ivalo
gap-in-the-clouds: no way back to Ivalo by 01:30: the earliest is 01:31
```

If the forecast server fails while you're away from the base, you still get the way home. The page has "No
forecast." in place of the table, and the failure is reported after it, before any "no way back". From the base,
or without the road server, there's no page.

The command exits with 0 if it found a route, 1 if there's none, 2 for a mistake in the command line, the
settings or the tour, and 3 if a server failed. It exits with 4 if there's no way back in time, even if the
forecast failed too.

## The tour file

The tour file has what stays the same from one evening to the next. It's JSON, like
[demo/tour.json](demo/tour.json).

| Field | Meaning |
|-|-|
| `base` | Where the tour starts and ends, by the road server's name for it |
| `set_up_minutes`, `pack_minutes` | The time needed before and after photography, at every visit |
| `min_photo_minutes` | The least photography that's worth a visit. The default is 30 |
| `min_clear_percent` | The least chance of a clear view that's worth photographing. The default is 30 |
| `time_zone` | The zone of the times that you give and read. The default is Europe/Helsinki |
| `stops` | Each has a `place`, by the road server's name, a `latitude` and `longitude`, and the direction to look in: a `bearing` clockwise from true north and an `elevation` above the horizon. All are in degrees |

## The servers

Times are in RFC 3339, and replies are JSON of up to 16 MB.

| Call | Reply |
|-|-|
| Forecast: `GET /runs` | `{"runs": [{"issued", "last_hour"}]}`, including runs that are still being published |
| Forecast: `GET /clouds?run=&hour=&layer=&south=&north=&west=&east=` | `{"run", "hour", "layer", "south", "west", "latitude_step", "longitude_step", "cover"}`, or 404 if it isn't published yet |
| Roads: `GET /roads?from=&until=` | `{"roads": [{"name", "from", "to", "minutes", "closures": [{"from", "until", "reason"}]}]}` |

`run` is the time that a run was issued, `hour` is the start of an hour in UTC, and `layer` is `low`,
`middle` or `high`. `cover` has rows from the grid's `south` edge, each with cells from its `west`
edge. The steps are at least 0.0001 degrees. A cell is a whole percentage, or null if it's missing.

A road takes a whole number of minutes, at least 1, and the same each way. A closure's `reason` is
optional, and with no `until` it lasts until further notice. The roads are asked about the evening,
and from anywhere but the base, about the 12 hours after it too.

Entries with the same name and the same two ends, in either order, are one road, which is closed if any
of them is. Case, the encoding of accents, and every space and invisible mark are overlooked for that.
Different letters that look alike, such as a Latin and a Cyrillic "o", stay different. For all else, a
place's name has to match exactly.

## What's proved, and what isn't

**Proved, of the clouds**
- In any one hour, every stop is scored from the same three grids, just as the server sent them, all
  labeled with that hour and with one run.
- An hour is never taken from a run more than 12 hours older than its *leading run*, and nothing older
  is fetched. The leading run is the newest one that has all three layers and gives some stop a score.
- Within that limit, runs are tried from the newest until one has no cell missing on any sight line. If
  none is whole, the one with the fewest such lines is used. Counting those lines is only tested.
- A run that can't be fetched is passed over once the hour has its leading run. Before that, fetching the
  forecast fails.
- A sight line is followed as a row of points. It has no score if the cell under any point is missing,
  and is never scored clearer than any of those cells.
- If none of the cells found on a line is missing, it has a score: the clear shares of each layer's
  cloudiest cell, multiplied together and rounded down.

**Proved, of the plan**
- The plan is made from your tour, its time zone and the two servers' answers, or just the road
  server's if you're away and the forecast failed. It starts at the `--from` place or else the base, has
  the cameras out just if you said so, and skips just the places that you gave.
- It starts no earlier than the evening that was worked out from the command line, and has that evening's
  promised time.
- With `--from`, you get no plan if `--leave` is under four hours past `--back-by`, which would make it
  an evening of over 20 hours. That a shorter one is allowed is only tested.
- The planner gets every closure in the road server's reply. A road that's listed twice keeps all of its
  closures and its longest time, even if the entries differ in direction. Which spellings count as the
  same name is only tested, with every space and invisible mark.
- The page has the route and then its fallback. With no route, away from the base, it has the way home,
  if the planner found one.
- Away from the base, a failing server only costs you the page if the call to the road server failed. With
  no forecast, no plan with photography passes the check below.
- You're given the late way home only if the planner found no route and no way home in time. The page
  and the message are made from the same one. Its minutes late are worked out exactly, from the promised
  time to its return.
- The fallback starts when the route's first visit to the place that it replaces would begin. If you've
  followed the route until then, you're at that place, with the cameras as the fallback expects. It
  skips that place, and all that the route skips.

**Checked on every call.** Every route, fallback and way home is checked before it's printed, and the
program panics sooner than print one that fails. It's proved that a plan which passes:
- goes from where the van is to the base, with no gap or overlap;
- is back by the promised time. The late way home alone is back after it, by 12 hours at most, and it has
  no photography;
- accounts for every minute from its start, except for a first wait at the base with the cameras packed;
- has the full time for each drive, and is never on a road during a closure that the server reported;
- has the full time to set up before each spell of photography, and to pack after it. If the cameras are
  already out, it begins instead by photographing, or with the full time to pack;
- only photographs in minutes that were found to be dark, with a score of at least your minimum, and
  never at a skipped place.

The late way home is checked against a copy of the roads and the tour. That the copy is faithful, with
every closure, is only tested.

**Only tested**
- All of the page's words, numbers and local times, the messages and the exit codes. On made-up nights,
  the page is read back, and has to give exactly the checked plan, each stop's direction, the scores and
  the evening's closures. A late way home's title and message have to agree with its "Back at" line.
- That every closure that could have delayed the late way home is listed. Planning again with just the
  closures on the page has to give the same return.
- That a route or a way home is found if there is one, so that you aren't called late when you could be
  in time, and that it's the best. The test is a model that tries every route in small worlds, from any
  start. Which place the fallback replaces is only tested too.
- Where a sight line's points are, against a model in three dimensions, and when it's dark. So is that a
  stop is scored in the direction that's printed, and that the grids asked for cover its line.
- That no run in the server's list is overlooked, that only a 404 counts as unpublished, that the newest
  run wins a tie, and that a score is used for the right hour and stop.
- Working out the start and the promised time from the command line and the clock, in several time zones,
  after midnight and on the nights when the clocks change. So is which command lines are refused.
- What's asked of the servers, including that the roads are asked about all of the time that a plan may
  take. So is reading their replies, against fake servers that fail in many ways, when a call is tried
  again or given up, and that a rate limit doesn't change the page.

A script runs the built program on 9,660 roads, 100 stops and 24 hours, or 20 with `--from`. That takes
about a second and 80 MB, or 100 MB for a late way home.
