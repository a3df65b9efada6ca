# A Gap in the Clouds

This command plans an aurora tour's evening for its guide. The cloud that hides the aurora may be many
miles from the viewpoint, so it checks the forecast along the direction that you'll look in from each of your
stops. It then prints the route with the most clear, dark sky to photograph, and a fallback in case the main
stop is clouded over. Both keep off closed roads, leave time to set up and pack, and are back when you promised.

## Planning an evening

You give it a [tour file](#the-tour-file) that lists your stops, the earliest time that you can leave, and the
time that you've promised to be back. The environment variables `FORECAST_URL` and `ROADS_URL` say where the
[forecast server and the road server](#the-servers) are.

    gap-in-the-clouds TOUR --leave HH:MM --back-by HH:MM [--date YYYY-MM-DD]
      [--from PLACE [--cameras-out]] [--skip PLACE]...

`--date` is the day of leaving. Without it, the plan is for what's left of the evening that's under way, even
after midnight, or else for today's. A `--back-by` that the clocks skip in spring means the moment when they
skip it.

To try it, run `stet build`, which builds the program as tmp/main. The script in these examples runs it against
made-up servers. Their date is far ahead, so that you get the same pages whenever you try them.

```
$ python3 demo/servers.py tmp/main demo/tour.json \
    --date 2099-01-09 --leave 19:00 --back-by 01:30
From Ivalo, Fri 9 Jan 2099 19:00 EET, back by Sat 01:30 EET

Chance of a clear sight line (L, M, H: the thickest layer; ?: cells missing)
                            19:00      20:00      21:00      22:00      23:00      00:00      01:00
  Inari (N, 15° up)         95% L      95% L      95% L      57% H      4% H       4% H       4% H
  Nellim (N 340°, 15° up)   55% L      55% L      55% L      55% L      55% L      24% H      2% H
  Kaunispää (N, 10° up)     71% M      71% M      71% M      71% M      71% M      28% H      3% H
  Kaamanen (N 20°, 20° up)  95% L      95% L      95% L      95% L      6% H       4% H       4% H
  Forecast run              Fri 14:00  Fri 14:00  Fri 14:00  Fri 14:00  Fri 14:00  Fri 08:00  Fri 08:00

Closed roads
  19:00-22:30  the fell road, Saariselkä to Kaunispää  drifting snow

Route: 190 min of photography, about 157 of them clear
  19:00-19:35  Drive to Inari by E75
  19:35-19:50  Set up at Inari
  19:50-23:00  Photograph (N, 15° up) for 190 min, 83% clear
  23:00-23:10  Pack
  23:10-23:45  Drive to Ivalo by E75
  23:45        Back at Ivalo

Fallback if Inari is clouded over at 19:35: 165 min of photography, about 156 of them clear
  19:35-20:00  Drive to Kaamanen by E75
  20:00-20:15  Set up at Kaamanen
  20:15-23:00  Photograph (N 20°, 20° up) for 165 min, 95% clear
  23:00-23:10  Pack
  23:10-23:35  Drive to Inari by E75
  23:35-00:10  Drive to Ivalo by E75
  00:10        Back at Ivalo
```

The table gives your chance of a clear view from each stop in each dark hour, and says whether the low, middle
or high cloud is thickest. Its last row says when the forecast for that hour was issued. Follow the route, and
if Inari is clouded over when you get there at 19:35, follow the fallback from then on.

## Planning again from the roadside

When the evening doesn't go as planned, run the command again, and say how things stand. On a real evening,
leave out `--date`, and keep your first `--leave`, since a plan never starts in the past.

| Option | Meaning |
|-|-|
| `--from PLACE` | The van is at this place, which may be any on the road server's roads. |
| `--cameras-out` | The cameras are already set up at the `--from` place. |
| `--skip PLACE` | No photography is planned there, as when you see cloud that wasn't forecast. It may be repeated. |

With `--from`, an evening that's still to come needs a `--date`, and `--back-by` may be at most 20 hours after
`--leave`. If the promised time has already passed, give a new one.

Here it's 20:30, the cameras are out at Inari, and cloud has come in.

```
$ python3 demo/servers.py tmp/main demo/tour.json \
    --date 2099-01-09 --leave 20:30 --back-by 01:30 --from Inari --cameras-out --skip Inari
From Inari, Fri 9 Jan 2099 20:30 EET, back at Ivalo by Sat 01:30 EET
Skipping Inari

Chance of a clear sight line (L, M, H: the thickest layer; ?: cells missing)
                            20:00      21:00      22:00      23:00      00:00      01:00
  Inari (N, 15° up)         95% L      95% L      57% H      4% H       4% H       4% H
  Nellim (N 340°, 15° up)   55% L      55% L      55% L      55% L      24% H      2% H
  Kaunispää (N, 10° up)     71% M      71% M      71% M      71% M      28% H      3% H
  Kaamanen (N 20°, 20° up)  95% L      95% L      95% L      6% H       4% H       4% H
  Forecast run              Fri 14:00  Fri 14:00  Fri 14:00  Fri 14:00  Fri 08:00  Fri 08:00

Closed roads
  20:30-22:30  the fell road, Saariselkä to Kaunispää  drifting snow

Route: 100 min of photography, about 95 of them clear
  20:30-20:40  Pack
  20:40-21:05  Drive to Kaamanen by E75
  21:05-21:20  Set up at Kaamanen
  21:20-23:00  Photograph (N 20°, 20° up) for 100 min, 95% clear
  23:00-23:10  Pack
  23:10-23:35  Drive to Inari by E75
  23:35-00:10  Drive to Ivalo by E75
  00:10        Back at Ivalo

Fallback if Kaamanen is clouded over at 21:05: 70 min of photography, about 49 of them clear
  21:05-21:30  Drive to Inari by E75
  21:30-22:05  Drive to Ivalo by E75
  22:05-22:30  Drive to Saariselkä by E75
  22:30-22:35  Drive to Kaunispää by the fell road
  22:35-22:50  Set up at Kaunispää
  22:50-00:00  Photograph (N, 10° up) for 70 min, 71% clear
  00:00-00:10  Pack
  00:10-00:15  Drive to Saariselkä by the fell road
  00:15-00:40  Drive to Ivalo by E75
  00:40        Back at Ivalo
```

If no more photography fits, the page ends with "Way home". If you can't be back in time, it ends with the way
that gets you back soonest, as long as that's at most 12 hours late.

```
$ python3 demo/servers.py tmp/main demo/tour.json \
    --date 2099-01-10 --leave 00:46 --back-by 01:30 --from Inari --cameras-out
From Inari, Sat 10 Jan 2099 00:46 EET, back at Ivalo by Sat 01:30 EET

Chance of a clear sight line (L, M, H: the thickest layer; ?: cells missing)
                            00:00      01:00
  Inari (N, 15° up)         4% H       4% H
  Nellim (N 340°, 15° up)   24% H      2% H
  Kaunispää (N, 10° up)     28% H      3% H
  Kaamanen (N 20°, 20° up)  4% H       4% H
  Forecast run              Fri 08:00  Fri 08:00

No roads are closed.

Late way home: 1 min late
  00:46-00:56  Pack
  00:56-01:31  Drive to Ivalo by E75
  01:31        Back at Ivalo
gap-in-the-clouds: no way back to Ivalo by 01:30: the earliest is 01:31
```

If the forecast server fails while you're away from the base, you still get the way home. The page has "No
forecast." in place of the table, and the failure is reported after it, before any "no way back". From the base,
or without the road server, there's no page.

The command exits with 0 if it found a route, 1 if there's none, 2 for a mistake in the command line, the
settings or the tour, and 3 if a server failed. It exits with 4 if there's no way back in time, even if the
forecast failed too.

## The tour file

The tour file has what stays the same from one evening to the next. It's JSON, like
[demo/tour.json](demo/tour.json).

| Field | Meaning |
|-|-|
| `base` | Where the tour starts and ends, by the road server's name for it |
| `set_up_minutes`, `pack_minutes` | The time needed before and after photography, at every visit |
| `min_photo_minutes` | The least photography that's worth a visit. The default is 30 |
| `min_clear_percent` | The least chance of a clear view that's worth photographing. The default is 30 |
| `time_zone` | The zone of the times that you give and read. The default is Europe/Helsinki |
| `stops` | Each has a `place`, by the road server's name, a `latitude` and `longitude`, and the direction to look in: a `bearing` clockwise from true north and an `elevation` above the horizon. All are in degrees |

## Limits

**The sky**
- There's no aurora forecast, so you choose each stop's direction. The moon and town lights are ignored, and
  thin high cloud counts as much as low cloud.
- If no forecast has been published, every score is "?", but the message is the same as for a cloudy night.
- If the newest forecast run has cells missing, even just for a stop that you've skipped, a run up to 12 hours
  older may be used for that hour. The page doesn't say if the newer one showed your stop to be overcast.

**The plan**
- A route has no margin, and may be back at exactly the promised minute.
- Turning to another view from the same place costs a whole new visit, with packing and setting up.
- If the base, the `--from` place or any stop is on none of the server's roads, that counts as a mistake, even
  if you've skipped that stop. There's then no page, and so no way home. A place that the server misspells can
  look cut off.

**The clock**
- Before midnight, a `--leave` just after midnight needs tomorrow's `--date`. Without that, the answer is "no
  time is left".
- An evening that both starts and ends in the hour that the autumn clocks repeat gets the same answer.
- If the evening runs out while a server is slow or failing, the answer is also "no time is left". Give a new
  `--back-by`.

**The servers**
- A server that's slow or briefly away can count as failed. A call times out after 10 seconds, even if it's
  queued behind the command's others, and three quick errors use up its tries in well under a second. A server
  that limits its rate is waited on for at most 30 seconds a call.
- There's no limit on the whole wait for older forecast runs. If their grids hang, the page can take many minutes.
- A reply that has no length and breaks off isn't tried again.
- A forecast run whose time has more than six decimals is asked for with only six, so it may look unpublished.

## What's proved, and what's only tested

A proof covers every possible input, while a test covers the cases that it tries.

**These are proved.**
- In any one hour, every stop is scored from the same three cloud grids of one forecast run. That run is at most
  12 hours older than any other that was fetched for the hour and gave a stop a score.
- A sight line is followed as a row of points. It gets no score if the forecast is missing over any of them,
  and it's never scored clearer than the cloud over any of them.
- The plan is made from your tour and the servers' answers. It starts where you said, with the cameras and the
  skipped places as you said.
- No closure in the road server's reply is lost. A road that's listed twice keeps all of its closures, even if
  the entries differ in direction or in case.
- You can follow the route until the fallback's minute, and then the fallback, with no gap.
- With `--from`, a `--leave` that's under four hours past `--back-by` never gets you a plan for the next night.
- You're given a late way home only if the planner found no way back in time.
- Away from the base, the command only gives up on the servers, with no page, if the road server failed.

**These are checked on every call.** The program stops rather than print a plan that fails its check, and it's
proved that a plan which passes:
- goes from where the van is to the base, and is back by the promised time, or at most 12 hours after it if
  it's the late way home;
- is never on a road during a closure that the server reported, though for the late way home it's only tested
  that the check is given every closure;
- has the full time for every drive, and for setting up and packing;
- only photographs in minutes that were found to be dark and at least as clear as your minimum, never at a
  skipped place, and never without a forecast.

**These are only tested.**
- The page's words, numbers and local times, the messages and the exit codes are tested, partly by reading
  pages back. So is that a late page lists every closure that could have delayed you.
- That a route or a way home is found if there is one, and that it's the best, is tested against a model that
  tries every route in small worlds. Which place the fallback replaces is only tested too.
- So are where a sight line goes, when it's dark, that the best forecast run is chosen, and that each score is
  used for the right stop and hour.
- So is working out the start and the promised time from the command line and the clock.
- So are what's asked of the servers, reading their replies, trying a call again, and which other spellings
  count as the same road.

A script also runs the built program on 9,660 roads, 100 stops and 24 hours, or 20 with `--from`. That takes
about a second and 80 MB, or 100 MB for a late way home.

## The servers

Times are in RFC 3339, and replies are JSON of up to 16 MB.

| Call | Reply |
|-|-|
| Forecast: `GET /runs` | `{"runs": [{"issued", "last_hour"}]}`, including runs that are still being published |
| Forecast: `GET /clouds?run=&hour=&layer=&south=&north=&west=&east=` | `{"run", "hour", "layer", "south", "west", "latitude_step", "longitude_step", "cover"}`, or 404 if it isn't published yet |
| Roads: `GET /roads?from=&until=` | `{"roads": [{"name", "from", "to", "minutes", "closures": [{"from", "until", "reason"}]}]}` |

`run` is the time that a run was issued, `hour` is the start of an hour in UTC, and `layer` is `low`,
`middle` or `high`. `cover` has rows from the grid's `south` edge, each with cells from its `west`
edge. The steps are at least 0.0001 degrees. A cell is a whole percentage, or null if it's missing.

A road takes a whole number of minutes, at least 1, and the same each way. A closure's `reason` is
optional, and with no `until` it lasts until further notice. The roads are asked about the evening,
and from anywhere but the base, about the 12 hours after it too.

Entries with the same name and the same two ends, in either order, are one road, which is closed if any
of them is. Case, the encoding of accents, and every space and invisible mark are overlooked for that.
Different letters that look alike, such as a Latin and a Cyrillic "o", stay different. For all else, a
place's name has to match exactly.
