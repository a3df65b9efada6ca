# Reviews

## 9 January 2027, at c46b2f5

Two bugs, neither of which puts the van on a closed road, and five questions for the owner. Each was
seen in the built program. The cases use this tour: the base is Ivalo, with 15 minutes to set up and 10
to pack, and Inari is a stop. The E75 takes 35 minutes from Ivalo to Inari, and the old road 50. The sky
is 90% clear, and no road is closed unless the case says so.

### Bugs

**1. On the night when the clocks go forward, a guide who'll be back 55 minutes early is told that
they're late.** The clocks go from 03:00 to 04:00 on 26 March 2028.

- Input: `--date 2028-03-26 --leave 01:30 --back-by 03:00 --from Inari`.
- Right answer: the van is back at 02:05, before the promised 03:00, so a plan that's in time. With
  `--back-by 02:59` it gives "Way home" and exits with 1, and a later promise can't make the same return
  late. The late way home is only for when there's no way back in time (rule 12 in NOTES.md).
- What it did: "Late way home: 5 min late", "no way back to Ivalo by 02:00: the earliest is 02:05", and
  exit 4. With `--leave 02:10` it gives no way home at all: "no time is left before --back-by", exit 2.
  From the base, `--date 2028-03-25 --leave 21:00 --back-by 03:00` ends at 02:00 and loses an hour.
  `--back-by 03:30` likewise becomes 02:30.

A test expects that 02:30, and NOTES.md's line on a time with "two meanings" may be meant to cover it.
But nobody who promises 03:00 means 02:00, and NOTES.md also has the evening under way until the clock
"shows or skips past" `--back-by`.

**2. A reply that breaks off gets no second try if it has no Content-Length.** This one is minor.

- Input: `--date 2028-01-09 --leave 21:00 --back-by 01:30`. The road server answers 200 with
  `Connection: close` and no length. It sends half of its first reply and closes, and any later reply
  would be whole.
- Right answer: the usual page. NOTES.md gives a call three tries after a broken connection. Whole
  replies with no length are accepted, and the same break with a length is tried again.
- What it did: one call, and exit 3 with "the response isn't the expected JSON: must be JSON, but ends
  too soon". A grid that's cut the same way ends it with "the response only ended because the connection
  closed, so it may be incomplete".

### For the owner to decide

These follow NOTES.md or the ticket, but could hurt a guide. The worst is first.

1. **Should "Closed roads" reach as far as the late way home?** This is the open question in NOTES.md.
   Close both roads from 01:30 to 06:00, and run `--date 2028-01-10 --leave 01:00 --back-by 01:30 --from
   Inari`. The page says "No roads are closed.", and then "01:00-06:00  Wait at Inari". A guide who
   believes the first line will set off, and be on the E75 when it closes. If they're closed until
   further notice, it's "No roads are closed." and "no way back", with no reason given.
2. **Should a `--leave` just after `--back-by` be refused with `--from`?** A guide who gives the time now
   as `--leave`, as in the ticket, gets a late way home at 00:46. At 01:35, `--leave 01:35 --back-by 01:30
   --from Inari --cameras-out` is taken for an evening of almost 24 hours, with or without `--date`. It
   exits with 0, photographs until 07:59, and is "Back at Ivalo" at "01:30". Only the heading's weekday
   shows that this is the next night.
3. **Should the way home need the forecast?** With the forecast server giving 503s and the road server
   well, the ticket's first case prints no page and exits with 3, though its answer needs no clouds.
4. **Should a time on the next day say so?** Close the E75 until 17:20 the next day, and the old road
   until further notice. `--date 2028-01-09 --leave 17:00 --back-by 06:00 --from Inari` prints
   "17:00-17:20  Wait at Inari" for a wait of over 24 hours, and lists the E75 just as closed "from
   17:00". Only "715 min late" warns the guide not to drive in 20 minutes.
5. **Should the hour that the autumn clocks repeat be usable from the roadside?** `--date 2028-10-29
   --leave 03:05 --back-by 03:50 --from Inari` is refused with "no time is left", though the drive fits
   in either 03:00 hour.

### What was tried, and found sound

- 6,000 random nights over real sockets, with closures, unpublished grids, missing cells, any start,
  skips, three time zones and changes of the clocks. None panicked. About 5,300 were compared with a
  separate model of the sun, the sight lines, the choice of run and the planner, and the rest were too
  close to twilight or began or ended in a repeated hour. Every route, fallback, way home and late way
  home (814) could be followed, and matched the model's on clear sky, driving and return. On 17 nights a
  score was more cautious than the model's, and on none was it clearer.
- Planning after midnight by the real clock, and the edges of being 1 and 720 minutes late.
- Tours that are cut short, doubled, misspelled, linked or piped in, and names with accents, quotes and
  control characters.
- Servers that hang, drip, reset, redirect, compress, limit their rate or send odd values and times.
- The largest replies. Grids of 16 MB took 1.5 s and 720 MB, and 204,000 roads took 10 s and 900 MB.

### What's called proved

Five slips were made in a copy, and every claim was still proved. Each fails the tests. README.md is
corrected to call these only tested:

- asking the road server about no time at all;
- dropping every closure from the conditions that the late way home is planned and checked with;
- adding a minute to the late way home's title;
- miscounting the sight lines that have a cell missing, which decides the run;
- exiting with the wrong code.

## 9 January 2027, a second review, at ccacf68

Two more bugs, both of which need an unusual server, and six more questions. Each was seen in the built
program. The code is the same as in the review above, so what that found still stands.

The cases use the same base and times to set up and pack, with Inari and Nellim as stops. The E75 takes
35 minutes from Ivalo to Inari, and road 969 takes 45 from Ivalo to Nellim. Unless a case says otherwise,
the sky is 90% clear, no road is closed, and the command has `--date 2028-01-09 --leave 21:00 --back-by
01:30`.

### Bugs

**1. The page lists a road as closed, and then sends the van along it.**

- Input: Nellim is the only stop. The road server lists its road once each way. The second name has a
  no-break space, which can't be told from a space on the page:

  ```
  {"roads": [
    {"name": "road 969", "from": "Ivalo", "to": "Nellim", "minutes": 45, "closures": []},
    {"name": "road\u00a0969", "from": "Nellim", "to": "Ivalo", "minutes": 45,
     "closures": [{"from": "2028-01-09T12:00:00Z", "reason": "avalanche"}]}]}
  ```

- Right answer: no route, and exit 1, as it gives when the second name is `"Road 969 "`. The van is never
  to be on a closed road (rule 4 in NOTES.md), and a guide who reads the page sees just one road.
- What it did: exit 0, with "from 21:00  road 969, Nellim to Ivalo  avalanche" under "Closed roads", and
  then "21:00-21:45  Drive to Nellim by road 969". The drive home and the fallback use it too. The same
  happens with two spaces in `"road  969"`, and with `"road 969\u200e"`, where the two names are printed
  as the very same bytes.

NOTES.md only promises to overlook case, outer spaces and the encoding of accents. But no owner would
want this page.

**2. A run is lost if its time has more than six decimals.** This one is minor. RFC 3339 allows any
number of them, and some servers write seven or nine.

- Input: the one run is issued at `2028-01-09T12:00:00.123456789Z`, and all of its grids are published.
  The server gives a 404 for a run that it doesn't have.
- Right answer: the usual route, as it gives for `12:00:00.123456Z`. README.md says that `run` is the time
  that the run was issued.
- What it did: it asked for the run `12:00:00.123456Z`, and took the 404s to mean unpublished. Every
  score was "?" and every run "none", and it exited with 1 and "no stop in reach is dark and clear for
  long enough". Seven decimals do the same.

### For the owner to decide

These follow NOTES.md or a ticket, but could hurt a guide. The worst is first.

1. **Should an older run outrank a newer one that shows a stop to be overcast?** The new run has 100% low
   cloud on Inari's line, and lacks cells only on Nellim's. A run from 12 hours before is whole and clear.
   Even with `--skip Nellim`, the page says "100%" and sends the van to Inari, with no sign that a newer
   run disagrees. It's the same when Inari is the only stop and the new run lacks only some of its high
   cells, though no value of those could make the line clear.
2. **Should one missing or misspelled place cost the guide the way home?** If the road server leaves out
   road 969, `--date 2028-01-10 --leave 00:46 --back-by 01:30 --from Inari --cameras-out --skip Nellim`
   prints no page, and exits with 2 and "no road to Nellim". If it lists that road from `"Ivalo "`, with a
   stray space, `--from Nellim` says "No roads are closed." and "no way back to Ivalo by 01:30".
3. **Should there be a limit on waiting for older runs?** Nellim's cells are missing in every run, the
   newest run answers at once, and the older ones' grids hang. With `--leave 19:00`, the page took 2
   minutes when runs were six hours apart, and 12 minutes when they were hourly. None of the older runs
   was used.
4. **Should a slow or briefly absent forecast server end the command?** Each of these exits with 3:
   - It answers one call at a time, in 3 seconds a grid, with `--leave 19:00`. The four hours that are
     fetched at once queue past a timeout of 10 seconds, which neither README.md nor NOTES.md gives. It
     failed five times out of five, and works at 2 seconds a grid.
   - It takes one call every 6 seconds, and gives an accurate Retry-After for the rest, with `--leave
     19:00`. It failed two times out of five, and works at one call every 5 seconds.
   - It gives 502s for half a second, as in a restart. All three tries are spent in about a quarter.
5. **Should a `--leave` just after midnight mean tonight?** At 23:31 at the base, `--leave 00:15 --back-by
   03:00` with no `--date` is refused with "no time is left before --back-by". The message doesn't say
   that it needs tomorrow's `--date`.
6. **Should turning the cameras cost a whole new visit?** Inari has two views, and the clear sky moves
   from north to west at 23:00. The route has "23:00-23:10  Pack" and "23:10-23:25  Set up at Inari",
   which loses 25 clear minutes. `--cameras-out` lets them face either way at no cost.

### What was tried, and found sound

- 2,000 random nights, in 12,375 runs that each changed one thing. They had no time to set up or pack,
  the base as a stop, two views from a place, roads that loop, and places named like the page's words.
  - Planning again at the end of a drive gives the rest of the same route, or a way home that's no later.
  - A fallback is just what `--from` and `--skip` give at its minute.
  - A late way home becomes the way home when `--back-by` is its return, and is still late a minute before.
  - A later `--back-by` or opening the roads never loses clear sky, and nor does the order of the roads
    and stops. Listing each road both ways doesn't change the page.
- Options in any order or repeated, odd times and dates, `--help`, a byte order mark, and a full disk.
- Addresses with a path, a key or a password, which no message shows, and https with a trusted and an
  untrusted certificate.
- Kept connections that close without notice, chunks and 404s that break off, statuses 103, 201 to 204,
  206 and 304, and a reply with `closures` twice.
- Nuuk's change of the clocks at 23:00, a zone on the half hour, and stops on both sides of longitude 180.
- 100 level sight lines over 16 hours and three runs took 2.4 s, and a list of 100,000 runs 0.1 s. One
  road with 100,000 closures took 0.2 s, but 205 s with an entry for each closure (1.6 s for 10,000). That
  isn't counted as a bug, since no real road would have so many.
