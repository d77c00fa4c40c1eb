# Reviews

Bugs 1, 2, 4 and 5 below have since been mended, and so has the gap about a site with several
sensors. NOTES.md's open question is settled. README.md gives the limits that remain.

## 2027-01-09, of f9bf082

I called the released C library with made-up recordings. "Usual" waves and "case 7" are those of the
ticket on peaks (3fc4f91), at 100 samples a second in 20 counts of noise. Settings are the defaults
unless given.

**Tried, with nothing wrong found:**
- 5,200 known earthquakes in 26 scenes: mountain and sea-floor stations, the date line, mixed rates,
  tiny and long networks, sources near or out of range, and extreme tolerances and ranges.
- 1,500 random runs with extreme settings, gaps, clipping, late links and wild clock readings. None
  panicked, and every location was finite. Blocks, polls and `peak_window_s` changed no event. In 12
  runs, late picks came out in another order, as in bug 2.
- 3,000 restarts, after gaps and after fills of 0.2 s or more. None was picked.

### Bugs, worst first

**1. A near station's P is given the size of its S, and the S is picked 0.3 s late.**
- Input: the ticket's case 4, with the S sooner. One station has the usual P at 20 s and the usual S
  at 20.6 s, as from a source 5 km away.
- Right: a P peak of 9,900, and an S at about sample 2061, where it's picked if there's no P. The
  ticket says that a near station's P isn't given the size of its S, and so do README.md and rule 11.
- Got: a P peak of 19,400, and the S at sample 2091, in 100 of 100 noise seeds. In an event, that
  station's range was 7.5 km for a true 5.0, and a source 4.6 km deep was put at 6.4, within 1.4.
- The same happens with the S at 20.5, 20.7, 20.8 and 20.9 s, or with an S of half the size at 21 s.
  It depends on how the waves line up: 9 of the 50 lags from 0.50 to 0.99 s fail, and 21 with the
  half-size S. I didn't see it with waves made of noise.

**2. Data that's on time can lose its event, depending on the polls and the order of the pushes.**
- Input: case 7, with every sample pushed 59.8 s after its time. `max_delay_s` is 60.
- Right: one event of eight picks, however it's polled. Rule 6 says so, and README.md only rules out
  data that's *over* `max_delay_s` late. (NOTES.md counts how late the *pick* is, so they disagree.)
- Got: that event if it's polled each second, but eight unmatched picks if it's polled each sample.
- With the earthquake at 53.6 s, in blocks of a minute that are pushed as they end, and a poll each
  second and after each push: the event has eight picks if station 0 pushes first, and seven if last.
- With a `max_delay_s` of 0, which is allowed, and 1 s blocks that are all pushed as they end, before
  each poll: of 100 origin times from 20.00 to 20.99 s, 57 gave no event, and the rest lost picks.

**3. Measuring doesn't stop where a channel clips, unless it clips for `flat_s` at a stretch.**
- Input: the usual P with a top of 100,000,000, clipped at 2^23 (8,388,608) either way.
- Right: README.md's "Peaks" says that measuring stops at a channel that clips, and that the peak is
  that of the samples before. It may be those words that should change.
- Got: a peak of 10,708,584, from the clipped samples. That's above what the digitizer can record,
  and a ninth of the true size.

### Known gaps that could hurt, for the owner to decide

- **Shaking at one site with several sensors can hide an earthquake, or move it far.** NOTES.md says
  that every sensor counts in grouping. I'd mend this first. Each of these adds a site to case 7,
  and was the same in 20 of 20 seeds:
  - Three sensors are at (-31.6, -71.1), and their link is down until 35 s. They alone get the usual
    P at 60 s and the usual S at 64 s. **There's no event.** With one or two sensors, it's found.
  - Two sensors are at (-31.0, -71.0), and don't feel the earthquake. They alone get the usual P at
    26 s and the usual S at 30 s. **The event is 48 km off, with a reported error of 1.4 km** and an
    rms of 0.05 s. With one sensor, it's right.
- **The largest earthquakes can give no event.** Take case 7 with 2 Hz waves, every station's 10,000
  times the usual size, clipped at 2^23. The clipping counts as a gap, so no S is picked.
- **A nearly dead channel deafens its whole station.** With 0.3 counts of noise on east alone, the
  usual P was picked in 0 of 50 runs. With all zeros there it's picked, and with 1 count too.
- **A peak that's cut short isn't marked, and can leave out samples that did come.** A P made of noise
  grew for 2 s, and the data ended 0.8 to 1.9 s into it. In a quarter of 1,200 runs, its peak was
  under 70% of the largest sample that was pushed, and once it was 14%.
- **A wave with no pick of its own counts in the peak before it.** In the ticket's case 4 with zeros
  for the horizontals, the P's peak is 25,700 and not 9,900. A second P that's six times as large,
  1 s after the usual one, isn't picked, and gives the first a peak of 66,000.
- **A short fill is picked.** 0.19 s of zeros, on an offset of 5,000, gave a pick at each of four
  stations, though no event. SPEC.md says that a restart is never mistaken for an arrival.
- **A poll's time grows with about the square of the stations.** Deciding two earthquakes took 0.7 s
  with 100 stations, 5 s with 300 and 64 s with 1,000, on a busy machine.

NOTES.md's open question, on how long a stalled station's peak is waited for, is also still open.

## 2027-01-09, of c88c8e3

The code is as in the review above, so its findings stand. This one looked at earthquakes that
overlap, at noise and waves of other frequencies, and at the other settings. It used the released C
library, 1 s blocks and a poll each second. "Sharp" and "slow" waves and "the grid" of 20 stations are
those of the ticket in 1871f8a. A "band" is made as `Band` in banded.tests makes it.

**Tried, with nothing wrong found:**
- A week of data with an earthquake each minute, and calls and frees on different threads. Memory
  stayed under 4 MB, and valgrind found no leak or error in an hour's run. The demo is as in README.md.
- Both poles, times before 1970, no stations, and one wild poll at each second of an earthquake.
- One station's clock 1 to 18 s off, a 1 s gap at 5 to 20 of the grid's stations during an
  earthquake, and up to 18 of them with no horizontal channels. Each gave one event, near the truth.

### Bugs, worst first

**4. A small foreshock hides a clear earthquake, and an event that never happened is listed.**
- Input: case 7's four stations, and two sharp earthquakes 30 km under (-31.6, -71.2). One is at 23 s.
  The other is at 20 s, and a tenth of the size.
- Right: an event at 23 s and 30 km deep, as there is without the foreshock. All eight of its waves
  are picked, and fit it. README.md says that a better source for any of an event's picks goes first.
- Got: one event, **at 15.9 s and 60 km deep, with a depth error of about 6 km** and an rms of 0.17 s.
  It has the foreshock's four P picks and the large one's four S picks. The large one's P picks are
  unmatched.
- The large one was lost in 100 of 100 seeds at each lag of 1, 2, 3, 4 and 5 s, and also with a
  foreshock of a fiftieth the size. At 7 s it was always found.
- More stations don't always help. On the grid, with both 20 km under (-31.6, -71.6) and a foreshock
  of a fiftieth, no event was within 3 km on the map, 5 km in depth and 0.5 s of the large one in 100
  of 100 seeds at a lag of 1 s, 66 at 2 s and 65 at 7 s.

**5. Steady noise that isn't white gives events.**
- Input: an hour on the grid, with no earthquake. Each channel has its own steady noise, of 20 counts
  rms, in a band 3 Hz wide around 3 Hz.
- Right: no events. README.md and noise.tests say that plain noise gives none, and a real station's
  noise is seldom white. README.md gives no limit on its spectrum.
- Got: **201 to 210 events in each of four hours,** from about 4,800 picks. In each, 6 to 17 had a
  horizontal error under 5 km. White noise gave no pick at all.
- A band 5 Hz wide around 6 Hz gave 4 to 11 events an hour. So can swell, which README.md says is
  filtered out: white noise plus sines of 0.18 and 0.22 Hz, each of 5,000 counts, gave 0 to 9.
- Ratios of 8 and 6 stopped the first case's events, and a `high_pass_hz` of 5 the swell's. Nothing
  tells an operator to do that.

**6. An earthquake with lower-frequency waves is often reported more than once.**
- Input: on the grid, one earthquake 25 km under (-31.6, -71.2) at 20 s, in 240 s of data. Its P and S
  are in a band 2 Hz wide around 2 Hz. They're otherwise sharp, but fade over 12 s.
- Right: one event (rule 8). With a band 8 Hz wide around 10 Hz, there's one in 100 of 100 seeds.
- Got: a second event, of 6 to 9 picks, in 12 of 100 seeds.
- With slow waves, there were two or three events in **48 of 100**, or 22 with a band 3 Hz wide around
  3 Hz. README.md's table has 0 in 1,000. It's only for banded.tests' waves, but large earthquakes
  have lower frequencies than those, and it doesn't say that this matters.

**7. A longer `flat_s` turns a near station's P into an S, and loses the event.**
- Input: the ticket's case 4 (the usual P at 20 s and S at 21.2 s), with a `flat_s` of 2. It may be up
  to 5, and an operator might raise it so that clipping doesn't count as a gap.
- Right: a P at 20 s and an S at 21.2 s, as with a `flat_s` of 1.5. No channel is flat. NOTES.md says
  that an onset is an S if it adds more to the horizontals, and this P adds nothing to them.
- Got: one pick, an S at 20 s with a peak of about 49,500, in 100 of 100 seeds.
- With stations at (-31.55, -71.2), (-31.6, -71.12), (-31.68, -71.2) and (-31.6, -71.3), an earthquake
  8 km under (-31.6, -71.2) gives four such picks and no event. With a `flat_s` of 1, it's found.

**8. A strong S with no vertical motion isn't picked if its P was missed.**
- Input: one station, with the usual S at 26 s on the horizontals, nothing on the vertical, and no P.
- Right: an S pick. NOTES.md says that a strong S is picked even where its P was missed. It may be
  those words that should change.
- Got: no pick in 100 of 100 seeds, though the wave is 2,500 times the noise. After a P, it's picked.

### Known gaps that could hurt, for the owner to decide

- **In a replay, one block with a wrong date ends its station.** README.md says to pass the data's time
  as `now_us`, so `max_lead_s` can't refuse it. After one block dated three years ahead, all 189 of
  that station's later ones were refused as overlapping. Only a new picker mends that.
- **A much larger `max_range_km` loses earthquakes,** and README.md advises raising it on a very long
  network. I ran 560 sharp ones, 30 s apart and 20 km deep, each felt within 80 km, on the 22 stations
  of the "wide" network in d8113d4. At 150, 500, 1,000 and 2,000 km, 0, 1, 12 and 243 were lost or
  misplaced, and 0, 1, 14 and 163 events fitted none of them.
- **Glitches that all stations share become events.** One spike on every vertical of the grid, and one
  on every horizontal 3 s later, gave four events. Three had an rms under 0.01 s.
- **A quiet station at 40 samples a second is partly deaf.** With 1 count of noise, the usual P was
  missed in 41 of 200 runs. With 2 counts, or at 100 samples a second, it never was.
