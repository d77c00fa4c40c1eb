# Reviews

## 2027-01-09, of f9bf082

I called the released C library with made-up recordings. "Usual" waves and "case 7" are those of the
ticket on peaks (3fc4f91), at 100 samples a second in 20 counts of noise. Settings are the defaults
unless given.

**Tried, with nothing wrong found:**
- 5,200 known earthquakes in 26 scenes: mountain and sea-floor stations, the date line, mixed rates,
  tiny and long networks, sources near or out of range, and extreme tolerances and ranges.
- 1,500 random runs with extreme settings, gaps, clipping, late links and wild clock readings. None
  panicked, and every location was finite. Blocks, polls and `peak_window_s` changed no event. In 12
  runs, late picks came out in another order, as in bug 2.
- 3,000 restarts, after gaps and after fills of 0.2 s or more. None was picked.

### Bugs, worst first

**1. A near station's P is given the size of its S, and the S is picked 0.3 s late.**
- Input: the ticket's case 4, with the S sooner. One station has the usual P at 20 s and the usual S
  at 20.6 s, as from a source 5 km away.
- Right: a P peak of 9,900, and an S at about sample 2061, where it's picked if there's no P. The
  ticket says that a near station's P isn't given the size of its S, and so do README.md and rule 11.
- Got: a P peak of 19,400, and the S at sample 2091, in 100 of 100 noise seeds. In an event, that
  station's range was 7.5 km for a true 5.0, and a source 4.6 km deep was put at 6.4, within 1.4.
- The same happens with the S at 20.5, 20.7, 20.8 and 20.9 s, or with an S of half the size at 21 s.
  It depends on how the waves line up: 9 of the 50 lags from 0.50 to 0.99 s fail, and 21 with the
  half-size S. I didn't see it with waves made of noise.

**2. Data that's on time can lose its event, depending on the polls and the order of the pushes.**
- Input: case 7, with every sample pushed 59.8 s after its time. `max_delay_s` is 60.
- Right: one event of eight picks, however it's polled. Rule 6 says so, and README.md only rules out
  data that's *over* `max_delay_s` late. (NOTES.md counts how late the *pick* is, so they disagree.)
- Got: that event if it's polled each second, but eight unmatched picks if it's polled each sample.
- With the earthquake at 53.6 s, in blocks of a minute that are pushed as they end, and a poll each
  second and after each push: the event has eight picks if station 0 pushes first, and seven if last.
- With a `max_delay_s` of 0, which is allowed, and 1 s blocks that are all pushed as they end, before
  each poll: of 100 origin times from 20.00 to 20.99 s, 57 gave no event, and the rest lost picks.

**3. Measuring doesn't stop where a channel clips, unless it clips for `flat_s` at a stretch.**
- Input: the usual P with a top of 100,000,000, clipped at 2^23 (8,388,608) either way.
- Right: README.md's "Peaks" says that measuring stops at a channel that clips, and that the peak is
  that of the samples before. It may be those words that should change.
- Got: a peak of 10,708,584, from the clipped samples. That's above what the digitizer can record,
  and a ninth of the true size.

### Known gaps that could hurt, for the owner to decide

- **Shaking at one site with several sensors can hide an earthquake, or move it far.** NOTES.md says
  that every sensor counts in grouping. I'd mend this first. Each of these adds a site to case 7,
  and was the same in 20 of 20 seeds:
  - Three sensors are at (-31.6, -71.1), and their link is down until 35 s. They alone get the usual
    P at 60 s and the usual S at 64 s. **There's no event.** With one or two sensors, it's found.
  - Two sensors are at (-31.0, -71.0), and don't feel the earthquake. They alone get the usual P at
    26 s and the usual S at 30 s. **The event is 48 km off, with a reported error of 1.4 km** and an
    rms of 0.05 s. With one sensor, it's right.
- **The largest earthquakes can give no event.** Take case 7 with 2 Hz waves, every station's 10,000
  times the usual size, clipped at 2^23. The clipping counts as a gap, so no S is picked.
- **A nearly dead channel deafens its whole station.** With 0.3 counts of noise on east alone, the
  usual P was picked in 0 of 50 runs. With all zeros there it's picked, and with 1 count too.
- **A peak that's cut short isn't marked, and can leave out samples that did come.** A P made of noise
  grew for 2 s, and the data ended 0.8 to 1.9 s into it. In a quarter of 1,200 runs, its peak was
  under 70% of the largest sample that was pushed, and once it was 14%.
- **A wave with no pick of its own counts in the peak before it.** In the ticket's case 4 with zeros
  for the horizontals, the P's peak is 25,700 and not 9,900. A second P that's six times as large,
  1 s after the usual one, isn't picked, and gives the first a peak of 66,000.
- **A short fill is picked.** 0.19 s of zeros, on an offset of 5,000, gave a pick at each of four
  stations, though no event. SPEC.md says that a restart is never mistaken for an arrival.
- **A poll's time grows with about the square of the stations.** Deciding two earthquakes took 0.7 s
  with 100 stations, 5 s with 300 and 64 s with 1,000, on a busy machine.

NOTES.md's open question, on how long a stalled station's peak is waited for, is also still open.
