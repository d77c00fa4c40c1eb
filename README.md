# Earthquake Arrival Picker

This library finds earthquakes in streaming ground motion, for networks that record more of them
than anyone can mark by hand. A C acquisition daemon pushes it blocks of vertical and horizontal
motion. It *picks* the sample at which each P wave and each slower S wave arrives, and groups the
picks that agree into *events*. It locates each event, and says how far to trust that and how large
each wave was. Picks that fit no event are reported as *unmatched*.

It has only met made-up recordings so far, so read
[Limits and measurements](#limits-and-measurements) before you rely on it.

## Getting events from a C daemon

Make one picker for the whole network, push each block as it comes, and poll about once a second.
This program, [hosts/c/example.c](hosts/c/example.c), does that for four made-up stations.

```c
#include <math.h>
#include <stdio.h>

#include "quakepick.h"

enum { STATIONS = 4, RATE_HZ = 100 };

// Each has a latitude, a longitude, an elevation in meters and a sample rate.
static const quakepick_Station stations[STATIONS] = {
    {-31.4, -71.2, 0, RATE_HZ}, {-31.6, -70.9, 0, RATE_HZ},
    {-31.9, -71.2, 0, RATE_HZ}, {-31.6, -71.6, 0, RATE_HZ},
};

// This stands in for a station's link. It gives noise, and a wave from an earthquake at 20 s.
static void record(int32_t *samples, int station, int second, double speed_km_s) {
  static const double range_km[STATIONS] = {37.3, 41.3, 44.9, 48.3};
  static uint32_t noise;
  for (int at = 0; at < RATE_HZ; at++) {
    double age_s = fmax(second + (double)at / RATE_HZ - 20 - range_km[station] / speed_km_s, 0);
    noise = noise * 1664525 + 1013904223;
    samples[at] = (int32_t)((noise >> 26) + 5000 * exp(-age_s) * sin(60 * age_s));
  }
}

static void print_and_free(quakepick_Report report) {
  for (size_t at = 0; at < report.events.size; at++) {
    const quakepick_Event *event = &report.events.data[at];
    printf("An earthquake at %.0f s has %zu picks.\n", event->origin_us / 1e6, event->picks.size);
    if (!event->location.is_some) continue;

    const quakepick_Hypocenter *source = &event->location.value;
    printf("It was %.0f km under %.2f, %.2f.\n", source->depth_km, source->latitude_deg,
           source->longitude_deg);
  }

  quakepick_drop_Report(&report);
}

int main(void) {
  quakepick_Settings settings = quakepick_default_settings();
  quakepick_PickerOrBadSetting made =
      quakepick_Picker_new((quakepick_StationSlice){stations, STATIONS}, &settings);
  if (made.kind != quakepick_PickerOrBadSetting_ok) {
    fprintf(stderr, "%.*s\n", (int)made.failed.message.size, made.failed.message.data);
    quakepick_drop_BadSetting(&made.failed);
    return 1;
  }

  quakepick_Picker picker = made.ok;
  for (int second = 0; second < 120; second++) {
    int64_t start_us = second * INT64_C(1000000), now_us = start_us + 1000000;
    for (int station = 0; station < STATIONS; station++) {
      int32_t vertical[RATE_HZ], north[RATE_HZ], east[RATE_HZ];
      record(vertical, station, second, 6.0);
      record(north, station, second, 3.5);
      record(east, station, second, 3.5);

      quakepick_Block block = {
          station, start_us, {vertical, RATE_HZ}, {north, RATE_HZ}, {east, RATE_HZ}};
      quakepick_IntOrRefusal pushed = quakepick_Picker_push(&picker, &block, now_us);
      if (pushed.kind != quakepick_IntOrRefusal_ok) {
        quakepick_Str why = quakepick_Refusal_message(pushed.failed);
        fprintf(stderr, "station %d: %.*s\n", station, (int)why.size, why.data);
      }
    }

    print_and_free(quakepick_Picker_poll(&picker, now_us));
  }

  print_and_free(quakepick_Picker_finish((quakepick_PickerTaken){&picker}));
  return 0;
}
```

These commands build the library and run the program, from the project's folder.

```sh
stet build quakepick.stet --lib c -o dist/c
cc -O2 -Idist/c hosts/c/example.c dist/c/libquakepick.a -pthread -lm -o dist/example
dist/example
```

The program prints this.

```text
An earthquake at 20 s has 8 picks.
It was 30 km under -31.60, -71.20.
```

For a library that you'll ship, write `stet release` in place of `stet build`. It first proves the
claims and runs the tests, which takes some minutes. [hosts/c/demo.c](hosts/c/demo.c) is a longer
example, which gives a layered crust and prints each event's picks, peaks, ranges and errors.

### The calls

The generated dist/c/quakepick.h explains every field and setting. Times are microseconds since
1970, and samples are 32-bit counts.

| Call | What it does |
|-|-|
| `quakepick_default_settings` | It gives settings to adjust, such as wave speeds and trigger ratios. |
| `quakepick_Picker_new` | It takes the stations' positions and sample rates, or says which number is wrong. |
| `quakepick_Picker_with_crust` | It does the same, and takes the [layers](#giving-a-crust) that events are located in. |
| `quakepick_Picker_push` | It takes a block of any length from one station and returns the number of its first sample, or says why it's refused. |
| `quakepick_Picker_poll` | It returns the events and unmatched picks that have been decided since the last poll. |
| `quakepick_Picker_finish` | It decides the rest, and frees the picker. |

- Free each report with `quakepick_drop_Report`, and use a picker from one thread at a time. A poll
  can take a while in a large, busy network, so don't make it on the thread that reads the links.
- Leave lost samples out, and don't fill them in.
- With the default settings, an event comes out about 72 s after its first pick, or 131 s while a
  station is silent. A smaller `max_range_km` or `max_delay_s` shortens that.
- **Data that's over `max_delay_s` late gives no events,** even after an outage of the whole
  network. Its picks come out unmatched. If your links backfill, raise that setting from 60 s to
  cover them, or replay the data through a new picker.
- To replay an archive, push the stations side by side, and pass the data's time as `now_us`.
- List each sensor as a station. Those that are close together share a
  [*site*](#several-sensors-at-one-site), and count as one.

## What's proved

These are proved of the calls that a daemon makes, in any order, for every call that doesn't panic.

- **Every call of `push`, `poll` and `finish` ends.** How long it takes is only measured.
- **Each pick comes out exactly once,** in one event or as unmatched, by the time `finish` returns.
  Nothing else comes out, and no sample is picked twice. Whether a wave gets a pick is only tested.
- **A silent station can't keep a pick undecided.** A poll decides every pick that's older than
  `max_delay_s` plus a wait that the settings and the sample rates fix. The pick may then still be
  held for its peak. How long either wait is, and that nothing comes out too soon, are only tested.
- **A pick names a sample that was pushed, and has that sample's time:** its block's start, plus its
  place in the block over the sample rate, to the nearest microsecond.
- **Nothing is picked in the `long_window_s` of samples after a start or a gap,** to the nearest
  sample. A gap is a sample that comes more than half a sample, and a microsecond, late. A gap that
  was filled with one value is only tested, and a fill that's shorter than `flat_s` may be picked.
- **Every event has picks from at least two sites, and meets the minimums** `min_stations`,
  `min_pairs` and `min_picks`, counted by site. It has at most one P and one S from a station.
  Unrelated picks at different sites can still fit together by chance.
- **Stations within `same_site_m` of each other share a site,** and so does a chain of them. That no
  other stations share one is only tested.
- **An event's picks fit one source,** at the settings' two speeds. That source starts at the
  event's `origin_us`, and is within `max_range_km` of each of its stations. Each pick is within
  `tolerance_s` of when its wave is due, plus `speed_error` of its time from the one pick that fixes
  the origin. That source isn't the event's `location`, and isn't reported. The `ranges` are only
  tested.
- **An event is located just when it has picks from three sites, and four picks** as `min_picks`
  counts them. It then has one residual for each pick. The numbers themselves are only tested.
- **A peak is finite,** since it's an integer. Its value is only tested.
- **A refused block changes nothing.** Which blocks are refused is only tested.
- **No picker is made with layers that break the rules in "Giving a crust",** and the check of the
  layers refuses no others. An S speed's limit has 1e-12 km/s to spare, for rounding. The messages
  are only tested.

The proofs about sites and sources use the library's own distances. That those are the true ones is
only tested.

These are proved of the steps that follow grouping, each by itself. That `poll` and `finish` change
nothing else between the steps is only tested.

- **Locating only fills in each `location`.**
- **Keeping repeats out only drops whole events.** Which ones it drops is only tested.
- **Reporting only fills in each `peak`,** and keeps events and unmatched picks in their order.

## What's only tested

Tests on made-up recordings check the rest, within the [limits](#limits-and-measurements) below.

- Picks land on the wave's first sample, with the right phase.
- A peak is the largest motion of its own wave at its own station. Peaks are compared with a slow
  model, in helpers/sines.tests.
- Peaks and `peak_window_s` never affect what's picked, grouped or located, even on a late link.
- Earthquakes are found at all, and their origin times and ranges are about right.
- A location is the best fit in the region, and its errors hold the truth.
- Its residuals, rms and gap belong to that very location, and every number is finite. Travel times
  and those numbers are compared with a slow model, in helpers/truth.tests.
- The layers keep repeats out, hide no separate earthquake and delay no event. `pick_error_s`
  affects nothing but the errors.
- An event's picks are in order of time, with each station's P before its S.
- Steady noise gives no events, and a foreshock hides no earthquake.
- A site weighs as one in the rest of grouping, as it's proved to in the minimums.
- An earthquake is reported only once. But for the known causes, its arrivals at far stations don't
  move it or hide another one.
- Block sizes, station order and polling don't change the results, locations and peaks included,
  while data is on time. It's on time if each sample is pushed before any poll that's more than
  `max_delay_s` after the sample's own time.
- Nothing panics, on bad input or good. Indexes and arithmetic are checked at run time. A failed
  check, or running out of memory, aborts the process unless the call is in `quakepick_TRY`.

## Reading a report

An event has its picks, a rough origin time, a rough range for each of its stations, and a location.
A range comes from the lag between P and S, or from the travel time where a station has only one of
them. Arrivals that an event missed come out unmatched, and don't make another.

### Peaks

Every pick has a `peak`, in an event or unmatched. It's the largest motion that its wave reaches,
rounded to whole counts, as a 64-bit integer. That's after the high-pass filter that picking uses,
so a sensor's offset and the ocean swell don't count, and motion near or below `high_pass_hz` reads
low.

- **For a P,** the motion is the vertical channel's, without its sign. **For an S,** it's the square
  root of north squared plus east squared, at one sample.
- **It's measured** at the pick's own sample, and for `peak_window_s` after it, to the nearest
  sample. That's 2 by default, and can be from 0.1 to 10. Raise it for large earthquakes, whose
  waves are still growing after 2 s.
- **It stops short** of the station's next pick, so a near station's P isn't given the size of its
  S. A wave that gets no pick of its own does count, and so do noise and an earlier wave's coda.
- **It also stops** at a gap, at a channel that holds one value for `flat_s`, and at the end of the
  data. The peak is then that of the samples before, and nothing marks it as cut short.

Peaks and their window have no say in what's picked, grouped or located. With the default settings,
they seldom delay anything either, since grouping takes far longer. What's decided sooner, such as a
late pick, waits for its peak: up to `peak_window_s`, and 0.9 s more by default. If a station stalls
in the middle of a wave, the rest is waited for until it's `max_delay_s` late (see NOTES.md).

### Locations

An event's `location` has a latitude, a longitude, a depth below sea level and an origin time of its
own. It's the source with the least sum of squared residuals, where each site counts once for P and
once for S. It's from 0 to 700 km deep, and within twice `max_range_km` of the first pick's station.
`location.is_some` is false if the event has picks from fewer than three sites, or fewer than four
picks as `min_picks` counts them.

| Field | What it says |
|-|-|
| `residuals_s` | For each of the event's picks, it has the pick's time less the origin time and the travel time. |
| `rms_s` | It's the rms of those, weighted by site in the same way. |
| `gap_deg` | It's the widest angle, seen from the epicenter, that holds none of the event's stations. |
| `horizontal_error_km`, `depth_error_km` | If the crust is right, the source is within each about 95 times in 100, or more. |

The errors take picks to be off at random by an rms of `pick_error_s` (0.1 by default, from 0.001 to
10), or by more where the residuals show it. They reach to the farthest places that fit about as
well. So if stations along the coast can't tell sea from land, the location is on one side, and its
horizontal error takes in the other.

## Describing your network

### Sample rates and channels

The defaults suit 40 to 250 samples a second. A station is refused if it has fewer than 12 samples
in `short_window_s`, since its noise would be picked. To take a slower one, set that window to at
least 12 over its rate: 0.6 for 20 samples a second, or 1.2 for 10. The window is the same for every
station, and one station's picks are at least that far apart. Keep `long_window_s` at least twice as
long, and `high_pass_hz` at most a quarter of the rate.

A station with no horizontal channels can push zeros for them. Its S waves are picked as P, and come
out unmatched. A network of those needs `min_pairs` set to 0, and as many sites as `min_picks`.

### Several sensors at one site

List each sensor as a station. Stations that are at most `same_site_m` apart on the map share a
site, whatever their elevations, and so do stations that are joined by a chain of such steps. It's
100 m by default, and can be from 0 to 10,000. Lower it for a small array whose stations should each
count.

The minimums count sites. `min_stations` counts those with a P, and `min_pairs` those where some one
station has both a P and an S. `min_picks` counts at most one P and one S from each site. So does
the rest of grouping, so **a site weighs as one, however many sensors it lists.** Every station
keeps its own picks, sample numbers and range, and an event may hold those of a whole site.

### Giving a crust

Events are located in the layers that you give, which also keep
[repeats](#repeats-in-a-layered-crust) out.

    static const quakepick_Layer layers[] = {
        {.top_km = 0, .p_speed_km_s = 5.5, .s_speed_km_s = 3.2},
        {.top_km = 10, .p_speed_km_s = 6.3, .s_speed_km_s = 3.6},
        {.top_km = 30, .p_speed_km_s = 7.0, .s_speed_km_s = 4.0},
        {.top_km = 45, .p_speed_km_s = 8.0, .s_speed_km_s = 4.5},
    };
    quakepick_PickerOrBadSetting made =
        quakepick_Picker_with_crust(stations, &settings, (quakepick_LayerSlice){layers, 4});

There can be up to 20 flat layers. The first top is 0, and the others go strictly deeper, to 700 km
at most. A P speed is from 0.1 to 100 km/s, an S speed is from 0.05 to 0.95 times the P speed, and
neither may fall with depth. The first layer reaches up to the highest stations, and the last has no
bottom. A wave takes the quickest path, which may run along the top of a deeper layer. With no
layers, there's one with the settings' two speeds. **Grouping still uses those two,** so keep them
near the crust's mean.

## Limits and measurements

All of these figures come from made-up recordings, with the default settings unless others are
given.

### Known limits

- **A `flat_s` of 2 can turn a near station's P into an S,** and so lose its event. A pick's phase
  is judged over that long, and the S may have come by then.
- **An S with no vertical motion isn't picked if its P was missed,** however strong it is.
- **Clipping that's shorter than `flat_s` is measured for a peak,** which can then be more than the
  digitizer records, and far less than the wave. Longer clipping counts as a gap, so if it comes at
  every station, it can lose the event.
- **A channel with about 0.3 counts of noise deafens its station,** since it keeps going flat. One
  that's all zeros does no harm. At 40 samples a second, 1 count of noise loses some waves.
- **In a replay, a block that's dated far ahead has its station's later blocks refused.** With the
  data's time as `now_us`, `max_lead_s` can't stop it, and those overlap it. Only a new picker mends
  that.
- **A `max_range_km` of 2,000 loses many earthquakes,** so raise it no further than you need.
- **Glitches that all stations share can become events,** and their residuals can be very small.
- **Close pairs of earthquakes on a long network in layers are often lost or mixed up,** as
  [measured below](#two-earthquakes-close-together).
- **An S that's under `short_window_s` behind its P** can't be picked at its start, and so counts in
  the P's peak.

### Aftershock sequences

These sequences come from hosts/c/aftershocks.c, with speeds up to 2% off. Times are for one core,
at 100 samples a second.

| Stations | Quakes a minute | Data | Quakes found | False events | Time in the library | Slowest poll |
|-:|-:|-:|-:|-:|-:|-:|
| 4 | 1 | 2 h | 87% | 0% | 0.3 s | 4 ms |
| 40 | 1 | 24 h | 96% | 0% | 63 s | 0.2 s |
| 12 | 6 | 2 h | 68% | 2.8% | 3.3 s | 55 ms |
| 40 | 6 | 30 min | 81% | 1.4% | 7.5 s | 0.3 s |
| 100 | 6 | 15 min | 85% | 0% | 11 s | 1.0 s |
| 12 | 30 | 20 min | 17% | 28% | 1.6 s | 49 ms |

A wave that's weaker than the coda it arrives in is missed. When picks come every few seconds at
every station, as in the last row, some fit together by chance, so raise `min_picks` and
`min_pairs`.

Those earthquakes are shallow and sharp, and every station has three channels. Others are harder.
- **Slow waves** have [their own table](#slow-earthquakes).
- **Deep sources leave picks unmatched.** At 180 to 250 km, with speeds up to 3% off, that was about
  a third of them. A second source with the same origin time and much the same ranges is refused.
- **Stations with no horizontal channels give rough origins.** With six of them and no others, a
  quarter of the origin times were over 1.5 s off, and the ranges with them. With twelve, 2 in 100
  were.

### How well earthquakes are located

These are 1,000 made-up recordings each, in the example crust, with every arrival moved at random by
an rms of 0.1 s. The grid is 20 stations over 130 by 60 km, and the coast is its five western ones.
Sources are 20 to 25 km deep. Distances are medians, and each pair is on the map and then in depth.

| Scene | Off by, km | Reported errors, km | Within them |
|-|-:|-:|-:|
| Under the grid | 0.15, 0.2 | 0.4, 0.8 | 98%, 99% |
| The same, with arrivals off by 0.2 s | 0.3, 0.5 | 0.8, 1.5 | 97%, 99% |
| 47 km offshore | 0.3, 0.8 | 0.8, 3.9 | 98%, 99% |
| The same, seen only from the coast | either side, 9 | 98, 21 | 100%, 99% |
| Three stations | 0.8, 0.6 | 2.1, 2.2 | 99%, 99% |
| The same, with arrivals off by 0.2 s | 1.5, 1.1 | 7.4, 8.3 | 93%, 95% |
| Offshore, **with no layers given** | 1.2, 6.4 | 1.1, 2.7 | 46%, 0% |

An event of 80 picks in four layers takes about 15 ms to locate, and up to 60 ms if its stations are
huddled together. One of 1,000 picks in 20 layers takes 0.7 s.

The search for the best fit isn't exhaustive. Among 10,200 made-up events, most on sparse, tiny or
straight networks, a far longer one found a sum of squares that was over 0.1% less for 10 of them,
and over 1% less for one.

### What the errors leave out

- **The crust may be wrong,** as in the last row. That includes dipping layers, slow ground under a
  station and, at long ranges, the Earth's curve. More stations shrink the errors, but not such a
  bias. In the aftershock sequences, each station's speed is up to 2% off. With 40 stations,
  epicenters were 0.4 km off on average, and only a quarter were within their error.
- **Picks may be off together,** as from a wrong clock or the late picks of a slow earthquake.
- **A pick may be of another wave or earthquake.** Every pick counts in full, so look at the
  residuals.
- **`pick_error_s` may be too low,** where an event has too few picks for its residuals to show it.
- **The source may be outside the region.** One that's above sea level is put at a depth of 0.

### Noise that isn't white

Noise in a narrow band swells and fades by chance, but it goes on ringing as it did. So **a small
rise in energy only triggers if the part of the motion that doesn't follow from the last two samples
rises too.** A rise of 4 times the ratio always triggers.

These are 8 hours each on 20 stations, at 100 samples a second, with no earthquake. Each channel has
its own band of 20 counts rms. A row gives the worst of bands around 2, 3, 6 and 12 Hz, with 0, 2, 5
or 10 counts of white noise added. A little white noise is worse than none.

| Noise | Events an hour | Unmatched picks an hour |
|-|-:|-:|
| A band 3 Hz wide | 0 | 82 |
| A band 1 Hz wide | 0.5 | 610 |
| A band 0.3 Hz wide | 12 | 1,200 |
| White, under a swell of 5,000 to 1,000,000 counts | 0 | 8 |

The swell is two sines of that size, at 0.18 and 0.22 Hz. Spot checks at 40 and 250 samples a second
gave events only for a band 0.3 Hz wide.

A small earthquake, whose P starts at 5 times the noise, was the only event and was located within
3 km in 200 of 200 runs, in bands 3 and 5 Hz wide. That fell to 98% in one of 1 Hz, and 65% in one
of 0.3 Hz. A wave that's slower than the noise is harder: one of 2 Hz, in noise of 10 Hz, was found
in 94% of runs at 3.3 times the noise, and 5% at twice the noise.

- **For a band under 1 Hz wide,** as from a machine, set `vertical_ratio` to 6 and
  `horizontal_ratio` to 4.5. The worst bands then gave no events, and the small earthquake was
  always found. A wave has to be about a quarter larger to be picked.
- **For a swell of over 5,000 counts,** or 250 times the noise, set `high_pass_hz` to 5. What the
  filter leaves of it makes no events, but it hides small earthquakes. At 20,000 counts, the small
  one was found in 7% of runs by default, and in all of them with that setting.

### Two earthquakes close together

A foreshock's S waves are often buried under the next earthquake's P, and its P picks then fit that
one's S picks. So **an S goes with the later of two P picks, unless that fits much worse** (see
NOTES.md). The foreshock gets its own event if enough of its S waves are picked.

These are 1,000 pairs of sharp earthquakes each, at one place and 1 to 8 s apart. One is lost if no
event has two thirds of its picks from it. An event is false if it's a repeat, or has that many from
neither. The foreshock is 10 to 50 times smaller, and alike means within 3 times either way. The
long networks and their sources are those of the next section, and the other sources are 5 to 50 km
deep.

| Network | Sizes | First lost | Second lost | Pairs with a false event |
|-|-|-:|-:|-:|
| 4 stations | Foreshock | 62% | 0% | 0% |
| | Alike | 6% | 65% | 6.5% |
| A grid of 20 | Foreshock | 6% | 0.2% | 0.4% |
| | Alike | 0% | 33% | 0.1% |
| Long, in layers | Foreshock | 33% | 27% | 62% |
| | Alike | 10% | 46% | 41% |
| The same, with no layers given | Foreshock | 32% | 26% | 66% |
| | Alike | 10% | 46% | 45% |

- **On a long network in layers, check close pairs by hand.** Grouping times each wave by one speed,
  so the wrong pairing often fits far better there than the right one.
- **A second earthquake is mostly lost because it isn't picked,** in the first one's coda. One
  that's 10 to 50 times smaller than the first was always lost, and never cost the first its event.
- **Under 1 s after a foreshock,** the large one had no event within 3 km, 5 km in depth and 0.5 s
  in 3% of runs on four stations, and 6% on the grid.

### Repeats in a layered crust

Grouping times each wave by one speed. On a long network, no one source may then fit both the near
stations and the far ones, and the picks that an event leaves can make a second. **If the picker is
given layers, it drops an event when one source in them suits both it and an earlier event** (see
NOTES.md). Its picks come out unmatched. The layers never add, change or delay an event.

This is how many in 1,000 earthquakes were listed more than once, from 2,000 or 3,000 made-up ones
in each row, or 1,000 where `min_pairs` is 0. Unless a row says otherwise, they're sharp, 0 to
120 km deep in the example crust, and seen by all of 22 to 30 stations along 310 to 440 km, as in
tests/layered.tests.

| Scene | With layers | Without |
|-|-:|-:|
| As above | 0 | 35 |
| Tops up to 10% off, speeds 2% by layer and 1% by station, and arrivals by 0.1 s | 0 | 44 |
| Crusts and networks drawn at random | 0.7 | 63 |
| `min_pairs` of 0, on a network of 670 km | 1 | 271 |
| `min_pairs` of 0, with no horizontal channels | 18 | 350 |
| Two such earthquakes, within 30 s of each other | 42 | 108 |

- **A repeat gets through** if the first event is badly bent, by a pick of the wrong phase or by
  another earthquake's picks, or if the repeat has too many of those itself.
- **The event that's decided first is the one that stays.** It's located from its own picks, though
  the repeat's may be nearer. If a shallow earthquake's are all from far stations, a crust as wrong
  as the second row's can put it over 15 km too deep.
- **A separate earthquake can be taken for a repeat,** mostly where grouping has already mixed up
  the two. That lost 1 in 2,000 in the last row, and 1 in 200 where both were at one place and under
  9 s apart. The aftershock sequences lost none, when they were run in the example crust.

### Slow earthquakes

A large earthquake can build up over seconds, and a recording can't always tell a growing wave from
a new one. Two rules keep it to one event. Its picks may be late or unmatched, and its origin rough.

- **A station picks no second P in a surge.** That's shaking which has grown past its own start. It
  lasts until it fades, or for a minute at most. A P that's 4 times as large as the shaking is still
  picked, and after the first `long_window_s`, so is one that's 2.5 times as large.
- **No second event comes right on top of a rough one.** If an event's picks fit poorly, another is
  refused when most of its P picks come within 2 s (4 times `tolerance_s`) of that one's P wave.

These are 1,000 runs each, with waves like those in helpers/banded.tests. Unless a row says
otherwise, the P builds up for 6 s and the S for 12 s, both fade over 12 s, and there are 20
stations on a grid.

| Scene | No event | Reported again | Origin off, on average |
|-|-:|-:|-:|
| As above | 0 | 0 | 0.7 s |
| Half that build-up | 0 | 0 | 0.5 s |
| Twice that build-up | 0 | 8 | 0.4 s |
| 4 stations at random | 2 | 0 | 2.1 s |
| 8 stations at random | 0 | 13 | 1.3 s |
| 30 stations, along 550 km | 0 | 6 | 0.4 s |
| A P that peaks at 3.6 times the noise | 0 | 14 | 2.1 s |
| A P that peaks at 2.4 times the noise | 0 | 85 | 3.4 s |

With few stations, an origin can be over 10 s off. The rules also cost aftershocks at the start of a
slow earthquake. A sharp one of the same size was hardly ever found 5 s after it began, and was
found in 20% of runs at 10 s, 98% at 15 s, and all of them at 25 s. Slower motion is harder: with
waves of 2 Hz, the first row's earthquake was reported again in 13 of 200 runs.

### Stations that are out of range

A strong earthquake can be picked beyond `max_range_km`. Its waves are followed **out to 2.5 times
that range** (375 km by default), and their picks there come out unmatched. They don't move its
event or make a second one. Ranges are rough, so a station within about 10 km of `max_range_km` may
be in the event or unmatched. Farther than waves are followed, picks are treated like any others.
They can then make a false event if `min_pairs` is 0. Raising `max_range_km` helps with that on a
very long network, but a much larger one loses earthquakes.

**A pick that suits two earthquakes goes to the one that's reported first.** At a station that's out
of that one's range, it comes out unmatched. Most earthquakes never reach such a station, though, so
if only the P or only the S is on time at its site, a nearer earthquake may still have it (see
NOTES.md).

Timing can't always tell whose a pick is. On made-up long networks, about 3 in 10,000 small
earthquakes were lost or damaged by a bigger one's far arrivals, and 1 in 100,000 lone ones were
lost. There are three known causes, which grouping/long_network.tests tells from any new one:
- A few stations can't say which way a source lies, so it's put among others that didn't see it.
- An event takes a stray or another earthquake's pick, and is bent by it.
- A chance fit of two earthquakes' picks is put far away, and takes some as its far arrivals.

## Working on the code

The library is written in Stet. quakepick.stet has the calls, and takes each pick through these
stages.

- **picking/ marks the arrivals.** Each channel is high-pass filtered. A rise of short-term over
  long-term energy triggers, unless it's only noise that swells. Akaike's criterion places the
  onset. After a P, the horizontal channels are watched for the S. The long window restarts at each
  onset, so picking goes on in a coda. A wave that's still building up isn't picked again. A meter
  follows each picked wave for its peak.
- **grouping/ makes the events.** For the oldest pick, a search finds the source that explains the
  most other picks. A better source for any of its P picks goes first, and so does one that pairs
  its S picks with later P picks. Each earthquake leaves a wake, which keeps its other arrivals from
  making a second event.
- **locating/ places them.** Descents from many starts at every depth look for an event's best fit.
  The errors come from walking outward until the fit is too poor. With layers, the event is then
  compared with those of the last few minutes, and dropped if it repeats one.
- **outbox.stet reports them.** Picks are grouped and located without their peaks. They get them on
  the way out, and wait there if their waves are still being measured.

A module's own tests are beside it, and tests/ has those of the whole library. helpers/ has what
they share: networks, made-up recordings, ways to replay those, and the slow models. The scripts in
test/ run the C programs, including this page's example. [NOTES.md](NOTES.md) has the rules that a
change has to keep. A change has to pass `stet prove --thorough`, and then `stet test --thorough
--scripts`.
