// Runs a made-up aftershock sequence through the library, and scores its events against the truth.
//
//   aftershocks STATIONS MINUTES QUAKES_PER_MINUTE MIN_FOUND_PERCENT MAX_FALSE_PERCENT [layered]
//
// With `layered`, the waves go through four layers, and the picker is given them.

#include <assert.h>
#include <math.h>
#include <stdio.h>
#include <stdlib.h>
#include <string.h>
#include <time.h>

#include "links.h"

typedef struct {
  Links *links;
  const Quake *quakes;
  int quake_count;
  bool *is_found;
  int seconds;
  bool *is_reported;  // For each station, one for each tenth of a second.
  int events, false_events, repeats, picks, wrong_picks, unmatched, ranges, wrong_ranges;
  int located, within_on_map, within_in_depth;
  double off_on_map_km, off_in_depth_km;  // Summed over the located events.
} Score;

// The quakes strike at random in a zone 60 km wide, and each tenfold size is a tenth as common.
static Quake *make_sequence(int seconds, double per_minute, int *count) {
  uint64_t random = 2015;
  Quake *quakes = NULL;
  *count = 0;
  for (double time_s = 10; time_s < seconds - 40; time_s -= 60 / per_minute * log(uniform(&random))) {
    quakes = realloc(quakes, (size_t)(*count + 1) * sizeof *quakes);
    assert(quakes);
    Quake *quake = &quakes[(*count)++];
    quake->time_s = time_s;
    quake->east_km = 60 * uniform(&random) - 40;
    quake->north_km = 60 * uniform(&random) - 30;
    quake->depth_km = 5 + 35 * uniform(&random);
    quake->size = 6 / uniform(&random);
  }

  return quakes;
}

static double seconds_of(int64_t time_us) { return (double)(time_us - START_US) / SECOND_US; }

// The links have no gaps here, so a sample's number gives its time.
static void check_pick(Score *score, const quakepick_Pick *pick) {
  assert(pick->time_us == START_US + pick->sample * SECOND_US / RATE_HZ);
  bool *is_reported = &score->is_reported[pick->station * score->seconds * 10 + pick->sample / 10];
  assert(!*is_reported);
  *is_reported = true;
}

static int picks_from(const Score *score, const quakepick_Event *event, const Quake *quake) {
  int count = 0;
  for (size_t at = 0; at < event->picks.size; at++) {
    const quakepick_Pick *pick = &event->picks.data[at];
    double arrival_s = links_arrival_s(score->links, quake, (int)pick->station, pick->phase);
    count += fabs(seconds_of(pick->time_us) - arrival_s) < 0.3;
  }

  return count;
}

static void score_location(Score *score, const quakepick_Hypocenter *location, const Quake *quake) {
  double on_map_km = links_miss_km(quake, location->latitude_deg, location->longitude_deg);
  double in_depth_km = fabs(location->depth_km - quake->depth_km);
  score->located++;
  score->off_on_map_km += on_map_km;
  score->off_in_depth_km += in_depth_km;
  score->within_on_map += on_map_km <= location->horizontal_error_km;
  score->within_in_depth += in_depth_km <= location->depth_error_km;
}

// An event is true if two thirds of its picks are from one quake that no other event has claimed.
static void score_event(Score *score, const quakepick_Event *event) {
  int size = (int)event->picks.size, best = 0, most = 0;
  for (int at = 0; at < size; at++) check_pick(score, &event->picks.data[at]);
  for (int number = 0; number < score->quake_count; number++) {
    if (fabs(score->quakes[number].time_s - seconds_of(event->origin_us)) > 60) continue;
    int count = picks_from(score, event, &score->quakes[number]);
    if (count > most) best = number, most = count;
  }

  score->events++;
  if (3 * most < 2 * size || score->is_found[best]) {
    score->false_events++;
    score->repeats += 3 * most >= 2 * size;
    return;
  }

  score->is_found[best] = true;
  assert(event->location.is_some);
  score_location(score, &event->location.value, &score->quakes[best]);
  score->picks += size;
  score->wrong_picks += size - most;
  for (size_t at = 0; at < event->ranges.size; at++) {
    const quakepick_Range *range = &event->ranges.data[at];
    double true_km = links_range_km(score->links, &score->quakes[best], (int)range->station);
    score->ranges++;
    score->wrong_ranges += fabs(range->km - true_km) > 2 + 0.1 * true_km;
  }
}

static void score_and_free(Score *score, quakepick_Report report) {
  for (size_t at = 0; at < report.events.size; at++) score_event(score, &report.events.data[at]);
  for (size_t at = 0; at < report.unmatched.size; at++) check_pick(score, &report.unmatched.data[at]);
  score->unmatched += (int)report.unmatched.size;
  quakepick_drop_Report(&report);
}

static double cpu_s(void) { return (double)clock() / CLOCKS_PER_SEC; }

static void run(Score *score, int stations, quakepick_LayerSlice layers) {
  quakepick_Settings settings = quakepick_default_settings();
  quakepick_PickerOrBadSetting made =
      quakepick_Picker_with_crust(links_stations(score->links), &settings, layers);
  assert(made.kind == quakepick_PickerOrBadSetting_ok);

  double pushing_s = 0, polling_s = 0, slowest_poll_s = 0;
  for (int second = 0; second < score->seconds; second++) {
    int64_t now_us = START_US + (second + 1) * SECOND_US;
    for (int station = 0; station < stations; station++) {
      quakepick_Block block = links_read(score->links, station, second);
      double before_s = cpu_s();
      quakepick_IntOrRefusal pushed = quakepick_Picker_push(&made.ok, &block, now_us);
      pushing_s += cpu_s() - before_s;
      assert(pushed.kind == quakepick_IntOrRefusal_ok && pushed.ok == (int64_t)second * RATE_HZ);
    }

    double before_s = cpu_s();
    quakepick_Report report = quakepick_Picker_poll(&made.ok, now_us);
    double took_s = cpu_s() - before_s;
    polling_s += took_s;
    slowest_poll_s = fmax(slowest_poll_s, took_s);
    score_and_free(score, report);
  }

  score_and_free(score, quakepick_Picker_finish((quakepick_PickerTaken){&made.ok}));
  printf("%.1f s in push, %.1f s in poll, slowest poll %.0f ms\n", pushing_s, polling_s,
         1000 * slowest_poll_s);
}

int main(int argc, char **argv) {
  bool is_layered = argc == 7 && strcmp(argv[6], "layered") == 0;
  if (argc != 6 && !is_layered) {
    fputs("usage: aftershocks STATIONS MINUTES QUAKES_PER_MINUTE MIN_FOUND_PERCENT MAX_FALSE_PERCENT "
          "[layered]\n",
          stderr);
    return 2;
  }

  int stations = atoi(argv[1]);
  Score score = {.seconds = 60 * atoi(argv[2])};
  Quake *quakes = make_sequence(score.seconds, atof(argv[3]), &score.quake_count);
  score.quakes = quakes;
  score.links = links_open(stations, quakes, score.quake_count);
  score.is_found = calloc((size_t)score.quake_count, sizeof(bool));
  score.is_reported = calloc((size_t)stations * (size_t)score.seconds * 10, sizeof(bool));
  assert(score.is_found && score.is_reported);

  run(&score, stations, is_layered ? links_use_layers(score.links) : (quakepick_LayerSlice){NULL, 0});

  double found_percent = 100.0 * (score.events - score.false_events) / score.quake_count;
  double false_percent = 100.0 * score.false_events / score.events;
  printf("%d quakes, %.1f%% found; %d events, %.1f%% false (%d repeats)\n", score.quake_count,
         found_percent, score.events, false_percent, score.repeats);
  printf("in true events, %d of %d picks and %d of %d ranges are off; %d picks unmatched\n",
         score.wrong_picks, score.picks, score.wrong_ranges, score.ranges, score.unmatched);
  printf("locations are %.1f km off on the map and %.1f km in depth, on average; "
         "%.0f%% and %.0f%% are within their errors\n",
         score.off_on_map_km / score.located, score.off_in_depth_km / score.located,
         100.0 * score.within_on_map / score.located, 100.0 * score.within_in_depth / score.located);

  links_close(score.links);
  free(score.is_reported);
  free(score.is_found);
  free(quakes);

  bool is_accurate = 20 * score.wrong_picks <= score.picks && 20 * score.wrong_ranges <= score.ranges;
  is_accurate &= score.off_on_map_km <= 2 * score.located && score.off_in_depth_km <= 2 * score.located;
  return is_accurate && found_percent >= atof(argv[4]) && false_percent <= atof(argv[5]) ? 0 : 1;
}
