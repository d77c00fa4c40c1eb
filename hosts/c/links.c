#include "links.h"

#include <math.h>
#include <stdlib.h>

enum { CHANNELS = 3, NOISE_COUNTS = 20, LONGEST_SHAKING_S = 90 };

static const double KM_PER_DEGREE = 111.195;

enum { LAYER_COUNT = 4 };

static const quakepick_Layer LAYERS[LAYER_COUNT] = {
    {.top_km = 0, .p_speed_km_s = 5.5, .s_speed_km_s = 3.2},
    {.top_km = 10, .p_speed_km_s = 6.3, .s_speed_km_s = 3.6},
    {.top_km = 30, .p_speed_km_s = 7.0, .s_speed_km_s = 4.0},
    {.top_km = 45, .p_speed_km_s = 8.0, .s_speed_km_s = 4.5},
};

typedef struct {
  double east_km, north_km;
  double slowness_factor;  // The crust isn't quite what the picker assumes.
  double ringing[CHANNELS][2];
  int oldest_quake;
} Ground;

struct Links {
  quakepick_Station stations[MAX_STATIONS];
  Ground ground[MAX_STATIONS];
  int station_count;
  const Quake *quakes;
  int quake_count;
  bool is_layered;
  uint64_t random;
  int32_t counts[CHANNELS][RATE_HZ];
};

double uniform(uint64_t *state) {
  *state = *state * UINT64_C(6364136223846793005) + UINT64_C(1442695040888963407);
  return (double)(*state >> 11) / 0x1p53;
}

// Close enough to a normal distribution, and much quicker.
static double normal(uint64_t *state) {
  double sum = 0;
  for (int draw = 0; draw < 3; draw++) sum += uniform(state);
  return 2 * (sum - 1.5);
}

Links *links_open(int station_count, const Quake *quakes, int quake_count) {
  Links *links = calloc(1, sizeof *links);
  if (!links || station_count > MAX_STATIONS) abort();
  links->station_count = station_count;
  links->quakes = quakes;
  links->quake_count = quake_count;

  // A spiral, with about 20 km between neighbors.
  for (int station = 0; station < station_count; station++) {
    Ground *ground = &links->ground[station];
    double radius_km = 12 * sqrt(station + 0.5);
    ground->east_km = radius_km * cos(2.4 * station);
    ground->north_km = radius_km * sin(2.4 * station);
    ground->slowness_factor = 0.98 + 0.04 * uniform(&links->random);

    double latitude = -31.6 + ground->north_km / KM_PER_DEGREE;
    links->stations[station] = (quakepick_Station){
        .latitude_deg = latitude,
        .longitude_deg = -71.2 + ground->east_km / (KM_PER_DEGREE * cos(latitude * M_PI / 180)),
        .elevation_m = 0,
        .rate_hz = RATE_HZ,
    };
  }

  return links;
}

void links_close(Links *links) { free(links); }

quakepick_LayerSlice links_use_layers(Links *links) {
  links->is_layered = true;
  return (quakepick_LayerSlice){LAYERS, LAYER_COUNT};
}

quakepick_StationSlice links_stations(const Links *links) {
  return (quakepick_StationSlice){links->stations, (size_t)links->station_count};
}

double links_range_km(const Links *links, const Quake *quake, int station) {
  const Ground *ground = &links->ground[station];
  double across_km = hypot(ground->east_km - quake->east_km, ground->north_km - quake->north_km);
  return hypot(across_km, quake->depth_km);
}

double links_miss_km(const Quake *quake, double latitude_deg, double longitude_deg) {
  double east_km = (longitude_deg + 71.2) * KM_PER_DEGREE * cos(latitude_deg * M_PI / 180);
  return hypot(east_km - quake->east_km, (latitude_deg + 31.6) * KM_PER_DEGREE - quake->north_km);
}

static double slowness_in(int layer, quakepick_Phase phase) {
  return 1 / (phase == quakepick_Phase_p ? LAYERS[layer].p_speed_km_s : LAYERS[layer].s_speed_km_s);
}

// The quickest path that goes no deeper than this layer. It aims a ray through the layers, and runs
// along the deepest one's top for any distance that the ray can't cover.
static double path_s(double across_km, double depth_km, int deepest, quakepick_Phase phase) {
  double floor_km = fmax(depth_km, LAYERS[deepest].top_km);
  double low = 0, high = slowness_in(deepest, phase), time_s = 0;
  for (int halving = 0; halving < 20; halving++) {
    double level = (low + high) / 2, reached_km = 0;
    time_s = level * across_km;
    for (int layer = 0; layer <= deepest; layer++) {
      double top_km = LAYERS[layer].top_km;
      double bottom_km = layer < deepest ? LAYERS[layer + 1].top_km : floor_km;
      double down_and_up_km = fmax(bottom_km - fmax(top_km, depth_km), 0) + bottom_km - top_km;
      double upright = sqrt(pow(slowness_in(layer, phase), 2) - level * level);
      reached_km += down_and_up_km * level / upright;
      time_s += down_and_up_km * upright;
    }

    *(reached_km < across_km ? &low : &high) = level;
  }

  return time_s;
}

static double layered_travel_s(double range_km, double depth_km, quakepick_Phase phase) {
  double across_km = sqrt(range_km * range_km - depth_km * depth_km), quickest_s = INFINITY;
  for (int layer = LAYER_COUNT - 1; layer >= 0; layer--) {
    quickest_s = fmin(quickest_s, path_s(across_km, depth_km, layer, phase));
    if (LAYERS[layer].top_km <= depth_km) break;
  }

  return quickest_s;
}

double links_arrival_s(const Links *links, const Quake *quake, int station, quakepick_Phase phase) {
  double range_km = links_range_km(links, quake, station);
  double travel_s = links->is_layered ? layered_travel_s(range_km, quake->depth_km, phase)
                                      : range_km / (phase == quakepick_Phase_p ? 6.0 : 3.5);
  return quake->time_s + travel_s * links->ground[station].slowness_factor;
}

// A wave builds up over a few samples, and then dies away.
static void add_wave(double energy[CHANNELS][RATE_HZ], double age_s, double amplitude,
                     quakepick_Phase phase) {
  static const double shares[2][CHANNELS] = {{1.0, 0.45, 0.35}, {1.0, 3.0, 2.5}};
  if (age_s < -1) return;

  for (int at = 0; at < RATE_HZ; at++) {
    double since_s = age_s + (double)at / RATE_HZ;
    if (since_s < 0) continue;
    double envelope = amplitude * fmin(since_s / 0.03, 1) * exp(-since_s / 1.5);
    if (envelope < 0.01 && since_s > 1) return;
    for (int channel = 0; channel < CHANNELS; channel++) {
      energy[channel][at] += pow(envelope * shares[phase][channel], 2);
    }
  }
}

quakepick_Block links_read(Links *links, int station, int second) {
  Ground *ground = &links->ground[station];
  double energy[CHANNELS][RATE_HZ] = {{0}};
  for (int number = ground->oldest_quake; number < links->quake_count; number++) {
    const Quake *quake = &links->quakes[number];
    if (quake->time_s > second + 1) break;
    if (quake->time_s < second - LONGEST_SHAKING_S) ground->oldest_quake = number + 1;

    double amplitude = quake->size * pow(30 / links_range_km(links, quake, station), 1.5);
    for (quakepick_Phase phase = quakepick_Phase_p; phase <= quakepick_Phase_s; phase++) {
      add_wave(energy, second - links_arrival_s(links, quake, station, phase), amplitude, phase);
    }
  }

  // Noise and waves ring at about 10 Hz, on top of the sensor's offset and the ocean swell.
  for (int at = 0; at < RATE_HZ; at++) {
    double swell = 500 * sin(station + second + (double)at / RATE_HZ);
    for (int channel = 0; channel < CHANNELS; channel++) {
      double *ringing = ground->ringing[channel];
      double kick = NOISE_COUNTS * sqrt(1 + energy[channel][at]) * normal(&links->random);
      double motion = kick + 0.9 * ringing[0] - 0.4 * ringing[1];
      ringing[1] = ringing[0];
      ringing[0] = motion;
      links->counts[channel][at] = (int32_t)lrint(5000.0 * (station - channel) + swell + motion);
    }
  }

  return (quakepick_Block){
      .station = station,
      .start_us = START_US + second * SECOND_US,
      .vertical = {links->counts[0], RATE_HZ},
      .north = {links->counts[1], RATE_HZ},
      .east = {links->counts[2], RATE_HZ},
  };
}
