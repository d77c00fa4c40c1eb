// Stands in for a daemon's station links, with made-up recordings of a network near Illapel.
#ifndef LINKS_H
#define LINKS_H

#include "quakepick.h"

enum { RATE_HZ = 100, MAX_STATIONS = 128 };

#define SECOND_US INT64_C(1000000)
#define START_US (INT64_C(1798761600) * SECOND_US)  // 2027-01-01T00:00:00Z

// Times count from START_US, and positions from the middle of the network.
typedef struct {
  double time_s, east_km, north_km, depth_km;
  double size;  // The P wave's amplitude at 30 km, as a multiple of the noise.
} Quake;

typedef struct Links Links;

// The quakes have to be in order of time, and to outlive the links.
Links *links_open(int station_count, const Quake *quakes, int quake_count);
void links_close(Links *links);

// From now on, waves go through README.md's four layers, which it returns. Otherwise there's one
// layer, with the default settings' speeds.
quakepick_LayerSlice links_use_layers(Links *links);

quakepick_StationSlice links_stations(const Links *links);

// One second of a station's motion, valid until the next read. A station's seconds go in order.
quakepick_Block links_read(Links *links, int station, int second);

// The truth, for tests to compare with.
double links_range_km(const Links *links, const Quake *quake, int station);
double links_miss_km(const Quake *quake, double latitude_deg, double longitude_deg);  // On the map.
double links_arrival_s(const Links *links, const Quake *quake, int station, quakepick_Phase phase);

// A number from 0 to 1, in a series that's the same on every machine.
double uniform(uint64_t *state);

#endif
