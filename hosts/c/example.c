#include <math.h>
#include <stdio.h>

#include "quakepick.h"

enum { STATIONS = 4, RATE_HZ = 100 };

// Each has a latitude, a longitude, an elevation in meters and a sample rate.
static const quakepick_Station stations[STATIONS] = {
    {-31.4, -71.2, 0, RATE_HZ}, {-31.6, -70.9, 0, RATE_HZ},
    {-31.9, -71.2, 0, RATE_HZ}, {-31.6, -71.6, 0, RATE_HZ},
};

// This stands in for a station's link. It gives noise, and a wave from an earthquake at 20 s.
static void record(int32_t *samples, int station, int second, double speed_km_s) {
  static const double range_km[STATIONS] = {37.3, 41.3, 44.9, 48.3};
  static uint32_t noise;
  for (int at = 0; at < RATE_HZ; at++) {
    double age_s = fmax(second + (double)at / RATE_HZ - 20 - range_km[station] / speed_km_s, 0);
    noise = noise * 1664525 + 1013904223;
    samples[at] = (int32_t)((noise >> 26) + 5000 * exp(-age_s) * sin(60 * age_s));
  }
}

static void print_and_free(quakepick_Report report) {
  for (size_t at = 0; at < report.events.size; at++) {
    const quakepick_Event *event = &report.events.data[at];
    printf("An earthquake at %.0f s has %zu picks.\n", event->origin_us / 1e6, event->picks.size);
    if (!event->location.is_some) continue;

    const quakepick_Hypocenter *source = &event->location.value;
    printf("It was %.0f km under %.2f, %.2f.\n", source->depth_km, source->latitude_deg,
           source->longitude_deg);
  }

  quakepick_drop_Report(&report);
}

int main(void) {
  quakepick_Settings settings = quakepick_default_settings();
  quakepick_PickerOrBadSetting made =
      quakepick_Picker_new((quakepick_StationSlice){stations, STATIONS}, &settings);
  if (made.kind != quakepick_PickerOrBadSetting_ok) {
    fprintf(stderr, "%.*s\n", (int)made.failed.message.size, made.failed.message.data);
    quakepick_drop_BadSetting(&made.failed);
    return 1;
  }

  quakepick_Picker picker = made.ok;
  for (int second = 0; second < 120; second++) {
    int64_t start_us = second * INT64_C(1000000), now_us = start_us + 1000000;
    for (int station = 0; station < STATIONS; station++) {
      int32_t vertical[RATE_HZ], north[RATE_HZ], east[RATE_HZ];
      record(vertical, station, second, 6.0);
      record(north, station, second, 3.5);
      record(east, station, second, 3.5);

      quakepick_Block block = {
          station, start_us, {vertical, RATE_HZ}, {north, RATE_HZ}, {east, RATE_HZ}};
      quakepick_IntOrRefusal pushed = quakepick_Picker_push(&picker, &block, now_us);
      if (pushed.kind != quakepick_IntOrRefusal_ok) {
        quakepick_Str why = quakepick_Refusal_message(pushed.failed);
        fprintf(stderr, "station %d: %.*s\n", station, (int)why.size, why.data);
      }
    }

    print_and_free(quakepick_Picker_poll(&picker, now_us));
  }

  print_and_free(quakepick_Picker_finish((quakepick_PickerTaken){&picker}));
  return 0;
}
