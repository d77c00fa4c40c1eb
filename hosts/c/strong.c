// A strong earthquake to the west of 100 stations, many of them out of range, gives one event.

#include <assert.h>
#include <math.h>
#include <stdio.h>

#include "links.h"

enum { STATIONS = 100, SECONDS = 120 };

static bool gives_one_event(double west_km) {
  Quake quake = {.time_s = 20, .east_km = -west_km, .depth_km = 25, .size = 200};
  Links *links = links_open(STATIONS, &quake, 1);
  quakepick_Settings settings = quakepick_default_settings();
  quakepick_PickerOrBadSetting made = quakepick_Picker_new(links_stations(links), &settings);
  assert(made.kind == quakepick_PickerOrBadSetting_ok);

  for (int second = 0; second < SECONDS; second++) {
    int64_t now_us = START_US + (second + 1) * SECOND_US;
    for (int station = 0; station < STATIONS; station++) {
      quakepick_Block block = links_read(links, station, second);
      quakepick_IntOrRefusal pushed = quakepick_Picker_push(&made.ok, &block, now_us);
      assert(pushed.kind == quakepick_IntOrRefusal_ok);
    }
  }

  quakepick_Report report = quakepick_Picker_finish((quakepick_PickerTaken){&made.ok});
  bool is_right = report.events.size == 1;
  for (size_t at = 0; at < report.events.size; at++) {
    const quakepick_Event *event = &report.events.data[at];
    double origin_s = (double)(event->origin_us - START_US) / SECOND_US;
    printf("%.0f km west: event at %.1f s, with %zu picks\n", west_km, origin_s, event->picks.size);
    is_right &= fabs(origin_s - quake.time_s) < 0.5;
  }

  quakepick_drop_Report(&report);
  links_close(links);
  return is_right;
}

int main(void) {
  static const double west_km[] = {60, 90, 110, 130};
  bool is_right = true;
  for (size_t at = 0; at < sizeof west_km / sizeof *west_km; at++) {
    is_right &= gives_one_event(west_km[at]);
  }

  return is_right ? 0 : 1;
}
