// A small daemon. It pushes three minutes of motion from four stations, and prints what comes out.

#include <inttypes.h>
#include <stdio.h>

#include "links.h"
#include "quakepick.h"

static double seconds(int64_t time_us) { return (double)(time_us - START_US) / SECOND_US; }

static void print_pick(const quakepick_Pick *pick) {
  printf("%c at station %" PRId64 ", sample %" PRId64 ", %.2f s, peak %" PRId64 "\n",
         pick->phase == quakepick_Phase_p ? 'P' : 'S', pick->station, pick->sample,
         seconds(pick->time_us), pick->peak);
}

static void print_location(const quakepick_Hypocenter *location) {
  printf("  located at %.3f, %.3f, %.1f km deep, at %.2f s\n", location->latitude_deg,
         location->longitude_deg, location->depth_km, seconds(location->origin_us));
  printf("  within %.1f km on the map and %.1f km in depth, rms %.2f s, gap %.0f degrees\n",
         location->horizontal_error_km, location->depth_error_km, location->rms_s,
         location->gap_deg);
}

static void print_event(const quakepick_Event *event) {
  printf("event at %.1f s\n", seconds(event->origin_us));
  if (event->location.is_some) {
    print_location(&event->location.value);
  } else {
    puts("  not located");
  }

  for (size_t at = 0; at < event->picks.size; at++) {
    printf("  ");
    print_pick(&event->picks.data[at]);
  }

  for (size_t at = 0; at < event->ranges.size; at++) {
    const quakepick_Range *range = &event->ranges.data[at];
    printf("  about %.0f km from station %" PRId64 "\n", range->km, range->station);
  }
}

static void print_and_free(quakepick_Report report) {
  for (size_t at = 0; at < report.events.size; at++) print_event(&report.events.data[at]);
  for (size_t at = 0; at < report.unmatched.size; at++) {
    printf("unmatched ");
    print_pick(&report.unmatched.data[at]);
  }

  quakepick_drop_Report(&report);
}

int main(void) {
  enum { STATIONS = 4 };
  static const Quake quakes[] = {
      {.time_s = 20, .east_km = -10, .north_km = 5, .depth_km = 25, .size = 20},
      {.time_s = 30, .east_km = 8, .north_km = -4, .depth_km = 15, .size = 40},
      {.time_s = 70, .east_km = 8.5, .north_km = 0, .depth_km = 0.2, .size = 0.03},  // A rockfall.
  };
  Links *links = links_open(STATIONS, quakes, 3);

  static const quakepick_Layer layers[] = {
      {.top_km = 0, .p_speed_km_s = 6.0, .s_speed_km_s = 3.5},
      {.top_km = 45, .p_speed_km_s = 8.0, .s_speed_km_s = 4.5},
  };
  quakepick_LayerSlice crust = {layers, sizeof layers / sizeof *layers};
  quakepick_Settings settings = quakepick_default_settings();
  quakepick_PickerOrBadSetting made =
      quakepick_Picker_with_crust(links_stations(links), &settings, crust);
  if (made.kind != quakepick_PickerOrBadSetting_ok) {
    fprintf(stderr, "%.*s\n", (int)made.failed.message.size, made.failed.message.data);
    quakepick_drop_BadSetting(&made.failed);
    links_close(links);
    return 1;
  }

  quakepick_Picker picker = made.ok;
  for (int second = 0; second < 180; second++) {
    int64_t now_us = START_US + (second + 1) * SECOND_US;
    for (int station = 0; station < STATIONS; station++) {
      if (station == 2 && second >= 100 && second < 110) continue;  // Its link is down.

      quakepick_Block block = links_read(links, station, second);
      quakepick_IntOrRefusal pushed = quakepick_Picker_push(&picker, &block, now_us);
      if (pushed.kind != quakepick_IntOrRefusal_ok) {
        quakepick_Str why = quakepick_Refusal_message(pushed.failed);
        fprintf(stderr, "station %d: %.*s\n", station, (int)why.size, why.data);
      }
    }

    print_and_free(quakepick_Picker_poll(&picker, now_us));
  }

  print_and_free(quakepick_Picker_finish((quakepick_PickerTaken){&picker}));
  links_close(links);
  return 0;
}
