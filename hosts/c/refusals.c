// Gives the library the bad input that a daemon might, and expects an answer instead of a crash.

#include <assert.h>
#include <math.h>
#include <string.h>

#include "links.h"

static void expect_not_made(quakepick_PickerOrBadSetting made, const char *message) {
  assert(made.kind == quakepick_PickerOrBadSetting_failed);
  assert(made.failed.message.size == strlen(message));
  assert(memcmp(made.failed.message.data, message, strlen(message)) == 0);
  quakepick_drop_BadSetting(&made.failed);
}

static void test_bad_setup(const Links *links) {
  quakepick_Settings settings = quakepick_default_settings();
  quakepick_Station unset = {0};
  expect_not_made(quakepick_Picker_new((quakepick_StationSlice){&unset, 1}, &settings),
                  "station 0's rate_hz is 0, and has to be from 40 to 100000");

  quakepick_Layer sunken = {.top_km = 1, .p_speed_km_s = 6, .s_speed_km_s = 3.5};
  quakepick_LayerSlice crust = {&sunken, 1};
  expect_not_made(quakepick_Picker_with_crust(links_stations(links), &settings, crust),
                  "layer 0's top_km is 1, and has to be 0");

  settings.peak_window_s = 10.1;
  expect_not_made(quakepick_Picker_new(links_stations(links), &settings),
                  "peak_window_s is 10.1, and has to be from 0.1 to 10");

  settings.speed_error = NAN;
  expect_not_made(quakepick_Picker_new(links_stations(links), &settings),
                  "speed_error is NaN, and has to be from 0 to 0.5");
}

static void expect_refused(quakepick_Picker *picker, quakepick_Block block, quakepick_Refusal why) {
  quakepick_IntOrRefusal pushed = quakepick_Picker_push(picker, &block, START_US);
  assert(pushed.kind == quakepick_IntOrRefusal_failed && pushed.failed == why);
  assert(quakepick_Refusal_message(why).size > 0);
}

static void expect_taken(quakepick_Picker *picker, quakepick_Block block, int64_t first_sample) {
  quakepick_IntOrRefusal pushed = quakepick_Picker_push(picker, &block, START_US);
  assert(pushed.kind == quakepick_IntOrRefusal_ok && pushed.ok == first_sample);
}

static void test_bad_blocks(Links *links) {
  quakepick_Settings settings = quakepick_default_settings();
  quakepick_PickerOrBadSetting made = quakepick_Picker_new(links_stations(links), &settings);
  assert(made.kind == quakepick_PickerOrBadSetting_ok);
  quakepick_Picker *picker = &made.ok;

  quakepick_Block good = links_read(links, 0, 0), bad;
  expect_taken(picker, (quakepick_Block){.start_us = START_US}, 0);  // It's empty, with null pointers.
  expect_taken(picker, good, 0);
  expect_refused(picker, good, quakepick_Refusal_overlaps);

  good = links_read(links, 0, 1);
  bad = good, bad.station = -1;
  expect_refused(picker, bad, quakepick_Refusal_unknown_station);
  bad = good, bad.east.size--;
  expect_refused(picker, bad, quakepick_Refusal_uneven_channels);
  bad = good, bad.start_us = INT64_MAX;
  expect_refused(picker, bad, quakepick_Refusal_impossible_time);
  bad = good, bad.start_us += 3600 * SECOND_US;
  expect_refused(picker, bad, quakepick_Refusal_in_the_future);

  expect_taken(picker, good, RATE_HZ);
  quakepick_drop_Picker(picker);
}

int main(void) {
  Links *links = links_open(3, NULL, 0);
  test_bad_setup(links);
  test_bad_blocks(links);
  links_close(links);
  return 0;
}
