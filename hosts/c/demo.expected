event at 19.9 s
  located at -31.552, -71.304, 24.4 km deep, at 20.08 s
  within 1.3 km on the map and 1.6 km in depth, rms 0.05 s, gap 194 degrees
  P at station 1, sample 2419, 24.19 s, peak 991
  P at station 0, sample 2519, 25.19 s, peak 955
  P at station 3, sample 2612, 26.12 s, peak 646
  P at station 2, sample 2614, 26.14 s, peak 847
  S at station 1, sample 2719, 27.19 s, peak 4904
  S at station 0, sample 2885, 28.85 s, peak 2768
  S at station 3, sample 3046, 30.46 s, peak 2962
  S at station 2, sample 3049, 30.49 s, peak 3542
  about 25 km from station 1
  about 31 km from station 0
  about 36 km from station 3
  about 37 km from station 2
event at 29.9 s
  located at -31.633, -71.120, 14.7 km deep, at 30.05 s
  within 1.2 km on the map and 1.6 km in depth, rms 0.01 s, gap 185 degrees
  P at station 0, sample 3256, 32.56 s, peak 5435
  P at station 2, sample 3371, 33.71 s, peak 4116
  S at station 0, sample 3438, 34.38 s, peak 16855
  P at station 3, sample 3451, 34.51 s, peak 1758
  P at station 1, sample 3457, 34.57 s, peak 2822
  S at station 2, sample 3635, 36.35 s, peak 12181
  S at station 3, sample 3771, 37.71 s, peak 8524
  S at station 1, sample 3783, 37.83 s, peak 8305
  about 15 km from station 0
  about 22 km from station 2
  about 27 km from station 3
  about 27 km from station 1
unmatched S at station 0, sample 7005, 70.05 s, peak 6927
