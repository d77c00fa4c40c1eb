#!/bin/sh
# Builds the library for C, and runs the C programs against it. It runs in the package's folder.
set -eu

# README.md's example has to run as it's shown. Its commands build the library.
shown() { sed -n "/^\`\`\`$1\$/,/^\`\`\`\$/p" README.md | sed '1d;$d'; }
shown c | diff - hosts/c/example.c
mkdir -p dist
shown sh | sh -e > dist/example.txt
shown text | diff - dist/example.txt

for program in demo refusals strong aftershocks; do
  cc -O2 -Wall -Wextra -Werror -Idist/c "hosts/c/$program.c" hosts/c/links.c dist/c/libquakepick.a \
    -pthread -lm -o "dist/$program"
done

dist/refusals
dist/strong
dist/demo > dist/demo.txt
diff hosts/c/demo.expected dist/demo.txt

# Stations, minutes and quakes a minute, then the least percent found and the most percent false.
dist/aftershocks 4 120 1 85 1
dist/aftershocks 12 120 1 95 1
dist/aftershocks 12 60 6 65 5
dist/aftershocks 40 15 6 75 2

# These are within 1 in 100 of what's found when no event is dropped as a repeat, with no more false.
dist/aftershocks 12 60 6 66.4 4.9 layered
dist/aftershocks 40 15 6 84.5 0 layered
