#!/bin/sh
# Tries every choice in 1967, in every career of every kind of group, and for 60 kinds after every
# run of sound checks too. It takes about a quarter of an hour.
set -eu
cd "$(dirname "$0")/.."
report=$(stet eval site/src/story/night_bus.tests --for 30m <<'END'
const kinds: List<Int> = seed_of_every_kind()
faults_on_the_bus(kinds[each(0..2187)])
faults_after_sound_checks(Career(kinds[36 * each(0..60)], [each(0..5)]))
END
)
echo "$report"
echo "$report" | grep -qF '=> [] (all 2187 cases)'
echo "$report" | grep -qF '=> [] (all 300 cases)'
