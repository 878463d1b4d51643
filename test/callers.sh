#!/bin/sh
# Releases programs that use ids under `must only panic explicitly`. They need a project of their
# own, since the prover tells a user's program less about the package than it tells one in here.
set -eu

package=$PWD
work=$(mktemp -d)
trap 'rm -rf "$work"' EXIT

stet new "$work/caller" tool empty
cd "$work/caller"
stet add "$package" you/captions

add='schedule.add([Item { arrival: 1s, width: 200, height: 40 }], now: 1s)'
print_size='Console.print("{schedule.size()}")'

print_placement() {
  echo "if schedule.placement($1) is some(p) { Console.print(\"{p.lane} {p.enters} {p.leaves}\") }"
}

# Writes a program that plans one notice, and goes on with the given lines.
program() {
  cat > src/main.stet <<END
must only panic explicitly

import you/captions { Item, Screen }

fn main() {
  screen = Screen { width: 1000, height: 80, lane_height: 40 }
  notice = Item { arrival: 0s, width: 200, height: 40, motion: :top, duration: 4s }
  var schedule = captions.plan(screen, [notice])
$(printf '  %s\n' "$@")
}
END
}

fail() {
  cat src/main.stet "$work/log"
  echo "$1"
  exit 1
}

releases_and_prints() {
  stet release > "$work/log" 2>&1 || fail "That program should release."
  out/main > "$work/printed"
  printf '%s\n' "$@" | diff -u - "$work/printed" || fail "That program printed the wrong lines."
}

placement_is_refused() {
  if stet release > "$work/log" 2>&1; then fail "That program shouldn't release."; fi
  grep -q '^src/main.stet:.* error: unproved: .*`schedule.placement`' "$work/log" ||
    fail "That program was refused for the wrong reason."
}

# The same, where a release would search at length before it gave up.
placement_is_unproved() {
  if stet prove > "$work/log" 2>&1; then fail "That program shouldn't be proved."; fi
  grep -q '^src/main.stet:.* warning: unproved: .*`schedule.placement`' "$work/log" ||
    fail "That program was refused for the wrong reason."
}

sed 's,^import captions,import you/captions,' "$package/test/callers/any_schedule.stet" \
  > src/any_schedule.stet
stet prove src/any_schedule.stet
rm src/any_schedule.stet

program 'id = schedule.size()' "$add" "$(print_placement id)"
releases_and_prints '1 1s 9s'

program "$add" "$(print_placement 0)"
releases_and_prints '0 0s 4s'

program "$add" 'schedule.hold([0], until: 20s, now: 2s)' "$print_size"
releases_and_prints 2

program "$add" 'schedule.take_down([0], now: 2s)' "$print_size"
releases_and_prints 2

program "$add" "$(print_placement 2)"
placement_is_refused

program "$add" \
  'for position in schedule.positions_at(2s) {' \
  '  if position.id < schedule.size() {' \
  "    $(print_placement position.id)" \
  '  }' \
  '}'
releases_and_prints '0 0s 4s' '1 1s 9s'

# An add that may have failed, or added nothing, gives no new id.
program 'schedule.add([], now: Random.below(3) * 1s)' "$add catch _ {}" "$(print_placement 1)"
placement_is_unproved

program 'schedule.add(List.filled(Random.below(2), notice), now: 1s)' "$(print_placement 1)"
placement_is_unproved
