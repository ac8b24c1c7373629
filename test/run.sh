#!/bin/sh
# Tests the output and exit codes of the built program, $PROGRAM. It runs in an empty folder.
set -eu

# Runs the program, and checks its exit code and a line of what it prints.
expect() {
  expected_code=$1
  expected_text=$2
  shift 2
  code=0
  "$PROGRAM" "$@" > out 2>&1 || code=$?
  if [ "$code" != "$expected_code" ] || ! grep -qF -- "$expected_text" out; then
    echo "$*: expected $expected_code and '$expected_text', but got $code: $(tail out)"
    exit 1
  fi
}

expect 0 usage --help
expect 2 'no such file or folder' missing
sample=$(dirname "$0")/../examples/punch.show
expect 0 '2 handovers. This plan is proved the best' "$sample"
expect 0 '1 handover, 1 switch. This plan is proved the best' "$(dirname "$0")/../examples/bedtime.show"

# A plan that couldn't be written mustn't look like a success.
if [ -w /dev/full ]; then
  code=0
  "$PROGRAM" "$sample" > /dev/full 2> out || code=$?
  if [ "$code" != 4 ]; then
    echo "with a full disk: expected 4, but got $code: $(cat out)"
    exit 1
  fi
fi

# Writes a show with so many performers, characters and scenes. Its casts are shuffled, which makes
# it harder than a real one.
write_show() {
  seed=1
  for n in $(seq "$1"); do echo "performers P$n"; done
  for n in $(seq "$2"); do echo "puppet C$n: on $((3 + n % 7))s, off $((2 + n % 3))s"; done
  previous=0
  for scene in $(seq "$3"); do
    draw $((2 * $1 - 2))
    size=$((drawn + 1))
    cast=,
    count=0
    while [ $count -lt $size ]; do
      draw "$2"
      case $cast in *,C$drawn,*) continue ;; esac
      cast=${cast}C$drawn,
      count=$((count + 1))
    done
    if [ "$scene" -gt 1 ]; then echo "break $((size + previous <= 2 * $1 ? 10 : 30))s"; fi
    cast=${cast#,}
    echo "scene S$scene, 2m: ${cast%,}"
    previous=$size
  done
}

# Sets $drawn to a number from 1 to $1, the same on every machine.
draw() {
  seed=$((seed * 48271 % 2147483647))
  drawn=$((1 + seed % $1))
}

write_show 4 12 20 > evening.show
expect 0 'This plan is proved the best' --time-limit 5m evening.show

write_show 6 30 60 > epic.show
expect 0 'there may be a plan with as few as' --time-limit 2s epic.show
expect 3 'stopped before it could tell' --time-limit 1us epic.show

# A dead end is found even after scenes whose best plan is out of reach.
cat >> epic.show <<END
break 1m
scene Battle, 1m: C1, C2, C3, C4, C5, C6, C7, C8, C9, C10, C11, C12
scene Peace, 1m: C13
END
expect 1 "The first scene that can't be reached is scene 62: Peace" --time-limit 5m epic.show

# Writes a show that times its switches, with so many performers, characters and scenes. A scene has
# two to five characters, and each stays for the next at the toss of a coin.
write_timed_show() {
  seed=$4
  echo "switch 5s"
  for n in $(seq "$1"); do echo "performers P$n"; done
  for n in $(seq "$2"); do echo "puppet C$n: on $((3 + n % 7))s, off $((2 + n % 3))s"; done
  cast=
  for scene in $(seq "$3"); do
    draw 4
    size=$((drawn + 1))
    previous=$cast
    cast=
    count=0
    for name in $previous; do
      draw 2
      if [ $drawn = 1 ] && [ $count -lt $size ]; then enter "${name%,}"; fi
    done
    while [ $count -lt $size ]; do
      draw "$2"
      case $previous$cast in *C$drawn,*) continue ;; esac
      enter C$drawn
    done
    draw 4
    if [ "$scene" -gt 1 ]; then echo "break $((10 + 5 * drawn))s"; fi
    echo "scene S$scene, 2m: ${cast%, }"
  done
}

# Adds a character at one end of the cast or the other.
enter() {
  draw 2
  if [ $drawn = 1 ]; then cast="$1, $cast"; else cast="$cast$1, "; fi
  count=$((count + 1))
}

# These should take seconds. The limit leaves room for a slow machine.
for first_seed in 1 2 3; do
  write_timed_show 4 14 24 $first_seed > booth.show
  expect 0 'none has fewer handovers, or as many with fewer switches' --time-limit 2m booth.show
done

write_timed_show 4 14 1000 1 > marathon.show
expect 0 'there may be a plan with as few as' --time-limit 2s marathon.show
expect 3 'stopped before it could tell' --time-limit 1us marathon.show

# A company with far too many orders to try still gets a plan in time.
write_timed_show 30 14 24 1 > crowd.show
expect 0 'there may be a plan with as few as' --time-limit 2s crowd.show

# If places can't matter, it gets the fewest handovers too, though its switches are far from settled.
write_timed_show 12 12 12 1 | sed 's/^switch.*/switch 0s/' > company.show
expect 0 'No plan has fewer handovers' --time-limit 2s company.show

# A long show for a large company needs no search if nobody has to change a glove or move.
{
  echo "switch 5s"
  for n in $(seq 30); do echo "performers P$n"; done
  for n in $(seq 60); do echo "puppet C$n: on ${n}m, off 30s"; done
  for scene in $(seq 1000); do
    draw 20
    echo "scene S$scene, 20s: C$drawn, C$((drawn + 20)), C$((41 + scene % 20))"
  done
} > steady.show
expect 0 '0 handovers, 0 switches. This plan is proved the best' steady.show

# Cards follow a plan of any size, whether or not it's proved the best.
expect 0 'Card for Ben' "$sample" --cards
expect 0 'Card for P4' --cards --time-limit 2s marathon.show
expect 0 'Card for P30' --cards --time-limit 2s crowd.show
