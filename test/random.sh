#!/bin/sh
# Compares the built program, $PROGRAM, with its plain run on random studies. They're longer and
# larger than `stet test` has time for, so they reach the shortcuts and the limits of the lanes.
# To try others, give it a seed and a number of studies.
set -eu
state=${1:-1}
studies=${2:-2000}

# Each of these sets $n.
below() {
  state=$((state * 48271 % 2147483647))
  n=$((state / 7 % $1))
}

of_any_size() { # up to 2^$1, with each number of bits as likely as any other
  below $(($1 + 1))
  below $(((1 << n) + 1))
}

one_of() {
  below $#
  shift $n
  n=$1
}

one_in() {
  below "$1"
  [ $n = 0 ]
}

at_most_a_billion() { n=$(($1 < 1000000000 ? $1 : 1000000000)); }

# Prints a study, and sets $trials. A tick of less than a second makes the rates uneven.
any_study() {
  one_of 1000 1000 250 333; tick=$n
  one_of 4 10 14 24 28; of_any_size $n; traffic=$((n + 1))
  one_of 100 110 150 200 300 1000; at_most_a_billion $((traffic * n / 100)); service=$n
  one_of 0 0 5 20 100; noise=$n
  one_of 0 0 0 1 30; at_most_a_billion $((traffic * n)); herd=$n
  limit=
  if one_in 2; then
    one_of 0 1 3 40; at_most_a_billion $((service * n)); limit=", \"queue_limit\": $n"
  fi

  # A shortcut is only taken once it suits every lane, so the trials often have to be alike.
  of_any_size 8; shortest=$n
  one_of 0 0 2 7; of_any_size $n; longest=$((shortest + n))
  one_of 1 1 2 5 33; trials=$n
  one_of 0 0 0 50 90 100; kept=$n
  of_any_size 5; settle=$n
  one_of 60 200 200 600 1600; below $n; ticks=$((longest + settle + 1 + n))
  [ $ticks -lt 400 ] || trials=1

  printf '{ "traffic": { "per_second": %s, "noise_percent": %s, "herd": %s },\n' \
    $traffic $noise $herd
  printf '  "service": { "per_second": %s%s },\n' $service "$limit"
  printf '  "outage": { "shortest": "%sms", "longest": "%sms", "capacity_percent": %s },\n' \
    $((shortest * tick)) $((longest * tick)) $kept
  printf '  "tick": "%sms", "timeout": "%sms", "duration": "%sms", "settle": "%sms",\n' \
    $tick $tick $((ticks * tick)) $((settle * tick))
  printf '  "policies": [\n'
  any_policy a ,
  any_policy b ,
  any_policy c ']}'
}

any_policy() {
  one_of 1 2 2 3 4 7; attempts=$n
  of_any_size 6; timeout=$((n + 1))
  one_of 1 2 4 8 32; below $((ticks / n + 1)); most=$n
  one_of 1 1 2 8; delay=$((most / n))
  one_of off equal full; jitter=$n
  budget=
  if one_in 3; then
    one_of 0 3 10 100 10000; percent=$n
    one_of 0 4 12 27; of_any_size $n
    budget=", \"budget\": { \"percent\": $percent, \"reserve\": $n }"
  fi

  printf '    { "name": "%s", "attempts": %s, "timeout": "%sms", "delay": "%sms", "growth": 2,\n' \
    "$1" $attempts $((timeout * tick)) $((delay * tick))
  printf '      "max_delay": "%sms", "jitter": "%s"%s }%s\n' \
    $((most * tick)) $jitter "$budget" "$2"
}

compare() {
  "$PROGRAM" "$@" > vector 2> errors && "$PROGRAM" "$@" --plain | diff vector - && return

  echo "This fails with $*"
  cat errors study.json
  exit 1
}

while [ "$studies" -gt 0 ]; do
  studies=$((studies - 1))
  any_study > study.json
  set -- study.json --trials $trials --seed $state
  [ $((studies % 10)) != 0 ] || set -- "$@" --why # It takes ten times as long.
  compare "$@"
  [ $((studies % 4)) != 0 ] || compare study.json --watch a --seed $state --every ${tick}ms
done
