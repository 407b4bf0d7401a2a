#!/bin/sh
# Plays the built program, $PROGRAM, through a pipe. It runs in an empty folder.
set -eu

expect_text() {
  grep -qF -- "$1" out || { echo "expected '$1', but got:"; tail -n 40 out; exit 1; }
}

# A whole season, with a day of rest after each descent.
for _ in $(seq 20); do printf 'buy\nsend\nmap\nwait\n'; done | "$PROGRAM" --seed 1 > out
expect_text 'go down the stairs'
expect_text '[your shop]'
expect_text 'The season is over'

# A season in which every job is accepted, though nobody is sent after day 14.
{
  printf 'send\nwait\nwait\nwait\nwait\npack 3 torches\nroute c2 home\n'
  for _ in $(seq 9); do printf 'accept s\naccept b\naccept p\njobs\nbuy\nsend\n'; done
  for _ in $(seq 6); do printf 'accept s\naccept b\naccept p\nwait\n'; done
} | "$PROGRAM" --seed 119 > out
expect_text 'The survey job for C2 is done.'
expect_text 'The parcel job for C2 is done.'
expect_text 'has lapsed. You lose your deposit'
expect_text 'The season is over'

# The gear that a party dropped, asked for many times, and then with megabytes after it.
{
  printf 'retreat monsters\nsend\n'; yes gear | head -n 10000
  printf 'gear'; yes ' c2' | head -n 1000000 | tr -d '\n'
  printf '\nquit\n'
} | "$PROGRAM" --seed 7 > out
expect_text 'B1 Cistern: a torch and a notebook.'
expect_text 'Type gear by itself.'
expect_text 'You shut the shop on day 2'

# Bytes that aren't text, and a line of several megabytes, are answered like any other mistake.
{
  printf '\377\033[2J\n'
  printf 'pack'; yes ' 9999 ropes' | head -n 300000 | tr -d '\n'
  printf '\nbuy\nsend\nroute'; yes ' c1 c2' | head -n 5000 | tr -d '\n'
  printf '\npack 2 torches\nsend\nquit\n'
} | "$PROGRAM" --seed 1 > out
expect_text "There's no command"
expect_text 'That would cost 29996999990 gold'
expect_text 'You shut the shop on day 2'
