#!/bin/sh
# Runs the built program, $PROGRAM, in an empty folder.
set -eu

# Bytes that aren't text, and a very long line, are only mistakes.
{
  printf 'post \377\376 \000\n'
  head -c 1000000 /dev/zero | tr '\0' x
  printf '\r\ngo\r\nquit\r\n'
} | "$PROGRAM" --seed 1 > out
grep -q "There's no such client" out
grep -q 'The crew looks blank' out
grep -q '=== Day 2' out
grep -q 'You hang up your brush' out
