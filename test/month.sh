#!/bin/sh
# Plays whole months with the built program, $PROGRAM, asking for far more than the crew can do:
# every client on every wall each night, a sheet torn down, and a look at and an estimate of
# everything.
set -eu

for night in $(seq 29); do
  for client in hobb quill astor zamboni barnaby flambeau yankle molar crowne; do
    echo "accept $client"
  done
  echo 'tear station e18'
  for wall in station market docks tavern park chapel; do
    for client in hobb quill astor zamboni barnaby flambeau yankle molar crowne; do
      echo "post $client $wall"
    done
    echo "look $wall"
    echo "estimate $wall"
  done
  for client in hobb quill astor zamboni barnaby flambeau yankle molar crowne; do
    echo "estimate $client"
  done
  echo estimate
  echo go
done > moves

for seed in 0 1 2 3 4 9223372036854775807; do
  "$PROGRAM" --seed "$seed" < moves > out
  grep -q -e 'is elected mayor' -e "You're bankrupt" out
done
