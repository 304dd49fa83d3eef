#!/bin/sh
# Retires each customer of a full default pool in turn, and checks that its place can be taken.
set -e
cd "$(dirname "$0")/.."
stet build test/turnover.stet -o tmp/turnover
tmp/turnover all
