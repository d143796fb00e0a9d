#!/bin/sh
# Writes books on earlier builds, and reads them on today's. It runs the scenes in
# slow/old_book.scenes on a copy of the project.
set -eu
cd "$(dirname "$0")/.."
. slow/two_builds.inc

before_notes=d777e9d
before_readings=b6dfc63
before_limits=e8ecc4e

run_scenes old_book $before_notes "before notes"
run_scenes old_book $before_readings "before readings"
run_scenes old_book $before_limits "before limits"
