#!/bin/sh
# Writes books on earlier builds, and reads them on today's. It runs the scenes in
# slow/old_book.scenes on a copy of the project.
set -eu
cd "$(dirname "$0")/.."
work=$(mktemp -d)
trap 'rm -rf "$work"' EXIT

before_notes=d777e9d
before_readings=b6dfc63
before_limits=e8ecc4e

# Runs the scenes that have $2 in their title, with commit $1 as the old build.
run_scenes() {
  copy=$(mktemp -d "$work/XXXXXX")
  git ls-files --cached --others --exclude-standard | tar -cf - -T - | tar -xf - -C "$copy"
  mkdir "$copy/was"
  git archive "$1" src share | tar -xf - -C "$copy/was" --exclude '*.tests'
  cp slow/old_book.scenes "$copy/src/old_book.tests"
  cp slow/old_calls.scenes "$copy/src/old_calls.tests"
  sed -i 's|^shared share/|shared share/, was/share/|' "$copy/package.stet"
  (cd "$copy" && stet test src/old_book.tests --only "$2")
}

run_scenes $before_notes "before notes"
run_scenes $before_readings "before readings"
run_scenes $before_limits "before limits"
