#!/bin/sh
# Writes a book on the last build that had no notes, and reads it on today's. It runs the scenes in
# slow/old_book.scenes on a copy of the project.
set -eu
cd "$(dirname "$0")/.."
copy=$(mktemp -d)
trap 'rm -rf "$copy"' EXIT

before_notes=d777e9d

git ls-files --cached --others --exclude-standard | tar -cf - -T - | tar -xf - -C "$copy"
mkdir "$copy/was"
git archive $before_notes src share | tar -xf - -C "$copy/was" --exclude '*.tests'
cp slow/old_book.scenes "$copy/src/old_book.tests"
sed -i 's|^shared share/|shared share/, was/share/|' "$copy/package.stet"
cd "$copy"
stet test src/old_book.tests
