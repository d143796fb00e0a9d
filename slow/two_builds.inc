# What the scripts here share. Each reads this from the project's top.
work=$(mktemp -d)
trap 'rm -rf "$work"' EXIT

# Runs the scenes in slow/$1.scenes that have $3 in their title, on a copy of the project that has
# commit $2 in was/. If there's a $4, it's a sed script that edits the copy's cooling table.
run_scenes() {
  copy=$(mktemp -d "$work/XXXXXX")
  git ls-files --cached --others --exclude-standard | tar -cf - -T - | tar -xf - -C "$copy"
  mkdir "$copy/was"
  git archive "$2" src share | tar -xf - -C "$copy/was" --exclude '*.tests'
  cp "slow/$1.scenes" "$copy/src/$1.tests"
  cp slow/old_calls.scenes "$copy/src/old_calls.tests"
  sed -i 's|^shared share/|shared share/, was/share/|' "$copy/package.stet"
  if [ $# -gt 3 ]; then
    sed -i -E "$4" "$copy/share/cycles.stet"
    rm "$copy/src/state.tests"  # It only compiles with today's letters.
  fi

  (cd "$copy" && stet test "src/$1.tests" --only "$3")
}
