# For scripts that act as a user, whose program is an empty tool that has added the package. A
# release treats a package in deps/ differently from a project's own code, so no program in this
# project can stand in for that one.

package=$PWD
scratch=$(mktemp -d)
trap 'rm -rf "$scratch"' EXIT

# Shows what a command printed only if it fails.
quietly() {
  "$@" > "$scratch/log" 2>&1 || { echo "$title: \`$*\` failed"; cat "$scratch/log"; exit 1; }
}

# Builds and releases the program on standard input, under a title.
ship() {
  title=$1
  cd "$scratch"
  rm -rf tool
  quietly stet new tool tool empty < /dev/null
  cd tool
  cat > src/main.stet
  quietly stet add "$package" scope/forest
  quietly stet build
  quietly stet release
}

# The built program and the released one both end well, and print just the lines on standard input.
expect_lines() {
  cat > expected
  for program in tmp/main out/main; do
    quietly "$program"
    diff expected "$scratch/log" || { echo "$title: $program printed the wrong lines"; exit 1; }
  done
}

# Ships the program with a function whose claim has nothing to do with the package. Any claim makes
# a release prove many of the package's again, for each value type that the program mentions.
ship_with_claim() {
  cat > "$scratch/program"
  cat >> "$scratch/program" <<'END'

fn twice(n: u8) -> Int {
  claim result >= 0

  2 * Int(n)
}
END
  ship "$1" < "$scratch/program"
}
