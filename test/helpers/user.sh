# For scripts that act as a user, whose program is an empty tool that has added the package. A
# release treats a package in deps/ differently from a project's own code, so no program in this
# project can stand in for that one.

package=$PWD
scratch=$(mktemp -d)
trap 'rm -rf "$scratch"' EXIT

# Shows what a command printed only if it fails.
quietly() {
  "$@" > "$scratch/log" 2>&1 || { echo "$title: \`$*\` failed"; cat "$scratch/log"; exit 1; }
}

# Builds and releases the program on standard input, under a title.
ship() {
  title=$1
  cd "$scratch"
  rm -rf tool
  quietly stet new tool tool empty < /dev/null
  cd tool
  cat > src/main.stet
  quietly stet add "$package" scope/forest
  quietly stet build
  quietly stet release
}

# Releases the library on standard input, under a title. That runs its tests too.
release_library() {
  title=$1
  cd "$scratch"
  rm -rf rigs
  quietly stet new rigs package empty < /dev/null
  cd rigs
  cat > rigs.stet
  quietly stet add "$package" scope/forest
  quietly stet release
}

# The built program and the released one both end well, and print just the lines on standard input.
expect_lines() {
  cat > expected
  for program in tmp/main out/main; do
    quietly "$program"
    diff expected "$scratch/log" || { echo "$title: $program printed the wrong lines"; exit 1; }
  done
}

# Ships the program with a function whose claim has nothing to do with the package. Any claim makes
# a release prove many of the package's again, for each value type that the program mentions.
ship_with_claim() {
  cat > "$scratch/program"
  cat >> "$scratch/program" <<'END'

fn twice(n: u8) -> Int {
  claim result >= 0

  2 * Int(n)
}
END
  ship "$1" < "$scratch/program"
}

# Ships a program that makes every call, and has a claim that rests on the package's claims about
# folds. Takes a declaration of Value, the body of `combine`, and a value.
try_proving_with() {
  ship "a claim about a forest of \`$1\`" <<END
import scope/forest { Forest }

$1

fn combine(a: Value, b: Value) -> Value { $2 }

$(sed -n '/^fn make_every_call/,/^}/p' "$package/proved.stet")

fn has_own_folds(take forest: Forest<Value>, value: Value) -> Bool {
  claim result

  node = forest.add(value)
  forest.fold(node, node) is not none and forest.fold_links(node, node) is :no_value
}

fn main() {
  make_every_call(Forest<Value>.new(combine), $3)
  Console.print("{has_own_folds(Forest.new(combine), $3)}")
}
END
  echo true | expect_lines
}
