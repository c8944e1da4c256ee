#!/bin/sh
# A program with a claim can be released, whatever kind of value it keeps. Its release proves the
# package's claims again for that type, so this takes some minutes. Run it from the project's top.
set -eu
. test/helpers/user.sh

try_proving_with 'type Value = Bool' 'a != b' 'true'
try_proving_with 'type Value = F64?' 'b else a' 'some(0.5)'
try_proving_with 'type Value = Text' 'a + b' '"a"'
try_proving_with 'type Value = Frozen<Text>' 'if a.size < b.size { b } else { a }' 'Frozen.of("a")'
try_proving_with 'type Value = Int where 0 <= it <= 9' '(a + b) % 10' '7'

try_proving_with 'type Value { low: Int, high: Int }
  claim @low <= @high' 'Value { low: min(a.low, b.low), high: max(a.high, b.high) }' \
  'Value { low: 1, high: 2 }'

try_proving_with 'type Value { step: fn(Int) -> Int, rank: Int }
fn plus(a: Int, b: Int) -> Int { a + b }' 'if a.rank < b.rank { b } else { a }' \
  'Value { step: plus(_, 1), rank: 0 }'

# These hold forests. README.md says what `combine` may do with those of their own type.
larger='if a.size() < b.size() { b } else { a }'
try_proving_with 'type Value = Forest<Int>
fn plus(a: Int, b: Int) -> Int { a + b }' "$larger" 'Forest.new(plus)'

try_proving_with 'type Value = leaf | branch(Forest<Value>)' 'if a is :leaf { b } else { a }' ':leaf'

try_proving_with 'type Value { parts: List<Forest<Value>> = [] }' \
  'if a.parts.size < b.parts.size { b } else { a }' 'Value {}'

try_proving_with 'type Value { inner: Forest<Other>? = none }
type Other { inner: Forest<Value>? = none }' 'Value { inner: a.inner else b.inner }' 'Value {}'

# These have conditions that aren't proved to return.
try_proving_with 'type Value = Int where bits(it) < 20
fn bits(n: Int) -> Int { if n <= 0 { 0 } else { 1 + bits(n / 2) } }' 'a | b' '3'

try_proving_with 'type Value { parts: List<Value> = [] } where parts.sum(count) < 50
fn count(value: Value) -> Int { 1 + value.parts.sum(count) }' \
  'if count(a) < count(b) { b } else { a }' 'Value {}'

try_proving_with 'type Value = Int where digits(it) < 9
fn digits(n: Int) -> Int {
  var left = n, count = 0
  while left != 0 { (left, count) = (left / 10, count + 1) }
  count
}' 'max(a, b)' '3'
