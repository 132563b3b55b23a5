#!/bin/sh
# A program that adds the package as README.md says can be released. It takes a few minutes, so the
# gate doesn't run it. Run it from the package's folder after changing any code or claim.
#
# Such a release proves the package's claims again, and `stet add` leaves proofs/ behind. So each
# project here has an empty cache too, as it would on a user's machine.
#
# That makes some proofs harder for an importer than for the gate. The steps, claims and helpers that
# are only there for that have a comment that begins "Needed by slow/release.sh". If one is removed,
# the gate can still pass while this script fails.
set -e
package=$PWD
scratch=$(mktemp -d)
trap 'rm -rf "$scratch"' EXIT

# Makes a project with this name and goes into it. Its program is read from the input.
start_project() {
  export STET_CACHE="$scratch/$1-cache"
  stet new "$scratch/$1" tool >/dev/null
  cd "$scratch/$1"
  rm src/* test/*
  cat >src/main.stet
  stet add "$package" speech/patter >/dev/null
}

expect_release_to_print() {
  stet release
  printed=$(out/main)
  if [ "$printed" != "$1" ]; then
    echo "the released program printed: $printed"
    exit 1
  fi
}

first_example=$(awk '/^```stet/ { inside = 1; next } inside && /^```/ { exit } inside' README.md)
its_table=$(printf '%s\n' "$first_example" | sed '/^fn main/,$d')

start_project example <<END
$first_example
END
expect_release_to_print "2688 samples, with words at [0, 1792]"

start_project budget <<END
$its_table

fn main() {
  voice = Voice.new([voiced("aa", 720, 1180), voiced("iy", 290, 2200)])
  var batch = Batch.new(voice)
  batch.set_budget(3000)
  near = batch.submit(Token { words: voice.spell(["aa iy", "iy"]), speed: 300 }, 41)
  far = batch.submit(Token { words: [[voice.row_of("iy")]], speed: 300 }, 90)
  batch.move_cursor(40)
  while not batch.is_idle() { batch.work(300) }
  held = batch.held_samples()
  previewed = batch.preview(far)?.samples.size else 0
  is_ready = batch.is_ready(far)
  batch.cancel_all()
  Console.print("{held} held, {previewed} previewed, ready {is_ready}, owed {batch.has(near)}")
}
END
expect_release_to_print "2688 held, 896 previewed, ready true, owed false"

# Which claims a release proves, and how it searches, depends on what the program calls. So each
# call is also tried with as few others as it can be.
number=0
while read -r calls; do
  echo "A program with: $calls"
  number=$((number + 1))
  start_project "calls-$number" <<END
$its_table

fn main() {
  var batch = Batch.new(Voice.new([voiced("aa", 720, 1180)]))
  token = Token { words: batch.voice.spell(["aa"]) }
  $calls
  Console.print("{token.words.size} word")
}
END
  expect_release_to_print "1 word" </dev/null
done <<'END'
batch.move_cursor(1)
batch.cancel_all()
batch.set_budget(100)
batch.work(batch.held_samples())
batch.move_cursor(if batch.is_idle() { 1 } else { 2 })
ticket = batch.submit(token, 0); Log.line("{batch.has(ticket)} {batch.is_ready(ticket)}")
batch.cancel(batch.submit(token, 0))
_ = batch.collect(batch.submit(token, 0))
_ = batch.preview(batch.submit(token, 0))
END
