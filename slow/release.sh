#!/bin/sh
# A program that adds the package as README.md says can be released. It takes several minutes, so the
# gate doesn't run it. Run it from the package's folder after changing any code or claim.
#
# Such a release proves the package's claims again, and `stet add` leaves proofs/ behind. So each
# project here has an empty cache too, as it would on a user's machine.
set -e
package=$PWD
scratch=$(mktemp -d)
trap 'rm -rf "$scratch"' EXIT

# Makes a project with this name and goes into it. Its program is read from the input.
start_project() {
  export STET_CACHE="$scratch/$1-cache"
  stet new "$scratch/$1" tool >/dev/null
  cd "$scratch/$1"
  rm src/* test/*
  cat >src/main.stet
  stet add "$package" speech/patter >/dev/null
}

expect_release_to_print() {
  stet release
  printed=$(out/main)
  if [ "$printed" != "$1" ]; then
    echo "the released program printed: $printed"
    exit 1
  fi
}

first_example=$(awk '/^```stet/ { inside = 1; next } inside && /^```/ { exit } inside' README.md)
its_table=$(printf '%s\n' "$first_example" | sed '/^fn main/,$d')

start_project example <<END
$first_example
END
expect_release_to_print "2688 samples, with words at [0, 1792]"

start_project budget <<END
$its_table

fn main() {
  voice = Voice.new([voiced("aa", 720, 1180), voiced("iy", 290, 2200)])
  var batch = Batch.new(voice)
  batch.set_budget(3000)
  near = batch.submit(Token { words: voice.spell(["aa iy", "iy"]), speed: 300 }, 41)
  far = batch.submit(Token { words: [[voice.row_of("iy")]], speed: 300 }, 90)
  batch.move_cursor(40)
  while not batch.is_idle() { batch.work(300) }
  held = batch.held_samples()
  previewed = batch.preview(far)?.samples.size else 0
  is_ready = batch.is_ready(far)
  batch.cancel_all()
  Console.print("{held} held, {previewed} previewed, ready {is_ready}, owed {batch.has(near)}")
}
END
expect_release_to_print "2688 held, 896 previewed, ready true, owed false"
