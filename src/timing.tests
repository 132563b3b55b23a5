const vowel = Length { usual: 100ms, minimum: 20ms }

// At 32,000 samples a second, a frame is a millisecond.
test "speed scales a sound until it reaches its minimum" {
  expect [50, 100, 400, 500, 501].map(speed => vowel.frames(speed, 32_000))
    == [200, 100, 25, 20, 20]
  expect vowel.frames(Int.max_value(), 32_000) == 20
}

test "a minimum that falls inside a frame is rounded up" {
  expect Length { usual: 100ms, minimum: 20_001us }.frames(9000, 32_000) == 21
  expect vowel.frames(9000, 22_050) == 14
}

test "a sound with no minimum still gets a frame" {
  expect Length { usual: 1us, minimum: 0s }.frames(Int.max_value(), 8000) == 1
}

test "the longest sound can be counted at the slowest speed" {
  expect Length { usual: 1h, minimum: 1h }.frames(1, 192_000) == 2_160_000_000
}
