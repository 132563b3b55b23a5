test "the default scale tells 26 depths apart" {
  scale = PitchScale {}
  expect [0, 1, 24, 25, 26].map(depth => scale.at_depth(depth)) == [100, 112, 388, 400, 400]
}

test "the greatest depth doesn't overflow" {
  expect PitchScale { step: 1000 }.at_depth(1 << 56) == 400
}
