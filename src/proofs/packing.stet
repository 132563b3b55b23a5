// The format of a packed token, and why it reads back.

part of packing

spec fn all_numbers(token: Token) -> [Int] {
  [Int(token.speed), Int(token.depth)] + numbers_of(token.words)
}

spec fn numbers_of(words: [List<Int>]) -> [Int] {
  words.flat_map(word => word.map(row => row + 1) + [0])
}

spec fn encoded(numbers: [Int]) -> [u8] {
  numbers.flat_map(number => leb128.encoding(max(number, 0)))
}

spec fn has_small_rows(words: [List<Int>]) -> Bool {
  every word in words {
    every row in word { 0 <= row < 1 << 56 }
  }
}

spec fn are_in_range(numbers: [Int]) -> Bool {
  every number in numbers { 0 <= number < 1 << 63 }
}

// The words that a 0 has ended, and the rows since the last one.
spec data Words { ended: List<List<Int>>, open: List<Int> }

spec fn read_words(numbers: [Int]) -> Words {
  last = numbers.last() else return Words { ended: [], open: [] }
  Words { ended, open } = read_words(numbers[..numbers.size - 1])
  if last == 0 {
    Words { ended: ended + [open], open: [] }
  } else {
    Words { ended, open: open + [last - 1] }
  }
}

proof fn numbers_fit(token: Token) {
  require has_small_rows(token.words)
  claim are_in_range(all_numbers(token))
}

proof fn words_read_back(words: [List<Int>]) {
  require has_small_rows(words)
  claim read_words(numbers_of(words)) == Words { ended: words, open: [] }

  if words.last() is some(word) {
    earlier = words[..words.size - 1]
    words_read_back(earlier)
    rows_read_back(numbers_of(earlier), word)
  }
}

proof fn rows_read_back(earlier: [Int], rows: [Int]) {
  require every row in rows { row >= 0 }
  claim read_words(earlier + rows.map(row => row + 1))
    == Words { ended: read_words(earlier).ended, open: read_words(earlier).open + rows }

  if not rows.is_empty() { rows_read_back(earlier, rows[..rows.size - 1]) }
}

proof fn first_reads_back(numbers: [Int]) {
  require not numbers.is_empty(), are_in_range(numbers)

  spec bytes = encoded(numbers)
  claim leb128.end(bytes, 0) > 0 and leb128.first(bytes) == numbers[0]
  claim bytes[leb128.end(bytes, 0)..] == encoded(numbers[1..])

  prove encoded(numbers) == leb128.encoding(numbers[0]) + encoded(numbers[1..])

  // A number reads back whatever bytes follow it.
  leb128.reads_back(encoded(numbers), u64(numbers[0]))
}

proof fn encoded_differ(a: [Int], b: [Int]) {
  require are_in_range(a), are_in_range(b), encoded(a) == encoded(b)
  claim a == b

  if not a.is_empty() { first_reads_back(a) }
  if not b.is_empty() { first_reads_back(b) }
  if not a.is_empty() and not b.is_empty() { encoded_differ(a[1..], b[1..]) }
}
