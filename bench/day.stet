// Times a day of reading code, as an editor would drive the package. What's heard doesn't depend on
// when each token is made, so every version of the package has to print the same checksum.
import cli
import patter { Batch, Speech, Speed, Ticket, Token, Voice }
import random { Rng }
import ../demo/english
import ../tests/plain { Speaker }
import ./code { Dictionary, SourceFile }

// Reads made-up source files, one after another.
data Options {
  files: Size = 50,      // how many files to read
  check: Bool = false,   // panic if anything heard differs from the plain version
  budget: Size? = none,  // the most samples that the batch may hold
}

Options is cli.Cli

// A line of the open file. Its tickets are dropped once it's heard.
data Line { tokens: List<Token>, tickets: List<Ticket> = [] }

type Editor {
  batch: Batch,
  dictionary: Dictionary,
  rng: Rng,
  judge: Speaker?,
  lines: List<Line> = [],
  speed: Speed = 100,
  checksum: u64 = 0,
}

fn main() -> u8 {
  options = cli.read<Options>("day") catch e { return cli.report(e) }
  voice = Voice.new(english.sounds())
  var rng = random.new(1), elapsed = 0s
  var editor = Editor {
    batch: Batch.new(voice),
    dictionary: Dictionary.new(voice, edit rng),
    rng: random.new(2),
    judge: if options.check { Speaker.new(voice) } else { none },
  }

  editor.batch.set_budget(options.budget)
  for number in 0..options.files {
    file = editor.dictionary.write_file(edit rng)
    if number == 0 { Console.print(describe(file)) }
    editor.open(file)
    start = Clock.monotonic()
    editor.read_half()
    elapsed += Clock.monotonic() - start
  }

  Console.print("checksum {editor.checksum}")
  Log.line("{options.files} files in {elapsed}")
  0
}

fn describe(file: SourceFile) -> Text {
  tokens = file.lines.flat_map(line => line.tokens.map(at => (file.spellings[at], line.depth)))
  long = tokens.count(token => token.0.size > 3)
  different = Set.of(tokens.map(token => token.0)).size
  "{tokens.size} tokens, {long} long, {different} different, {Set.of(tokens).size} with depth"
}

fn Editor.open(edit self, file: SourceFile) {
  @lines = file.lines.map(line => {
    Line { tokens: line.tokens.map(at => Token { words: file.spellings[at], depth: line.depth }) }
  })
}

fn Editor.read_half(edit self) {
  steps = @lines.size / 2
  speed_change = @rng.below(steps)
  var cursor = 0
  for step in 0..steps {
    if step == 0 or step == speed_change { @start_over(@rng.between(250, 450)) }
    if @rng.below(40) == 0 { cursor = @rng.below(@lines.size) }
    while @lines[cursor].tickets.is_empty() { cursor = (cursor + 1) % @lines.size }
    @batch.move_cursor(cursor)
    slice = @rng.between(200, 400)
    if not @batch.is_idle() { @batch.work(slice) }
    @hear(cursor)
    if @rng.below(60) == 0 { @edit_after(cursor) }
  }

  while not @batch.is_idle() { @batch.work(300) }
  @batch.cancel_all()
}

fn Editor.start_over(edit self, speed: Speed) {
  @batch.cancel_all()
  @speed = speed
  for number in 0..@lines.size { @submit(number) }
}

fn Editor.submit(edit self, number: Size) {
  edit line = @lines[number]
  line.tickets.clear()
  for edit token in line.tokens {
    token.speed = @speed
    line.tickets.push(@batch.submit(token, number))
  }
}

// Replaces one token in each of the next three lines.
fn Editor.edit_after(edit self, cursor: Size) {
  for number in cursor + 1..min(cursor + 4, @lines.size) {
    for ticket in @lines[number].tickets { @batch.cancel(ticket) }
    @lines[number].tokens[0].words = @dictionary.any_token(edit @rng)
    @submit(number)
  }
}

fn Editor.hear(edit self, number: Size) {
  for at, ticket in @lines[number].tickets.take() {
    speech = @batch.collect(ticket) else panic("line {number} lost a token")
    @checksum = fold(@checksum, speech)
    if @judge is some(judge) and speech != judge.speak(@lines[number].tokens[at]) {
      panic("line {number} differs from the plain version")
    }
  }
}

// Reads only some of the samples, so that the time is the package's.
fn fold(checksum: u64, speech: Speech) -> u64 {
  var sum = checksum
  for at in 0..speech.samples.size by 251 { sum = sum *% 31 +% u64.wrap(speech.samples[at]) }
  for word in speech.words { sum = sum *% 31 +% u64(word.end) }
  sum
}
