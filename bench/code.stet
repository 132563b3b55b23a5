// Makes up source files that repeat themselves about as much as real code does.
import patter { Voice }
import random { Rng }
import ../demo/english

// A token's words, as rows of the table.
pub type Spelling = List<List<Int>>

// Each line names its tokens by their places in `spellings`.
pub data SourceFile { spellings: List<Spelling>, lines: List<Line> }
pub data Line { depth: Size, tokens: List<Size> }

const line_count = 3000
const deepest = 8
const word_count = 2000
const common_count = 150  // Keywords, signs and the names that a whole file uses.

const vowels = "iy ih eh ae aa ah ax uh uw er ey ay ow"
const consonants = "p t k b d g f v th s z sh ch jh m n l r w y hh"

// The words that all the files draw on, with the commonest first.
pub type Dictionary { words: List<List<Int>> }

pub fn Dictionary.new(voice: Voice, edit rng: Rng) -> Dictionary {
  words = List.filled_by(word_count, _ => {
    List.filled_by(rng.between(1, 2), _ => syllable(edit rng)).join(" ")
  })

  Dictionary { words: english.pronounce(voice, words.map(word => word[..])) }
}

fn syllable(edit rng: Rng) -> Text {
  opening = "{pick(consonants, edit rng)} {pick(vowels, edit rng)}"
  if rng.chance(0.6) { "{opening} {pick(consonants, edit rng)}" } else { opening }
}

fn pick(phonemes: Str, edit rng: Rng) -> Text {
  rng.choice(phonemes.words().list()) else panic("there are phonemes")
}

// A number below `count`, where each is about as likely as 1 / (it + 1).
fn skewed(count: Size, edit rng: Rng) -> Size {
  F64(count + 1).pow(rng.float()).to_int_clamped(1, count) - 1
}

// A name of one to three words, or once in 20 times, a string or comment of up to 25.
pub fn Dictionary.any_token(self, edit rng: Rng) -> Spelling {
  @phrase(if rng.chance(0.05) { rng.between(4, 25) } else { rng.between(1, 3) }, edit rng)
}

fn Dictionary.phrase(self, size: Size, edit rng: Rng) -> Spelling {
  List.filled_by(size, _ => @words[skewed(@words.size, edit rng)])
}

pub fn Dictionary.write_file(self, edit rng: Rng) -> SourceFile {
  var spellings = List.filled_by(common_count, _ => @phrase(rng.between(1, 2), edit rng))
  var lines = List<Line>(), depth = 0
  for _ in 0..line_count {
    if rng.chance(0.3) {
      depth = (depth + if rng.chance(0.4) { 1 } else { -1 }).clamp(0, deepest)
    }

    tokens = List.filled_by(rng.between(1, 7), _ => @next_token(edit spellings, edit rng))
    lines.push(Line { depth, tokens })
  }

  SourceFile { spellings, lines }
}

// Most tokens are common ones. The rest are new, or were new a few lines before.
fn Dictionary.next_token(self, edit spellings: List<Spelling>, edit rng: Rng) -> Size {
  match rng.below(100) {
    0..=3 => spellings.push(@phrase(rng.between(4, 25), edit rng))
    4..=13 => spellings.push(@phrase(rng.between(1, 3), edit rng))
    14..=16 => return spellings.size - 1 - rng.below(3)
    else => return skewed(common_count, edit rng)
  }

  spellings.size - 1
}
