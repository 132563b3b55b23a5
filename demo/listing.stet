// The code that the demo reads. A real caller would get this from a lexer and a dictionary.
import patter { Speed, Token, Voice }
import ./english

// A slash in `phonemes` separates two words.
pub data Entry { line: Size, depth: Size, text: Text, phonemes: Text }

pub fn Entry.token(self, voice: Voice, speed: Speed) -> Token {
  Token { words: english.pronounce(voice, @phonemes.split('/').list()), depth: @depth, speed }
}

pub fn entries() -> List<Entry> {
  [
    (0, 0, "def", "d eh f"),
    (0, 0, "send_mail", "s eh n d / m ey l"),
    (1, 1, "for", "f ao r"),
    (1, 1, "user", "y uw z er"),
    (1, 1, "in", "ih n"),
    (1, 1, "all_users", "ao l / y uw z er z"),
    (2, 2, "if", "ih f"),
    (2, 2, "user", "y uw z er"),
    (2, 2, ".", "d aa t"),
    (2, 2, "is_ready", "ih z / r eh d iy"),
    (3, 3, "count", "k aw n t"),
    (3, 3, "+=", "p l ah s / iy k w ax l z"),
    (3, 3, "1", "w ah n"),
    (4, 1, "return", "r ih t er n"),
    (4, 1, "count", "k aw n t"),
  ].map(((line, depth, text, phonemes)) => Entry { line, depth, text, phonemes })
}
