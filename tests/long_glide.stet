// Speaks a glide of more frames than an F32 can count, and exits with 1 if it differs from the
// plain version's. It's a program so that it runs optimized. Each version takes a gigabyte.
import patter { Length, Sound, Token, Voice }
import ../demo/english
import ./helpers/speaking { speak_alone }
import ./plain { Speaker }

fn main() -> u8 {
  [first, second, ..] = english.sounds() else panic("the table has many sounds")
  drawn_out = Sound { ..second, length: Length { usual: 47m, minimum: 0s }, glide: 100 }
  voice = Voice.new([first, drawn_out], 192_000)
  token = Token { words: [[0, 1]] }

  if speak_alone(voice, token) == Speaker.new(voice).speak(token) { return 0 }
  Console.print("a glide of 47 minutes differs from the plain version's")
  1
}
