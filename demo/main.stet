// Reads a few lines of code into a WAV file, and prints when each word is spoken.
import cli
import io
import patter { Batch, Speed, Token, Voice }
import ./english
import ./listing
import ./wav

// Reads a few lines of code aloud.
data Options {
  file: cli.File,      // the WAV file to write
  speed: Speed = 200,  // a percentage of the usual pace
}

Options is cli.Cli { file as "FILE" }

fn main() -> u8 {
  options = cli.read<Options>("demo") catch e { return cli.report(e) }
  voice = Voice.new(english.sounds())
  var batch = Batch.new(voice)
  entries = listing.entries()
  tickets = entries.map(entry => batch.submit(entry.token(voice, options.speed), entry.line))

  // An editor would do this a little at a time, while the listener hears what came before.
  batch.work()

  var samples = List<i16>()
  for at, entry in entries {
    speech = batch.collect(tickets[at]) else panic("nothing was canceled")
    starts = speech.words.map(word => (samples.size + word.start) * 1000 / voice.sample_rate)
    Console.print("{"  ".repeat(entry.depth)}{entry.text} at {starts} ms")
    samples.extend(speech.samples)
  }

  io.save(options.file.path(), wav.encode(samples, voice.sample_rate))
  0
}
