import random
import ./transcript

// Three pairs of volunteers confuse the same letters in one hand.
fn report_of(retyped: fn(Str) -> Text) -> Report {
  var sources = Sources { hands: hands.parse(retyped("page,hand\np1,Moss\np2,Moss\np3,Moss\n")) }
  for (name, rows) in [
    ("ada", "p1,Hall\np2,Hall"),
    ("ben", "p1,Holl\np3,Hall"),
    ("cy", "p2,Holl\np3,Holl"),
  ] {
    sources.transcripts[name] = Frozen.of(transcript.parse(retyped("page,name\n{rows}\n[end]\n")))
  }

  Report {}.updated(sources)
}

fn carelessly(file: Str, edit rng: random.Rng) -> Text {
  var typed = ""
  for char in file.chars {
    text = "{char}"
    typed.add(if rng.below(2) == 0 { text } else { text.upper_ascii().replace(",", " , ") })
  }

  typed
}

test "the case and spacing of the files change no figure" (seed: u64) {
  var rng = random.new(seed)
  plain = report_of(file => Text(file))
  careless = report_of(file => carelessly(file, edit rng))
  expect careless.ranked == plain.ranked
  expect careless.agreement.by_column == plain.agreement.by_column
  expect careless.agreement.by_volunteer == plain.agreement.by_volunteer
  expect careless.agreement.by_hand.values() == plain.agreement.by_hand.values()
}
