// What the two commentators are saying, a line at a time.
import ../notebook/page { Page }
import ../notebook/stubs { Stub, Stubs, stub_of }

pub table Speaker | first_name: Str {
  win             | "Win"
  sione           | "Sione"
}

pub data Line { speaker: Speaker, text: Text, if_torn: (Stub, Text)? = none }

// A line that speaks of a page needs other words ready, since that may be torn out at any moment.
pub fn Line.or_if_torn(take self, its: Page, instead: Str) -> Line {
  Line { ..self, if_torn: (stub_of(its), instead) }
}

pub type Exchange = List<Line>

pub fn win(text: Str) -> Line { Line { speaker: :win, text } }

pub fn sione(text: Str) -> Line { Line { speaker: :sione, text } }

pub fn centimeters(count: Int) -> Text { count.with_noun("centimeter", "centimeters") }

// Goes through the choices in turn, so that none is repeated until all have been heard.
pub fn in_turn(turn: Int, choices: [Exchange]) -> Exchange { choices[turn % choices.size] }

// A climb has no time limit, so the transcript needs one of its own.
const most_lines_kept = 300

pub type Captions {
  pub readonly said: List<Line> = [],
  to_say: List<Line> = [],

  // This goes below zero in a silence.
  seconds_left: F64 = 0.0,
}

pub fn Captions.new() -> Captions { Captions {} }

// Begins an exchange at once, and drops whatever was still to be said.
pub fn Captions.say(edit self, take exchange: Exchange, torn: Stubs) {
  @to_say = exchange
  @seconds_left = 0.0
  @advance(0.0, torn)
}

// A line's words are settled as it's begun, by what has been torn out by then.
pub fn Captions.advance(edit self, seconds: F64, torn: Stubs) {
  @seconds_left -= seconds
  if @seconds_left > 0.0 or @to_say.is_empty() { return }
  var line = @to_say.remove(0)
  if line.if_torn.take() is some((stub, instead)) and torn.all.has(stub) { line.text = instead }
  @seconds_left = 1.3 + 0.045 * F64(line.text.char_count())
  @said.push(line)
  if @said.size > most_lines_kept { _ = @said.remove(0) }
}

pub fn Captions.seconds_of_silence(self) -> F64 { max(-@seconds_left, 0.0) }

pub fn Captions.speaker(self) -> Speaker? {
  if @seconds_left > 0.6 { @said.last()?.speaker } else { none }
}

test "each line stays up long enough to read, and then there's a silence" {
  var captions = Captions()
  captions.say([sione("Would you like tea?!"), win("Yes.")], Stubs())
  captions.advance(2.1, Stubs())
  expect captions.said.size == 1
  captions.advance(0.2, Stubs())
  expect captions.speaker() == :win and captions.seconds_of_silence() == 0.0
  captions.advance(2.48, Stubs())
  expect captions.speaker() is none and captions.seconds_of_silence().is_near(1.0, 0.001)
}
