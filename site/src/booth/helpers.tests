import ../rules/climb { Climb }
import ../rules/reel { Feat, Highlight }
import ../rules/tape { Tape }

const punctuation = ascii_set(".,!?")

pub fn words_of(text: Str) -> List<Text> {
  text.words().list().map(word => word.trim_chars(punctuation).lower_ascii())
}

const units: List<Text> = ["grain", "second", "centimeter", "kick", "yawn", "nap"]

// Each figure in the text, with its unit if one follows, and each foot that's named.
pub fn facts_in(text: Str) -> List<Text> {
  var facts = List<Text>()
  words = words_of(text)
  for i, word in words {
    next = words.get(i + 1) else ""
    if word.bytes.any(byte => byte.is_digit()) {
      facts.push(if units.has(next.trim_suffix("s")) { "{word} {next}" } else { word })
    } else if word is "left" | "right" and next == "foot" {
      facts.push("{word} foot")
    }
  }

  facts
}

// This doesn't use the program's own clock, so that a slip there would show.
pub fn stopwatch(tick: Int) -> Text { "{tick / 1800}:{tick / 300 % 6}{tick / 30 % 10}" }

// The booth never looks at a clip, so any will do.
pub fn highlight_of(feat: Feat, tick: Int) -> Highlight {
  Highlight { feat, tick, clip: Tape(Climb(:warm_slope, 0)).last(0) }
}
