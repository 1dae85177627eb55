import ../rules/climb { Climb }
import ../rules/reel { Feat, Highlight }
import ../rules/tape { Tape }

const punctuation = ascii_set(".,!?")

pub fn words_of(text: Str) -> List<Text> {
  text.words().list().map(word => word.trim_chars(punctuation).lower_ascii())
}

// The booth never looks at a clip, so any will do.
pub fn highlight_of(feat: Feat, tick: Int) -> Highlight {
  Highlight { feat, tick, clip: Tape(Climb(:warm_slope, 0)).last(0) }
}
