import random

// The ends of each range of Default_Ignorable_Code_Point, and all of White_Space.
const invisibles = "\u{ad}\u{34f}\u{61c}\u{115f}\u{1160}\u{17b4}\u{17b5}\u{180b}\u{180f}\u{200b}"
  + "\u{200f}\u{202a}\u{202e}\u{2060}\u{206f}\u{3164}\u{fe00}\u{fe0f}\u{feff}\u{ffa0}\u{fff0}"
  + "\u{fff8}\u{1bca0}\u{1bca3}\u{1d173}\u{1d17a}\u{e0000}\u{e0fff}"

const spaces = "\t\n\u{b}\u{c}\r \u{85}\u{a0}\u{1680}\u{2000}\u{2001}\u{2002}\u{2003}\u{2004}"
  + "\u{2005}\u{2006}\u{2007}\u{2008}\u{2009}\u{200a}\u{2028}\u{2029}\u{202f}\u{205f}\u{3000}"

fn some_of(edit rng: random.Rng, chars: Str, at_least: Int) -> Text {
  choices = chars.char_list()
  var text = ""
  for _ in 0..at_least + rng.below(3) { text.push_char(choices[rng.below(choices.size)]) }
  text
}

fn disguise(edit rng: random.Rng, name: Str) -> Text {
  var retyped = some_of(edit rng, spaces, 0)
  for char in name.chars {
    letter = if rng.below(2) == 0 { "{char}" } else { unicode.upper(unicode.nfd("{char}")) }
    retyped += if char == ' ' { some_of(edit rng, spaces, 1) } else { letter }
  }

  retyped += some_of(edit rng, spaces, 0)
  var text = some_of(edit rng, invisibles, 0)
  for char in retyped.chars { text += "{char}{some_of(edit rng, invisibles, 0)}" }
  text
}

test "however two names are disguised, they have the same key just if they're the same" (
  seed: u64,
) {
  var rng = random.new(seed)
  names = ["big fig", "bigfig", "bi gfig", "big-fig", "ipê", "ipe", "nest", "n\u{435}st", "🌴 1"]
  for one in names {
    for other in names {
      expect (key(disguise(edit rng, one)) == key(disguise(edit rng, other))) == (one == other)
    }
  }
}
