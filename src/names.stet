// Finding a participant's name in the few texts that a collaborator is shown.
import unicode

// The words that a study's participants have in their names.
pub type Names { words: Set<Text>, unspaced: List<Text> }

pub fn Names.new(full_names: [Text]) -> Names {
  var words = Set<Text>()
  for name in full_names {
    // An initial is left out, or nobody could have a column called x.
    words.extend(words_of(name).filter(word => word.size > 1))
  }

  // Some scripts put no space around a name, so those are looked for inside longer words too.
  unspaced =
    words.keys().filter(word => word.chars.list().all(c => unicode.category(c) == :other_letter))
  Names { words, unspaced }
}

pub fn Names.appear_in(self, text: Str) -> Bool {
  words_of(text).any(word => @words.has(word) or @unspaced.any(name => word.contains(name)))
}

// The runs of letters in a text, without their case or accents.
fn words_of(text: Str) -> List<Text> {
  var plain = ""
  for c in unicode.nfkd(unicode.fold_full(text)).chars {
    if unicode.category(c) is :nonspacing_mark | :spacing_mark | :format { continue }
    plain.push_char(if unicode.is_letter(c) { c } else { ' ' })
  }

  plain.words().map(word => unicode.lower(word))
}

test "any word of a name is found, however it's written" {
  names = Names(["José X. Berg-Li", "王芳"])
  expect names.appear_in(
    each("jose", "JOSÉ's gaze", "gaze_berg_2", "li3", "Ｂｅｒｇ", "王芳的注视点")
  )
  expect not names.appear_in(each("", "x", "iceberg", "list", "注视点"))
}
