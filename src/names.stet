// Finding a participant's name in the few texts that a collaborator is shown.
import text_search
import unicode

// A shorter name turns up in ordinary words by chance, as Ma Li does in "normalized".
const distinctive_letters = 6

// The ways to write a study's participants' names. Those in `inner` are also looked for inside
// longer words. They're sorted, and none is the start of another.
pub type Names { whole: Set<Text>, inner: List<Text> }

pub fn Names.new(full_names: [Text]) -> Names {
  var whole = Set<Text>(), inner = List<Text>()
  for name in Set.of(full_names) { whole.extend(spellings(name)) }

  distinctive = whole.filter(it => it.char_count() >= distinctive_letters or is_unspaced(it))
  for spelling in distinctive.keys().sorted() {
    is_redundant = inner.last() is some(shorter) and spelling.starts_with(shorter)
    if not is_redundant { inner.push(spelling) }
  }

  Names { whole, inner }
}

// The words of a name, and the ways in which people run them together.
fn spellings(name: Str) -> List<Text> {
  // An initial is left out, or nobody could have a column called x.
  words = words_of(name).filter(word => word.char_count() > 1 or is_unspaced(word))
  var found = copy words
  for at in 1..words.size {
    found.push(words[at - 1] + words[at])
    found.push(words[at] + words[at - 1])
  }

  if words is [first, _, .., last] { found.extend([first + last, last + first, words.join("")]) }

  // This finds O'Brien without its apostrophe.
  for part in name.words() {
    pieces = words_of(part)
    if pieces.size > 1 { found.push(pieces.join("")) }
  }

  found
}

// A script that has no case may put no space around a name. The 々 of 佐々木 is a modifier.
fn is_unspaced(word: Str) -> Bool {
  word.chars.all(c => unicode.category(c) is :other_letter | :modifier_letter)
}

pub fn Names.appear_in(self, text: Str) -> Bool {
  words_of(text).any(word => @whole.has(word) or @appear_inside(word))
    or words_of(split_at_capitals(text)).any(word => @whole.has(word))
}

// A text was free of names when it was written, but someone may have been enrolled since.
pub fn Names.screen(self, text: Str, stand_in: Str) -> Text {
  if @appear_in(text) { stand_in } else { text }
}

fn Names.appear_inside(self, word: Str) -> Bool {
  for start in 0..word.size {
    rest = word.slice(start, word.size) else continue  // It's inside a character.

    // Only the last spelling that doesn't sort after `rest` can be its start.
    after = @inner.partition_point(spelling => spelling <= rest)
    if after > 0 and rest.starts_with(@inner[after - 1]) { return true }
  }

  false
}

// The runs of letters in a text, without their case or accents.
fn words_of(text: Str) -> List<Text> {
  // Unicode counts ø, ł and ı as letters of their own, and text_search knows better.
  folded = text_search.fold(unicode.fold_full(unicode.nfkd(text)))
  var plain = ""
  for c in unmarked(folded) {
    plain.push_char(if unicode.is_letter(c) { c } else { ' ' })
  }

  plain.words().map(word => copy word)
}

fn unmarked(text: Str) -> List<Char> {
  unicode.nfkd(text).chars
    .filter(c => unicode.category(c) is not :nonspacing_mark | :spacing_mark | :format)
}

// Turns "gazeVBerg" into "gaze V Berg".
fn split_at_capitals(text: Str) -> Text {
  chars = unmarked(text)
  var spaced = ""
  for at, c in chars {
    follows_small = at > 0 and not unicode.is_upper(chars[at - 1])
    leads_small = at + 1 < chars.size and unicode.is_lower(chars[at + 1])
    if unicode.is_upper(c) and (follows_small or leads_small) { spaced.push(' ') }
    spaced.push_char(c)
  }

  spaced
}
