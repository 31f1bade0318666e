// Finding a participant's name, or their account's, in the few texts that a collaborator is shown.
import text_search
import unicode

// A shorter name turns up in ordinary words by chance, as Ma Li does in "normalized".
const distinctive_letters = 6

const min_account_chars = 4

// The ways to write a study's participants' names. Those in `inner` are also looked for inside
// longer words. `accounts` has their accounts' names, as `with_edges` writes them.
pub type Names { whole: Set<Text>, inner: Needles, accounts: Needles }

pub fn Names.new(full_names: [Text], account_names: [Text] = []) -> Names {
  var whole = Set<Text>()
  for name in Set.of(full_names) { whole.extend(spellings(name)) }

  distinctive = whole.filter(it => it.char_count() >= distinctive_letters or is_unspaced(it))
  accounts = account_names
    .filter(name => name.char_count() >= min_account_chars)
    .map(name => with_edges(name))
  Names { whole, inner: Needles(distinctive.keys()), accounts: Needles(accounts) }
}

// The words of a name, and the ways in which people run them together. Initials only count when
// they're joined to another word, or nobody could have a column called x.
fn spellings(name: Str) -> List<Text> {
  words = name_words(name).filter(word => word.text.char_count() > 1 or is_unspaced(word.text))
  var found = words.filter(word => not word.is_initial).map(word => copy word.text)
  for at in 1..words.size { add_both_orders(edit found, words[at - 1], words[at]) }

  if words is [first, _, .., last] and not are_initials(words) {
    add_both_orders(edit found, first, last)
    found.push(run_together(words))
  }

  // This finds O'Brien without its apostrophe, and J.R. as JR. Initials that have no case would be
  // found inside other words.
  for part in name.words() {
    pieces = name_words(part)
    if pieces.size < 2 { continue }
    joined = run_together(pieces)
    if not (are_initials(pieces) and is_unspaced(joined)) { found.push(joined) }
  }

  found
}

// An initial is one letter, with any marks on it, and is followed by a full stop.
data NameWord { text: Text, is_initial: Bool = false }

fn are_initials(words: [NameWord]) -> Bool { words.all(word => word.is_initial) }

fn run_together(words: [NameWord]) -> Text { words.map(word => word.text[..]).join("") }

fn add_both_orders(edit found: List<Text>, a: NameWord, b: NameWord) {
  if a.is_initial and b.is_initial { return }
  found.push(a.text + b.text)
  found.push(b.text + a.text)
}

// The wide and the small full stop, and Urdu's. The 。 of Chinese only ever ends a sentence.
const other_full_stops: List<Text> = ["．", "﹒", "۔"]

fn name_words(name: Str) -> List<NameWord> {
  var plain = copy name
  for stop in other_full_stops { plain = plain.replace(stop, ".") }

  var words = List<NameWord>()
  parts = plain.split('.').list()
  for at, part in parts {
    texts = words_of(part)
    words.append(texts.map(text => NameWord { text }))

    // A letter may be spelled with several, as Æ and 이 are, so a word's size doesn't tell.
    if at < parts.size - 1 and texts.last() is some(text) and last_letter(part) == [text] {
      words[words.size - 1].is_initial = true
    }
  }

  words
}

// It only stretches the Arabic letter before it, as in the initial هـ.
const tatweel = '\u{640}'

// What `words_of` makes of a text's last character, apart from marks.
fn last_letter(text: Str) -> List<Text> {
  bare = unicode.nfkc(text).chars.filter(c => {
    c != tatweel
      and unicode.category(c) is not :nonspacing_mark | :spacing_mark | :enclosing_mark | :format
  })

  words_of("{bare.last() else return []}")
}

// A script that has no case may put no space around a name. The 々 of 佐々木 is a modifier.
fn is_unspaced(word: Str) -> Bool {
  word.chars.all(c => unicode.category(c) is :other_letter | :modifier_letter)
}

pub fn Names.appear_in(self, text: Str) -> Bool {
  words_of(text).any(word => @whole.has(word) or @inner.appear_in(word))
    or words_of(split_at_capitals(text)).any(word => @whole.has(word))
    or @accounts.appear_in(with_edges(text))
}

// A text was free of names when it was written, but someone may have been enrolled since.
pub fn Names.screen(self, text: Str, stand_in: Str) -> Text {
  if @appear_in(text) { stand_in } else { text }
}

// Texts to look for anywhere inside another. They're sorted, and none is the start of another.
type Needles { sorted: List<Text> }

fn Needles.new(texts: [Text]) -> Needles {
  var sorted = List<Text>()
  for needle in texts.sorted() {
    is_redundant = sorted.last() is some(shorter) and needle.starts_with(shorter)
    if not is_redundant { sorted.push(needle) }
  }

  Needles { sorted }
}

fn Needles.appear_in(self, text: Str) -> Bool {
  for start in 0..text.size {
    rest = text.slice(start, text.size) else continue  // It's inside a character.

    // Only the last needle that doesn't sort after `rest` can be its start.
    after = @sorted.partition_point(needle => needle <= rest)
    if after > 0 and rest.starts_with(@sorted[after - 1]) { return true }
  }

  false
}

// No account's name has this character.
const edge = "\n"

// A text without its case, and with an edge at each end and on each side of whatever isn't a letter
// or a digit. So one such text is inside another just where no letter or digit is next to it.
fn with_edges(text: Str) -> Text {
  var edged = copy edge
  for c in without_case(text).chars {
    if unicode.is_letter(c) or unicode.is_digit(c) {
      edged.push_char(c)
    } else {
      edged.add("{edge}{c}{edge}")
    }
  }

  edged + edge
}

// Folding alone wouldn't pair the Turkish ı with I, or İ with i.
fn without_case(text: Str) -> Text {
  unicode.nfc(unicode.fold_full(unicode.upper(unicode.nfd(text))).replace("i\u{307}", "i"))
}

// The runs of letters in a text, without their case or accents.
fn words_of(text: Str) -> List<Text> {
  // Unicode counts ø, ł and ı as letters of their own, and text_search knows better.
  folded = text_search.fold(unicode.fold_full(unicode.nfkd(text)))
  var plain = ""
  for c in unmarked(folded) {
    plain.push_char(if unicode.is_letter(c) { c } else { ' ' })
  }

  plain.words().map(word => copy word)
}

fn unmarked(text: Str) -> List<Char> {
  unicode.nfkd(text).chars
    .filter(c => unicode.category(c) is not :nonspacing_mark | :spacing_mark | :format)
}

// Turns "gazeVBerg" into "gaze V Berg".
fn split_at_capitals(text: Str) -> Text {
  chars = unmarked(text)
  var spaced = ""
  for at, c in chars {
    follows_small = at > 0 and not unicode.is_upper(chars[at - 1])
    leads_small = at + 1 < chars.size and unicode.is_lower(chars[at + 1])
    if unicode.is_upper(c) and (follows_small or leads_small) { spaced.push(' ') }
    spaced.push_char(c)
  }

  spaced
}
