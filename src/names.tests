import text_search

test "any word of a name is found, however it's written" {
  names = Names(["José X. Berg-Li", "王芳"])
  expect names.appear_in(
    each("jose", "JOSÉ's gaze", "gaze_berg_2", "li3", "Ｂｅｒｇ", "王芳的注视点")
  )
  expect not names.appear_in(each("", "x", "iceberg", "list", "注视点"))
}

test "a name is found when it's run together with itself or with other words" {
  names = Names(["Vera Berg", "Anna Maria Kim", "Sam O'Day", "Bo Lindqvist", "Ma Li"])
  expect names.appear_in(
    each(
      "VeraBerg gaze",
      "veraberg",
      "BERGVERA",
      "gazeverabergx",
      "gazeBerg",
      "VBerg",
      "gazeKIM",
      "VéraGaze",
      "annakim",
      "kimanna",
      "oday",
      "lindqvistgaze",
      "mali",
      "注视Vera",
    )
  )
  expect not names.appear_in(each("average", "Iceberg", "normalized", "today", "sampleRate", "BOX"))
}

type Word = List<u8> where 2 <= it.size <= 8

fn spelled(word: Word) -> Text { word.map(byte => u8('a') + byte % 26).into_text_lossy() }

test "two words of any name are found in either order, whatever is between them" (
  a: Word,
  b: Word,
) {
  (first, last) = (spelled(a), spelled(b))
  between = each("", " ", "_", ", ", "\u{200b}")
  text = each("{first}{between}{last}", "{last}{between}{first}".upper_ascii())
  expect Names(["{first} {last}"]).appear_in("Pilot 2: {text}'s gaze")
}

test "a name is found without its strokes and apostrophes, and in Turkish capitals" {
  names = Names(["Ayşe Yıldız", "Søren Wałęsa", "Đặng Thu", "Sam OʼDay"])
  expect names.appear_in(each("YILDIZ gaze", "Yildiz", "Soren", "walesa", "Dang", "O'Day", "oday"))
}

test "a Japanese name with a mark of repetition or length is found in a sentence" {
  expect Names(["佐々木 希", "ルーシー"]).appear_in(each("佐々木の注視点", "ルーシーの注視点"))
}

test "a Cyrillic initial isn't a name" {
  expect not Names(["Пётр И. Чехов"]).appear_in("Взгляд и текст")
}

// Every character in one of Unicode's categories. "L" is all of the letters.
fn characters_in(category: Str) -> List<Char> {
  var found = List<Char>()
  ranges = unicode.category_ranges(category) else panic("it's a category")
  for range in ranges.chunks(2) {
    for code in range[0]..=range[1] { found.push(Char(u32(code))) }
  }

  found
}

test "a name with any cased letter is found in either case, and with or without its accents" {
  missed = characters_in("LC").filter(letter => {
    name = "Zq{letter}"
    var written: List<Text> = [unicode.upper(name), unicode.lower(name), unicode.nfd(name)]

    // Case folding spells ᾳ as αι, so what looks like its accent is a second letter.
    if unicode.fold_full(name).char_count() == 3 { written.push(text_search.fold(name)) }
    not written.all(text => Names([name]).appear_in("{text} gaze"))
  })

  expect missed == []
}

test "a name with any letter that has no case is found inside a sentence" {
  set_time_limit(120s)
  missed = (characters_in("Lo") + characters_in("Lm")).filter(letter => {
    has_case = unicode.nfkd("{letter}").chars.any(c => unicode.is_upper(c) or unicode.is_lower(c))
    not has_case and not Names(["山{letter}"]).appear_in("この山{letter}の注視点")
  })

  expect missed == []
}

test "no capital by itself is a name" {
  refused = characters_in("Lu").filter(capital => {
    is_one_letter = text_search.fold(unicode.fold_full("{capital}")).char_count() == 1  // not Æ
    is_one_letter and Names(["Vera {capital}. Berg"]).appear_in("{capital}")
  })

  expect refused == []
}

test "no letter before a full stop is a name" {
  set_time_limit(120s)
  refused = characters_in("L").filter(letter => {
    letters = unicode.nfkc("{letter}").char_list().count(c => unicode.is_letter(c))  // ﬁ has two.
    letters == 1 and Names(["{letter}."]).appear_in("{letter}")
  })

  expect refused == []
}

// Each is one letter, some with marks on it, and none has a capital.
const lone_letters: List<Text> = [
  "م",
  "هـ",
  "שׁ",
  "के",
  "झा",
  "王",
  "이",
  "\u{1100}\u{1161}",
  "ガ",
  "ดี",
]

const longer_words: List<Text> = ["علي", "כהן", "राम", "小明", "수진", "Li", "Berg", "ﷲ"]
const full_stops: List<Text> = [".", ". ", ".-", "．", "۔ "]
const other_gaps: List<Text> = [" ", "-", ", ", " . ", "2.", "…", "。"]

// A word of a name, and what follows it. Each number picks from one of the lists above.
data Piece { is_lone: Bool, word: u8, has_stop: Bool, gap: u8 }
type Pieces = List<Piece> where it.size <= 5

fn one_of(choices: [Text], number: u8) -> Text { choices[Int(number) % choices.size] }

fn Piece.spelled(self) -> Text {
  one_of(if @is_lone { lone_letters } else { longer_words }, @word)
}

fn Piece.ending(self) -> Text {
  one_of(if @has_stop { full_stops } else { other_gaps }, @gap)
}

fn Piece.is_initial(self) -> Bool { @is_lone and @has_stop }

test "each word of a name is found unless it's an initial, alone or with the next" (
  pieces: Pieces,
) {
  names = Names([pieces.map(piece => piece.spelled() + piece.ending()).join("")])
  words = pieces.filter(piece => not piece.is_initial()).map(piece => piece.spelled())
  for word in words { expect names.appear_in(word) }
  for at in 1..pieces.size {
    if pieces[at - 1].is_initial() and pieces[at].is_initial() { continue }
    expect names.appear_in(pieces[at - 1].spelled() + pieces[at].spelled())
  }

  initials = pieces.filter(piece => piece.is_initial()).map(piece => piece.spelled())
  text = initials.filter(initial => not words.has(initial)).join("")
  expect not names.appear_in(text)
}

test "initials are still found where they're run together with a name, or in capitals" {
  names = Names(["J.R. Berg", "V.Kim", "Bo Æ. Li", "م.ع. Wu"])
  expect names.appear_in(each("JR", "vkim", "boæ", "boli", "wuع"))
  expect not names.appear_in(each("j", "Æ", "مع", "جامعة"))
}

// With only two letters, names often begin alike, and one is often the start of another.
type Short = List<Bool> where it.size <= 8

fn in_two_letters(bits: Short) -> Text {
  bits.map(bit => if bit { "山" } else { "川" }).join("")
}

test "the search inside a word finds what a plain search does" (names: List<Short>, word: Short) {
  spelled_names = names.filter(name => name.size > 1).map(name => in_two_letters(name))
  text = "の{in_two_letters(word)}"
  expect Names(spelled_names).appear_in(text) == spelled_names.any(name => text.contains(name))
}

test "an account's name is found with its punctuation, and only where it stands alone" {
  names =
    Names([], ["v.berg", "_kim_", "ann@lab.org", "yıldız", "ipek", "straße", "josé", "王小明王"])
  expect names.appear_in(
    each(
      "(V.Berg)",
      "x__kim_",
      "to ann@lab.org.",
      "YILDIZ",
      "İPEK",
      "STRASSE",
      "jose\u{301}",
      "「王小明王」",
    )
  )
  expect not names.appear_in(
    each(
      "v berg",
      "vberg",
      "x_kim_",
      "_kim_2",
      "ann",
      "İv.berg",
      "e\u{301}ipek",
      "jose",
      "の王小明王",
    )
  )
}

test "an account's name with any cased letter is found in either case, but not beside that letter" {
  missed = characters_in("LC").filter(letter => {
    name = "zq{letter}7"
    written = [unicode.upper(name), unicode.lower(name), unicode.nfd(name)]
    not written.all(text => Names([], [name]).appear_in("{text} gaze"))
      or Names([], ["vberg"]).appear_in("vberg{letter}")
  })

  expect missed == []
}

type Bits = List<Bool> where it.size <= 6

test "the search for accounts finds what a plain search does" (
  accounts: List<Bits>,
  bits: List<Bool>,
) {
  names = accounts.map(account => account.map(bit => if bit { "a" } else { "-" }).join(""))
  text = bits.map(bit => if bit { "A" } else { "-" }).join("")
  padded = "-{text.lower_ascii()}-"
  expect Names([], names).appear_in(text)
    == names.any(name => name.size >= 4 and padded.contains("-{name}-"))
}
