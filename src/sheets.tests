test "a table is read as spreadsheets and R write it" {
  sheet = parse("\u{feff}\"participant\",\"x, px\",t\r\n\"02\",-1.5e3,NA\r\n\r\n,7,\r\n1,0,NaN")
  expect header(sheet.columns) == "participant,\"x, px\",t\n"
  expect sheet.rows == "2,-1.5e3,NA\n,7,\n1,0,NaN\n" and sheet.participants == [2, 1]
  expect recode(sheet.rows, Map.of_pairs([("1", "a"), ("2", "b")])) == "b,-1.5e3,NA\n,7,\na,0,NaN\n"
}

test "a table is refused if it could carry a name or a formula" {
  text = each(
    "",
    "name,x\n1,2",
    "participant,=SUM(A1)\n1,2",
    "participant,x\nVera,2",
    "participant,x\n0,2",
    "participant,x\n1001,2",
    "participant,x\n1,Vera",
    "participant,x\n1,Nan",
    "participant,x\n1,Ee",
    "participant,x\n1,-1+2",
    "participant,x\n1",
    "participant,x\n1,2,3",
    "participant,x\n1,\"2",
  )
  expect parse(text) fails error.Error { status: 422, .. }
}

test "a refusal says which line is wrong" {
  expect parse("participant,x\n1,2\n1,two\n") fails error.Error {
    reason: "On line 3, a cell has to be a number, NA, NaN or empty.",
    ..,
  }
}

test "batches hold whole rows, and add up to the table" {
  sheet = parse("participant,x\n" + "1,2.5\n".repeat(each(0, 5_461, 5_462, 20_000)))
  var joined = ""
  loop {
    batch = next_batch(sheet.rows, joined.size)
    if batch.is_empty() { break }
    expect batch.ends_with("\n")
    joined.add(batch)
  }

  expect joined == sheet.rows
}

test "any rows that are accepted can be recoded" (rows: Text) {
  sheet = parse("participant,x\n{rows}") catch _ { return }
  codes = Map.of(sheet.participants, participant => ("{participant}", "c{participant}"))
  expect recode(sheet.rows, codes).count("\n") == sheet.rows.count("\n")
}

type People = List<Participant> where 1 <= it.size <= 20
type Position = Int where 0 <= it <= 2

test "a later participant column is refused exactly if it repeats every row's number" (
  people: People,
  before: Position,
  differing: Participant?,
) {
  name = each("participant", "Participant", "participant.1", "PARTICIPANT_ID", "right_participant")
  fraction = each("", ".0")
  var text = "participant{",x".repeat(before)},{name}\n{",0".repeat(before)},NA\n"
  for person in people {
    text.add("{person}{",0".repeat(before)},{person}{fraction}\n")
  }

  if differing is some(person) {
    text.add("{person}{",0".repeat(before)},{person + 1}\n")
    expect parse(text).columns.last() == name
  } else {
    expect parse(text) fails error.Error { status: 422, .. }
  }
}

test "a table of nobody's rows repeats nobody's number" {
  expect parse("participant,participants\n,12\n").rows == ",12\n"
}

// What a cell has in it, beside its row's number. A u8 picks the way to write that.
type Cell = own(u8) | missing(u8) | other(u8)
type DrawnOwner = Int where 0 <= it <= 4  // 0 is nobody.
type Rows = List<(DrawnOwner, [u8; 3])> where it.size <= 12

// Other numbers are rare, or hardly any column would be refused.
fn cell_from(pick: u8) -> Cell {
  match pick % 16 {
    0..=11 => :own(pick / 16)
    12..=14 => :missing(pick / 16)
    else => :other(pick / 16)
  }
}

fn Cell.written(self, number: Int) -> Text {
  match self {
    :own(way) => ["{number}", "{number}.0", "+0{number}", "{number}0e-1"][way % 4]
    :missing(way) => ["NA", "NaN", ""][way % 3]
    :other(way) => ["{number + 1}", "{number}.5", "-{number}", "0"][way % 4]
  }
}

test "a table is refused for exactly the leftmost column that gives the numbers away" (
  rows: Rows,
  is_named: [Bool; 3],
) {
  names = is_named.map(it => if it { "participant_2" } else { "subject" })
  var text = "participant,{names.join(",")}\n"
  for (owner, picks) in rows {
    cells = picks.map(pick => cell_from(pick).written(owner))
    text.add("{if owner == 0 { "" } else { "{owner}" }},{cells.join(",")}\n")
  }

  refused = [0, 1, 2].filter(at => {
    cells = rows.filter(row => row.0 != 0).map(((owner, picks)) => (owner, cell_from(picks[at])))
    own = cells.filter(it => it.1 is :own(_))
    people = Set.of(own.map(it => it.0)).size
    (people >= 3 and not cells.any(it => it.1 is :other(_)))
      or (is_named[at] and people > 0 and own.size == cells.size)
  })

  if refused.first() is some(at) {
    expect parse(text) fails e
      and e.status == 422
      and e.reason == "Column {at + 2} repeats the participants' numbers. Remove it."
  } else {
    expect parse(text).rows.count("\n") == rows.size
  }
}
