// A dataset's table. Its first column says whose row it is, and its other cells are numbers. So no
// row can hold a name, and each collaborator's codes can be put in as it's downloaded.
import csv
import error
import unicode
import ./items { max_participants, Participant }

const max_columns = 1_000

// `rows` is CSV with no quotes, and each row ends in a line feed.
pub data Sheet { columns: List<Text>, participants: List<Participant>, rows: Text }

pub fn parse(text: Str) -> Sheet {
  var reader = csv.reader(text, ',')
  reader.max_cells = max_columns
  if not next_row(edit reader) or reader.row.first() != "participant" {
    fail malformed(reader.line, "the first column has to be called participant")
  }

  columns = copy reader.row
  if not columns.all(name => is_column_name(name)) {
    fail malformed(
      reader.line,
      "a column's name begins with a letter, and has up to 100 characters",
    )
  }

  var suspects = List<Suspect>()
  for at in 1..columns.size { suspects.push(Suspect(at, columns[at])) }

  var participants = Set<Participant>(), rows = ""
  while next_row(edit reader) {
    if reader.row.size != columns.size {
      fail malformed(reader.line, "there has to be a cell for each column")
    }

    // A row that's nobody's, such as a mean, leaves its first cell empty.
    if reader.row[0] != "" {
      participant = parse_participant(reader.row[0]) else fail malformed(
        reader.line,
        "the first cell has to be a participant's number, or empty",
      )
      participants.add(participant)
      for edit suspect in suspects { suspect.see(participant, reader.row[suspect.column]) }
      suspects.retain(suspect => not suspect.has_other_number)
      rows.add_int(participant)
    }

    for cell in reader.row[1..] {
      if not is_measurement(cell) {
        fail malformed(reader.line, "a cell has to be a number, NA, NaN or empty")
      }

      rows.push(',')
      rows.add(cell)
    }

    rows.push('\n')
  }

  if suspects.first_where(suspect => suspect.is_repeat()) is some(repeat) {
    fail error.new(
      422,
      "Column {repeat.column + 1} repeats the participants' numbers. Remove it.",
      code: "bad_table",
    )
  }

  Sheet { columns, participants: participants.keys(), rows }
}

// With fewer, a trial's or a group's number too often matches by chance.
const telling_matches = 3

// A later column, which may turn out to repeat the first. A repeat wouldn't be recoded.
type Suspect {
  column: Size,
  is_named_alike: Bool,
  matched: List<Participant> = [],  // the first few whose own numbers it holds
  has_gap: Bool = false,
  has_other_number: Bool = false,
}

fn Suspect.new(column: Size, name: Str) -> Suspect {
  Suspect { column, is_named_alike: name.lower_ascii().contains("participant") }
}

fn Suspect.see(edit self, participant: Participant, cell: Str) {
  match cell.to_float() {
    none => @has_gap = true
    some(number) if number != F64(participant) => @has_other_number = true
    some(_) => if @matched.size < telling_matches { @matched.push_unique(participant) }
  }
}

// Joining two tables often repeats the first column whole, under a name like its own.
fn Suspect.is_repeat(self) -> Bool {
  needed = if @is_named_alike and not @has_gap { 1 } else { telling_matches }
  not @has_other_number and @matched.size >= needed
}

fn next_row(edit reader: csv.Reader) -> Bool {
  reader.next() catch e {
    fail malformed(e.line, "it isn't CSV of up to {max_columns} columns")
  }
}

fn malformed(line: Int, problem: error.Sentence) -> error.Error {
  error.new(422, "On line {line}, {problem}.", code: "bad_table")
}

// A spreadsheet would run a name that began with = or the like.
fn is_column_name(name: Str) -> Bool {
  chars = name.char_list()
  chars.size <= 100
    and chars.first() is some(first)
    and unicode.is_letter(first)
    and not chars.any(c => c.is_unsafe_to_print())
}

fn parse_participant(cell: Str) -> Participant? { Participant.of(try cell.to_int()) }

const number_bytes = ascii_set("0123456789+-.eE")

fn is_measurement(cell: Str) -> Bool {
  cell is "" | "NA" | "NaN"
    or (cell.bytes.all(byte => number_bytes.has(byte)) and cell.to_float() is not none)
}

pub fn Sheet.size(self) -> Int { @rows.size + @columns.sum(name => name.size) }

pub fn header(columns: [Text]) -> Text {
  var line = ""
  csv.add_exact_row(edit line, columns, ',', :lf)
  line
}

// Whose a row is: a participant's number, or `nobody`.
pub type Owner = Int where 0 <= it <= max_participants

pub const nobody = 0

// Each row comes with its line feed. A download runs this many times, so it's a plain loop.
pub inline fn each_row<E>(rows: Str, visit: fn(Owner, Str) fails E) {
  var start = 0
  while start < rows.size {
    var at = start, owner = nobody
    while rows[at].is_digit() {
      owner = owner * 10 + Int(rows[at] - '0')
      at += 1
    }

    end = at + rows.bytes[at..].find_or_end('\n') + 1
    visit(owner, rows[start..end])
    start = end
  }
}

const batch_bytes = 32_768

// The next batch of whole rows, from this offset. It's empty at the end.
pub fn next_batch(rows: Str, from: Size) -> Text {
  rest = rows[from..]
  if rest.size <= batch_bytes { return rest }
  rest[..batch_bytes + rest.bytes[batch_bytes..].find_or_end('\n') + 1]
}

// Replaces each row's participant number with its code. `codes` has one for each of them.
pub fn recode(batch: Str, codes: Map<Text, Text>) -> Text {
  claim result == batch.lines().flat_map(row => with_code(row, codes))

  var recoded = ""
  rows = batch.lines()
  for done, row in rows {
    invariant recoded == rows[..done].flat_map(earlier => with_code(earlier, codes))

    spec before = recoded
    number = row.cut(',').0
    if number != "" {
      recoded.add(codes.get(number) else panic("every participant has a code"))
    }

    recoded.add(row[number.size..])
    recoded.push('\n')
    prove recoded == before.bytes + with_code(row, codes)
  }

  recoded
}

// A row that's nobody's stays as it is, and so does every cell but the first.
spec fn with_code(row: Str, codes: Map<Text, Text>) -> [u8] {
  number = row.cut(',').0
  code = if number.is_empty() { "" } else { codes.get(number) else "" }
  code.bytes + row.bytes[number.size..] + ['\n']
}
