// A separable table, taken apart by participant. One person's rows can then be removed without
// rewriting anyone else's, and the rest can be put together again in their uploaded order.
import error
import ./items { max_participants, Participant }
import ./sheets { each_row, nobody, Sheet }

// One participant's rows. In place of their number, each begins with how many of other people's
// rows lie between it and their last one. `size` is what they take in a Sheet.
pub data Portion { participant: Participant, rows: Text = "", size: Size = 0 }

// Every contributor gets a portion, even an empty one. Anyone else's rows are left out.
pub fn split(sheet: Sheet, contributors: [Participant]) -> List<Frozen<Portion>> {
  var portions = List.filled_by(max_participants, at => Portion { participant: at + 1 })
  var next_lines = List.filled(max_participants, 0), line = 0
  each_row(sheet.rows, (owner, row) => {
    if owner == nobody {
      fail error.new(422, "Each row of a separable dataset needs a participant.", code: "bad_table")
    }

    edit portion = portions[owner - 1]
    portion.rows.add_int(line - next_lines[owner - 1])
    portion.rows.add(after_number(row))
    portion.size += row.size
    line += 1
    next_lines[owner - 1] = line
  })

  contributors.map(participant => Frozen.of(copy portions[participant - 1]))
}

// `portions` are some of those that one table was split into.
pub fn join(columns: [Text], portions: [Frozen<Portion>]) -> Sheet {
  var unread = portions.map(portion => portion.rows[..]), rows = ""
  for holder in holders_by_line(portions) {
    at = holder else continue
    end = unread[at].bytes.find_or_end('\n') + 1
    rows.add_int(portions[at].participant)
    rows.add(after_number(unread[at][..end]))
    unread[at] = unread[at][end..]
  }

  participants = portions.filter(portion => portion.size > 0).map(portion => portion.participant)
  Sheet { columns, participants, rows }
}

// Which of these portions has each line of the table that they came from, if any does.
fn holders_by_line(portions: [Frozen<Portion>]) -> List<u16?> {
  var holders = List<u16?>()
  for at, portion in portions {
    var line = 0
    for row in portion.rows.words() {
      line += row.cut(',').0.to_int() else panic("each row begins with a count")
      holders.grow_to(line + 1, none)
      holders[line] = u16(at)
      line += 1
    }
  }

  holders
}

const digits = ascii_set("0123456789")

fn after_number(row: Str) -> Str { row[row.bytes.skip(0, digits)..] }
