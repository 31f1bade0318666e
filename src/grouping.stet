// A table's rows in the order that a collaborator gets them. They're gathered a part at a time,
// since a whole second table for each slow download could use up the server's memory.
import ./items { max_participants, Participant }
import ./sheets { each_row, nobody, Owner }

// `starts` is where each owner's rows begin in the grouped table, in bytes.
pub type Grouping { owners: List<Owner>, starts: List<Size> }

// `rows` is a Sheet's, and `order` has each of its participants once. Nobody's rows go last.
pub fn Grouping.new(rows: Str, order: [Participant]) -> Grouping {
  var sizes = List.filled(max_participants + 1, Size(0))
  each_row(rows, (owner, row) => { sizes[owner] += row.size })

  var owners: List<Owner> = order.map(participant => Owner(participant))
  owners.push(nobody)

  var starts = List.filled(max_participants + 1, Size(0)), end = 0
  for owner in owners {
    starts[owner] = end
    end += sizes[owner]
  }

  if end != rows.size { panic("the order has each of the table's participants once") }
  Grouping { owners, starts }
}

// The whole rows that begin in these bytes of the grouped table. It reads all of `rows`.
pub fn Grouping.part(self, rows: Str, from: Size, size: Size) -> Text {
  var next = copy @starts, groups = List.filled(next.size, Text(""))
  each_row(rows, (owner, row) => {
    if from <= next[owner] < from + size { groups[owner].add(row) }
    next[owner] += row.size
  })

  var part = ""
  for owner in @owners { part.add(groups[owner]) }
  part
}
