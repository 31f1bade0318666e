// How much memory each kind of request takes, in bytes. The figures are measured, and rounded up.
// room.stet says whether that much is free.
import ./items { Item, max_participants }

// A write that adds a few rows. The largest is a dataset with 1,000 sources and contributors.
pub const of_small_write = 256 << 10

// ## Withdrawals

const bytes_per_item = 3_000
const bytes_per_contributor = 11
const bytes_per_text_byte = 6

// Rewriting one item: its new row, its place in the journal, and its line on a receipt.
pub fn of_rewrite(item: Item) -> Size {
  bytes_per_item
    + bytes_per_contributor * item.contributors.size
    + bytes_per_text_byte * (item.title.size + item.holder.name.size)
}

// A publication's line on a receipt, with the longest title.
const bytes_per_publication = 4_000

// A withdrawal from a study that's at every limit.
const largest_withdrawal = 200 << 20

// At least what a withdrawal from all of any one study takes, given the totals for every study.
pub fn of_withdrawal(rewrite_bytes: Size, publications: Size) -> Int {
  min(rewrite_bytes + bytes_per_publication * publications, largest_withdrawal)
}

// ## Tables

// A table takes this many times its size, since it's copied as it grows and again as it's saved.
const upload_factor = 5
const separable_upload_factor = 7  // It's also split into portions, and those are saved too.
const run_factor = 6               // Its portions are saved again, but they're already in memory.

// The most that saving a table's portions takes, apart from their rows.
const portions_overhead = max_participants * 1_000

pub fn of_upload(table_bytes: Size, is_separable: Bool) -> Size {
  factor = if is_separable { separable_upload_factor } else { upload_factor }
  factor * table_bytes + portions_overhead
}

// A run makes a table from the kept rows. It rewrites each copy, and adds a replacement as large.
pub fn of_run(kept_bytes: Size, copies_rewrite_bytes: Size) -> Size {
  run_factor * kept_bytes + portions_overhead + 2 * copies_rewrite_bytes
}
