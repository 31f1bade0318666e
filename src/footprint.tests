import ./items { Account }
import ./ledger { max_items }
import ./permitted { all_uses }
import ./publications { max_publications }

test "no study's withdrawal is reckoned to take more than the largest" {
  largest = Item {
    kind: :shared_copy,
    title: "𝕏".repeat(200),
    holder: Account { id: "", name: "x".repeat(64) },
    registered_at: Moment.epoch(),
    contributors: List.filled(max_participants, max_participants),
    uses: all_uses,
    held_for: all_uses,
  }

  expect max_items * of_rewrite(largest) + max_publications * bytes_per_publication
    <= largest_withdrawal
}
