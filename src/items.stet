// An item is anything that holds participants' data. These are the rules for one item.
import error
import json { Json }
import server/store
import ./permitted { no_uses, Use, Uses }

pub const max_participants = 1_000

// A participant's number in their study. It's the researcher's code for them.
pub type Participant = Int where 1 <= it <= max_participants

pub type Kind = recording | dataset | shared_copy
pub Kind is Json { shared_copy as "copy" }

pub data Account { id: Text, name: Text }

// A withdrawal takes a use out of `uses` at once. It stays in `held_for` until the holder confirms
// that they've given it up, so an order is open for as long as the two differ. Both only shrink,
// except that undoing a copy's recall gives it back the uses that it's still held for.
pub data Item {
  kind: Kind,
  title: Text,
  holder: Account,
  registered_at: Moment,
  contributors: List<Participant>,  // everyone whose data is in it, however indirectly
  uses: Uses,  // A recording is raw material, so it has them all until it's to be deleted.
  held_for: Uses,
  losses: List<Loss> = [],
  confirmations: List<Confirmation> = [],
  to_rebuild: Uses = no_uses,  // what a dataset has lost, and has no replacement for
  replacements: List<Text> = [],
  is_separable: Bool = false,  // Each of a dataset's rows is from its own participant's data alone.
  is_recalled: Bool = false,  // The researcher has recalled this copy, perhaps after it had ended.
  replaced_copy: Text? = none,  // the copy that a run gave this one in place of
} where uses.is_within(held_for)

pub Item is store.Row { replaced_copy as "replaces" }

pub data Loss { at: Moment, uses: Uses }

// The holder's word that from then on they held the item for these uses alone.
pub data Confirmation { at: Moment, keeps: Uses }

// Whether this consent lets an item be kept for these uses.
pub fn Kind.is_covered(self, kept_for: Uses, consent: Uses) -> Bool {
  // The ledger's claims rest on this function, so it's pinned down here.
  claim if consent.is_empty() { result == kept_for.is_empty() }
  claim if self != :recording { result == kept_for.is_within(consent) }

  match self {
    :recording => kept_for.is_empty() or not consent.is_empty()
    :dataset | :shared_copy => kept_for.is_within(consent)
  }
}

// Whether the holder has something to give up, for a participant who permits only `consent`. That
// includes an item whose order someone else's withdrawal has already opened.
pub fn Item.is_affected(self, participant: Participant, consent: Uses) -> Bool {
  @contributors.has(participant) and not @kind.is_covered(@held_for, consent)
}

// Takes away the uses that a contributor's new consent doesn't cover. A copy loses all of its uses,
// since nobody can see what its holder goes on to do with it.
pub fn Item.narrow(edit self, consent: Uses, now: Moment) {
  claim @kind.is_covered(@uses, consent) and @uses.is_within(old @uses)
  claim if @kind.is_covered(old @uses, consent) { @uses == old @uses }
  claim if consent.is_empty() { @uses.is_empty() }
  claim if @kind != :dataset { @uses.is_empty() or @uses == old @uses }
  claim @held_for == old @held_for
  claim @records_loss(old self, now)
  claim if @kind == :dataset { (old @uses).without(@uses).is_within(@to_rebuild) }

  if @kind.is_covered(@uses, consent) { return }
  lost = match @kind {
    :recording | :shared_copy => @uses
    :dataset => @uses.without(consent)
  }

  @uses = @uses.without(lost)
  @losses.push(Loss { at: now, uses: lost })
  if @kind == :dataset { @to_rebuild = @to_rebuild.union(lost) }
}

// Whether this item's losses are those that it had `earlier`, and then what it has lost since.
pub fn Item.records_loss(self, earlier: Item, at: Moment) -> Bool {
  lost = earlier.uses.without(@uses)
  if lost.is_empty() { return @losses == earlier.losses }
  @losses.last() == Loss { at, uses: lost } and @losses[..@losses.size - 1] == earlier.losses
}

// Whether the item still had this use at that time, and has lost it since.
pub fn Item.lost_after(self, use: Use, at: Moment) -> Bool {
  @losses.any(loss => loss.uses.has(use) and at < loss.at)
}

pub fn Item.registered_uses(self) -> Uses {
  var registered = @uses
  for loss in @losses { registered = registered.union(loss.uses) }
  registered
}

// Whether this copy is to be given again, from a rebuilt dataset that has these uses.
pub fn Item.is_replaceable(self, allowed: Uses) -> Bool {
  @kind == :shared_copy
    and @uses.is_empty()
    and not @is_recalled
    and @replacements.is_empty()
    and @registered_uses().is_within(allowed)
}

// The uses that a dataset has, or is to be rebuilt for. This only shrinks.
pub fn Item.wanted_for(self) -> Uses { @uses.union(@to_rebuild) }

// To `restrict` an item is to give up some of its uses, as by taking it out of one's slides.
pub type Action = delete | restrict
pub Action is Json

pub fn Item.order(self) -> Action? {
  if @held_for == @uses { none } else if @uses.is_empty() { :delete } else { :restrict }
}

// Closes the open order, on the word of the account `by` that the item is kept only for `keeps`.
pub fn Item.confirm(edit self, by: Str, keeps: Uses, now: Moment) {
  claim succeeds == (by == @holder.id and old @held_for != @uses and keeps == @uses)
  claim @held_for == if succeeds { keeps } else { old @held_for }
  claim @uses == old @uses

  if by != @holder.id {
    fail error.forbidden("Only its holder can confirm that.", code: "not_holder")
  }

  if @order() is none {
    fail error.conflict("The item has no open order.", code: "no_order")
  }

  if keeps != @uses {
    fail error.conflict("That isn't what the order now asks for.", code: "order_differs")
  }

  @held_for = keeps
  @confirmations.push(Confirmation { at: now, keeps })
}

// The confirmation that first brought the item within this consent, if one has.
pub fn Item.confirmation_for(self, consent: Uses) -> Confirmation? {
  @confirmations.first_where(confirmation => @kind.is_covered(confirmation.keeps, consent))
}

// An item that has no uses left is `suspended` until its deletion is confirmed.
pub type Status = active | restricting | suspended | deleted
pub Status is Json

pub fn Item.status(self) -> Status {
  match @order() {
    some(:delete) => :suspended
    some(:restrict) => :restricting
    none => if @uses.is_empty() { :deleted } else { :active }
  }
}
