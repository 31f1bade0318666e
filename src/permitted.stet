// The uses that a volunteer can permit, and sets of them.
import json { Json }

// To `present` is to show in a talk.
pub type Use = analyze | share | present
pub Use is Json

pub data Uses { analyze: Bool = false, share: Bool = false, present: Bool = false }

pub const no_uses = Uses {}
pub const all_uses = Uses { analyze: true, share: true, present: true }

pub fn Uses.of(listed: [Use]) -> Uses {
  claim every use: Use { result.has(use) == listed.has(use) }

  Uses { analyze: listed.has(:analyze), share: listed.has(:share), present: listed.has(:present) }
}

pub fn Uses.list(self) -> List<Use> { Use.all.filter(use => @has(use)) }

pub fn Uses.has(self, use: Use) -> Bool {
  match use {
    :analyze => @analyze
    :share => @share
    :present => @present
  }
}

pub fn Uses.is_empty(self) -> Bool {
  claim result == not (@has(:analyze) or @has(:share) or @has(:present))

  self == no_uses
}

pub fn Uses.is_within(self, other: Uses) -> Bool {
  claim result == Use.all.all(use => not @has(use) or other.has(use))

  @without(other).is_empty()
}

pub fn Uses.intersection(self, other: Uses) -> Uses {
  claim every use: Use { result.has(use) == (@has(use) and other.has(use)) }

  @without(@without(other))
}

pub fn Uses.union(self, other: Uses) -> Uses {
  claim every use: Use { result.has(use) == (@has(use) or other.has(use)) }

  Uses {
    analyze: @analyze or other.analyze,
    share: @share or other.share,
    present: @present or other.present,
  }
}

pub fn Uses.without(self, other: Uses) -> Uses {
  claim every use: Use { result.has(use) == (@has(use) and not other.has(use)) }

  Uses {
    analyze: @analyze and not other.analyze,
    share: @share and not other.share,
    present: @present and not other.present,
  }
}

expect Uses.of([:present, :analyze, :present]).list() == [:analyze, :present]
expect all_uses.without(Uses.of([:share])).list() == [:analyze, :present]
expect no_uses.is_within(no_uses) and not all_uses.is_within(Uses.of([:share, :present]))
