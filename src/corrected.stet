// A field's corrected revisions, in the order that it last had them.

import ./revision { Revision }

// A more recent revision has a higher turn. A Set would do, but taking a revision from the middle
// of one, with the rest kept in order, would cost a step for each correction that the field has
// had.
pub type Corrected { turns: Map<Revision, Int>, next_turn: Int }
  claim every _, turn in @turns { turn < @next_turn }
  claim every a, turn in @turns {
    every b, other in @turns { a == b or turn != other }
  }

// Only the order matters, and not the numbers that keep it.
pub Corrected is Equal {
  fn equals(self, other: Corrected) -> Bool { @keys() == other.keys() }
}

pub Corrected is StandIn {
  fn stand_in(self) -> Set<Revision> {
    claim @is_in_order_of(result)

    Set.of(@keys())
  }

  fn from_stand_in(take revisions: Set<Revision>) -> Corrected? {
    claim result is some(loaded) and loaded.is_in_order_of(old revisions)

    var corrected = Corrected()
    for at in 0..revisions.size {
      invariant corrected.next_turn == at
      invariant every each: Text {
        corrected.turns.get(each)
          == if revisions.position(each) is some(i) and i < at { i } else { none }
      }

      corrected.add(revisions.key_at(at))
    }

    corrected
  }
}

pub fn Corrected.new() -> Corrected { Corrected { turns: Map(), next_turn: 0 } }

pub fn Corrected.has(self, revision: Str) -> Bool { @turns.has(revision) }

// From least to most recent.
pub fn Corrected.keys(self) -> List<Revision> {
  var entries = @turns.entry_list()
  entries.sort_by(entry => entry.value)
  entries.map(entry => entry.key)
}

// Whether both revisions are here, and `a` is `b` or is more recent.
internal fn Corrected.is_as_recent(self, a: Str, b: Str) -> Bool {
  @turns.get(a) is some(turn) and @turns.get(b) is some(other) and turn >= other
}

// Makes a revision the most recent, even if it's here already.
internal fn Corrected.add(edit self, revision: Revision) {
  @turns[revision] = @next_turn
  @next_turn += 1
}

internal fn Corrected.remove(edit self, revision: Str) { _ = @turns.swap_remove(revision) }

// What claims say in place of `has`, so that they judge it too.
internal spec fn Corrected.includes(self, revision: Str) -> Bool { @turns.has(revision) }

// Whether a set has just these revisions, from least to most recent.
spec fn Corrected.is_in_order_of(self, listed: Set<Revision>) -> Bool {
  every a: Text {
    every b: Text {
      @is_as_recent(a, b)
        == (listed.position(a) is some(i) and listed.position(b) is some(j) and i >= j)
    }
  }
}
