// Three-valued logic, in which the claims say what the packed states mean.

// A spare place in a block is `absent`. An `or` ignores such an operand, whether or not it's
// negated.
pub type Truth = yes | no | open | absent

pub spec fn truth_at(truths: [Truth], gate: Int, is_negated: Bool) -> Truth {
  match truths.get(gate) else :open {
    :yes => if is_negated { :no } else { :yes }
    :no => if is_negated { :yes } else { :no }
    :open => :open
    :absent => :absent
  }
}

pub spec fn keeps_settled(before: [Truth], after: [Truth]) -> Bool {
  after.size == before.size and every at, truth in before { truth == :open or after[at] == truth }
}
