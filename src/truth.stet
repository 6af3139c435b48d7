// Three-valued logic, in which the claims say what the packed states mean.

// A spare place in a block is `absent`. An `or` ignores such an operand, whether or not it's
// negated.
pub type Truth = yes | no | open | absent

pub spec fn truth_at(truths: [Truth], gate: Int, is_negated: Bool) -> Truth {
  match truths.get(gate) else :open {
    :yes => if is_negated { :no } else { :yes }
    :no => if is_negated { :yes } else { :no }
    :open => :open
    :absent => :absent
  }
}

pub table either(one: Truth, other: Truth) -> Truth {
  :yes  | _     => :yes
  _     | :yes  => :yes
  :open | _     => :open
  _     | :open => :open
  :no   | _     => :no
  _     | :no   => :no
  _     | _     => :absent
}

pub spec fn stays(before: Truth, after: Truth) -> Bool { before == :open or after == before }

pub spec fn keeps_settled(before: [Truth], after: [Truth]) -> Bool {
  after.size == before.size and every at, truth in before { stays(truth, after[at]) }
}
