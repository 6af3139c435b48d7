// A small firm's rules, for worked examples, and the positions of its questions.

pub const intake: Str = """
  question single "Single?"
  question joint "Filing jointly?"
  question separate "Filing separately?"
  question self_employed "Self-employed?"
  question home_office "Home office?"
  question tuition "Paid tuition?"
  fact exactly one of (single, joint, separate)
  fact home_office only if self_employed
  form c "Schedule C" when self_employed
  form 8829 "Form 8829" when home_office
  form 8863 "Form 8863" when tuition and not separate
  form spouse "Spouse's consent" when joint
  """

pub const single = 0
pub const joint = 1
pub const separate = 2
pub const self_employed = 3
pub const home_office = 4
pub const tuition = 5
