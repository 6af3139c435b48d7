// The rules that compare one report with another.

part of interview

// A form that's declared needed or not needed stays so, however the rest is answered.
pub proof fn settled_forms_stay(rules: Rules, earlier: Answers, later: Answers, form: Size) {
  require later.extends(earlier), form < rules.forms.size
  claim if rules.assess(earlier) returns before and rules.assess(later) returns after {
    match before.verdicts[form] {
      :needed(_) => after.verdicts[form] is :needed(_)
      :not_needed(_) => after.verdicts[form] is :not_needed(_)
      :open(_) => true
    }
  }

  settled_gates_stay(rules.circuit, earlier, later)
}
