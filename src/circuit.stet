// A firm's rules as a list of steps, which evaluate their gates in three-valued logic.

import cpu/simd512
import ./answers { Answers }
import ./block { Block }
import ./gate { Gate }
import ./rule { Rule }
import ./state {
  Signal, State, all_show, earlier_nonpadding_signals_mean, signals_show_their_rules, padding_gate,
  state_of, words_per_state,
}
import ./transpose { width }

must only panic explicitly

// Each step says where its states go. A block that isn't full leaves states to spare, and the
// next step writes over them.
pub type Step = block(Block) | single(Single)

pub data Single { position: Size, gate: Gate }
  where every input in gate.inputs { input < 2 * position }

// There's an output for each form, which holds when that's needed.
pub type Circuit {
  pub readonly gate_count: Size,
  pub readonly steps: List<Step>,
  pub readonly outputs: List<Signal>,
  pub readonly rules: ProofOnly<List<Rule>>,  // Each gate's rule, by its position.
} where every output in outputs { output < 2 * gate_count }
  claim @rules.size == @gate_count and are_steps_for(@steps, @rules)

internal fn Circuit.new(
  gate_count: Size,
  take steps: List<Step>,
  take outputs: List<Signal>,
  rules: ProofOnly<List<Rule>>,
) -> Circuit {
  proved require rules.size == gate_count and are_steps_for(steps, rules)
  proved require every output in outputs { output < 2 * gate_count }

  Circuit { gate_count, steps, outputs, rules }
}

// Returns the words of each gate's state.
pub simd fn Circuit.evaluate(self, answers: Answers) -> List<u64> {
  claim result.size == words_per_state * @gate_count
  claim all_show(result, @gate_count, @rules, answers)

  simd512.enable()
  var words = List<u64>()
  words.reserve_exact(words_per_state * (@gate_count + width))
  words.extend(State {}.words())
  for at, step in @steps {
    invariant all_show(words, gates_before(@steps, at), @rules, answers)

    match step {
      :block(block) => {
        keep_gates(edit words, block.first_gate)
        block.evaluate(answers, edit words, proof_only(@rules))
      }
      :single(Single { position, gate }) => {
        keep_gates(edit words, position)
        prove step.gates()[0] == gate
        proof signals_show_their_rules(
          gate.inputs, gate.input_rules, @rules, position, words, answers,
        )
        words.extend(gate.state(answers, words).words())
      }
    }
  }

  keep_gates(edit words, @gate_count)
  words
}

// Counts the forms that some answers leave open.
internal fn Circuit.count_open(self, answers: Answers, meant: ProofOnly<[Rule]>) -> Size {
  proved require @computes(meant)
  claim result == meant.count(rule => rule.value(answers) is none)

  words = @evaluate(answers)
  proof signals_show_their_rules(@outputs, meant, @rules, @gate_count, words, answers)
  var count: Size = 0
  for at, output in @outputs {
    state = state_of(output, words)
    prove state.is_nonblank_and_shows(meant[at], answers)
    prove (state.waiting_on() != 0) == (meant[at].value(answers) is none)
    count += Int(state.waiting_on() != 0)
  }

  count
}

inline fn keep_gates(edit words: List<u64>, count: Size) {
  // This is proved, but testing it once for each step spares a guard on each word that's read.
  require words_per_state * count <= words.size

  words.truncate(words_per_state * count)
}

// The definitions from here on are only for claims.

// Whether each output stands for its form's rule.
pub spec fn Circuit.computes(self, meant: [Rule]) -> Bool {
  earlier_nonpadding_signals_mean(@outputs, meant, @rules, @gate_count)
}

// Whether the steps work out every gate in turn, each from earlier ones.
pub spec fn are_steps_for(steps: [Step], rules: [Rule]) -> Bool {
  rules.size == gates_before(steps, steps.size) and every at, step in steps {
    step.first_gate() == gates_before(steps, at) and step.is_packed() and step.is_wired(rules)
  }
}

spec fn gates_before(steps: [Step], at: Int) -> Int {
  last = steps.get(at - 1) else return padding_gate + 1
  last.first_gate() + last.gates().size
}

pub spec fn Step.first_gate(self) -> Size {
  match self {
    :block(block) => block.first_gate
    :single(single) => single.position
  }
}

pub spec fn Step.gates(self) -> [Gate] {
  match self {
    :block(block) => block.gates
    :single(single) => [single.gate]
  }
}

pub spec fn Step.is_packed(self) -> Bool {
  if self is :block(block) { block.has_its_gates() } else { true }
}

// Whether its gates have the rules that are listed for them, and read only earlier steps.
spec fn Step.is_wired(self, rules: [Rule]) -> Bool {
  every k, gate in @gates() {
    rules.get(@first_gate() + k) == gate.rule() and gate.reads(rules, @first_gate())
  }
}

pub proof fn one_more_step(steps: [Step], rules: [Rule], step: Step, added: [Rule]) {
  require are_steps_for(steps, rules), step.first_gate() == rules.size, step.is_packed()
  require added.size == step.gates().size
  require every k, gate in step.gates() {
    added[k] == gate.rule() and gate.reads(rules, rules.size)
  }

  claim are_steps_for(steps + [step], rules + added)
}
