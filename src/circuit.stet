// A firm's rules as a list of steps, which evaluate their gates in three-valued logic.

import cpu/simd512
import ./answers { Answers }
import ./block { Block, block_stays }
import ./gate { Gate, one_gate_stays }
import ./state { Signal, State, all_show, words_per_state }
import ./transpose { width }
import ./truth { Truth, keeps_settled }

part lemmas/circuit

must only panic explicitly

// Each step says where its states go. A block that isn't full leaves states to spare, and the
// next step writes over them.
pub type Step = block(Block) | single(Single)

pub data Single { position: Size, gate: Gate }
  where every input in gate.inputs { input < 2 * position }

// This gate has no step. Its words are all 0, so it changes nothing as a spare operand of an `or`.
pub const padding_gate = 0

// There's an output for each form, which holds when that's needed.
pub data Circuit { gate_count: Size, steps: List<Step>, outputs: List<Signal> }
  where every output in outputs { output < 2 * gate_count }

// Returns the words of each gate's state.
pub simd fn Circuit.evaluate(self, answers: Answers) -> List<u64> {
  claim result.size == words_per_state * @gate_count
  claim all_show(result, @truths(answers), answers)

  simd512.enable()
  var words = List<u64>()
  words.reserve_exact(words_per_state * (@gate_count + width))
  words.extend(State {}.words())
  for at, step in @steps {
    invariant all_show(words, truths_of(@steps[..at], answers), answers)

    spec truths = truths_of(@steps[..at], answers)
    match step {
      :block(block) => {
        keep_gates(edit words, block.first_gate)
        block.evaluate(answers, edit words, proof_only(first(truths, block.first_gate)))
      }
      :single(single) => {
        keep_gates(edit words, single.position)
        state = single.gate.state(answers, words, proof_only(first(truths, single.position)))
        words.extend(state.words())
      }
    }
  }

  keep_gates(edit words, @gate_count)
  words
}

inline fn keep_gates(edit words: List<u64>, count: Size) {
  if words.size < words_per_state * count { panic("the steps leave out no gate") }
  words.truncate(words_per_state * count)
}

// The definitions from here on are only for claims.

// The value of every gate in three-valued logic.
pub spec fn Circuit.truths(self, answers: Answers) -> [Truth] {
  first(truths_of(@steps, answers), @gate_count)
}

spec fn truths_of(steps: [Step], answers: Answers) -> [Truth] {
  last = steps.last() else return [:absent]
  last.applied_to(truths_of(steps[..steps.size - 1], answers), answers)
}

spec fn Step.applied_to(self, truths: [Truth], answers: Answers) -> [Truth] {
  match self {
    :block(block) => {
      earlier = first(truths, block.first_gate)
      earlier + block.truths(answers, earlier)
    }
    :single(single) => {
      earlier = first(truths, single.position)
      earlier + [single.gate.truth(answers, earlier)]
    }
  }
}

spec fn first(truths: [Truth], count: Size) -> [Truth] { truths[..min(count, truths.size)] }
