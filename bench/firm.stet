// Makes up a large firm's rules: 64 questions, and a named condition for every three forms.

import random

type Writer { rng: random.Rng, condition_count: Size = 0, form_count: Size = 0 }

// Each rule has 1 to 12 mentions, nested up to three deep.
pub fn rules_text(seed: u32, form_count: Size) -> Text {
  var writer = Writer { rng: random.new(seed) }, text = questions_text()
  while writer.form_count < form_count {
    mentions = 1 + writer.rng.below(12)
    rule = writer.condition(mentions, depth: 3)
    if writer.form_count == 3 * writer.condition_count {
      text.add("let c{writer.condition_count} = {rule}\n")
      writer.condition_count += 1
    } else {
      text.add("form f{writer.form_count} \"Form {writer.form_count}\" when {rule}\n")
      writer.form_count += 1
    }
  }

  text
}

pub fn questions_text() -> Text {
  List.filled_by(64, n => "question q{n} \"Question {n}?\"\n").join("")
}

fn Writer.condition(edit self, mentions: Int, depth: Int) -> Text {
  sign = if @rng.below(5) == 0 { "not " } else { "" }
  if mentions == 1 { return "{sign}{@mention()}" }

  part_count = if depth == 1 { mentions } else { 2 + @rng.below(min(mentions, 5) - 1) }
  var shares = List.filled(part_count, 1), parts = List<Text>()
  for _ in part_count..mentions { shares[@rng.below(part_count)] += 1 }

  // allow(may-not-terminate): each call is one level shallower than the last.
  for share in shares { parts.push(@condition(share, depth - 1)) }

  match @rng.below(12) {
    0..=4 => "{sign}({parts.join(" and ")})"
    5..=9 => "{sign}({parts.join(" or ")})"
    else => "{sign}at least {1 + @rng.below(part_count)} of ({parts.join(", ")})"
  }
}

fn Writer.mention(edit self) -> Text {
  match @rng.below(20) {
    0..=4 if @condition_count > 0 => "c{@rng.below(@condition_count)}"
    5..=7 if @form_count > 0 => "f{@rng.below(@form_count)}"
    else => "q{@rng.below(64)}"
  }
}
