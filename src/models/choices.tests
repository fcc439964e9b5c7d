// What the models of --compare and --range share.
import random

// A way to write a field, and the number that it stands for.
pub data Choice { text: Text, meaning: Int? }

// Half the time this is the first choice, so that series grow long enough to have outliers.
pub fn drawn(edit rng: random.Rng, choices: [(Str, Int?)]) -> Choice {
  (text, meaning) = choices[rng.below(2) * rng.below(choices.size)]
  Choice { text, meaning }
}

pub fn figure(thousandths: Int) -> Text { (F64(thousandths) / 1000.0).to_fixed(3) }
