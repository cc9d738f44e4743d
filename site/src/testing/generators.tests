// Random walls and floors, which a seed repeats.
import random { Rng }
import ../rules/coefficients { Construction, Decay, Joints }
import ../rules/shape { Outline }
import ../rules/wall { Design, Finding, Origin, Work }
import ./houses { cut }

pub fn pick<T: Copy>(edit rng: Rng, choices: [T]) -> T { choices[rng.below(choices.size)] }

fn seen_or_not<T: Copy>(edit rng: Rng, choices: [T]) -> T? {
  if rng.below(6) == 0 { none } else { pick(edit rng, choices) }
}

pub fn random_origin(edit rng: Rng) -> Origin {
  design = Design {
    construction: pick(edit rng, Construction.all),
    joints: pick(edit rng, Joints.all),
  }

  finding = Finding {
    construction: seen_or_not(edit rng, Construction.all),
    joints: seen_or_not(edit rng, Joints.all),
    decay: seen_or_not(edit rng, Decay.all),
  }

  work = pick(edit rng, [Work.keep, :repair, :replace(design), :remove])
  if rng.below(5) == 0 { :added(design) } else { :existing(finding, work) }
}

// An allowed shape of up to `steps` by `steps` half modules.
pub fn random_outline(edit rng: Rng, steps: Int) -> Outline {
  (across, up) = (4 + rng.below(steps - 3), 4 + rng.below(steps - 3))
  var outline = Outline { width: across * 455, depth: up * 455 }
  for _ in 0..rng.below(60) {
    (x, y) = (rng.below(across), rng.below(up))
    (width, depth) = (1 + rng.below(min(across - x, 6)), 1 + rng.below(min(up - y, 6)))
    outline.cut_outs.push(cut(width * 455, depth * 455, x * 455, y * 455))
    if outline.flaw() is not none { _ = outline.cut_outs.pop() }
  }

  outline
}
