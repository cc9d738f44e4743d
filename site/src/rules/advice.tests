import random
import ../example
import ./house { House }
import ./shape { Outline }
import ./wall { Axis, Finding, Place, Work }

fn follow_advice(edit survey: Survey) -> List<Int> {
  var numbers = List<Int>()
  while next_step(survey) is some(advice) {
    before = assessment.checks(survey, :after)
    survey.change_wall(advice.wall)
    numbers.push(advice.wall.number)

    after = assessment.checks(survey, :after)
    expect after.has(advice.outcome)
    for i, found in before { expect after[i].is_balanced() or not found.is_balanced() }
  }

  numbers
}

test "the example is put right by its decayed south wall, apart from the wall that wasn't seen" {
  var survey = example.survey()
  expect follow_advice(edit survey) == [3]
  expect assessment.verdict(survey, :after) == :unconfirmed
}

test "there's no advice if there's no wall that's long enough to brace" {
  var survey = Survey(House { ground: Outline { width: 9100, depth: 9100 } })
  expect next_step(survey) is none
  place = Place { level: :ground, axis: :x, line: 0, start: 0, length: 500 }
  _ = survey.add_wall(place, :existing(Finding {}, :keep))
  expect next_step(survey) is none
}

test "a long house that's braced only on its north side isn't told to strengthen that side" {
  ground = Outline { width: 18_200, depth: 3640 }
  var survey = Survey(House { ground, roof: :mud_tile, soil: :soft })
  for (axis, line, length, construction) in [
    (Axis.x, 3640, 12_740, Construction.mud),
    (Axis.y, 0, 1820, Construction.double_plywood),
    (Axis.y, 18_200, 1820, Construction.double_plywood),
  ] {
    finding = Finding { construction, joints: :hold_downs, decay: :sound }
    _ = survey.add_wall(
      Place { level: :ground, axis, line, start: 0, length },
      :existing(finding, :keep),
    )
  }

  expect assessment.check(survey, :ground, :x, :after).balance == :measured(172)
  expect next_step(survey) is none
}

type Module = Int where 0 <= it <= 4
data Sketch { axis: Axis, line: Module, start: Module, origin: Origin }

test "advice comes to an end, unbalances nothing, and leaves the findings alone" (
  sketches: List<Sketch>,
) {
  var survey = Survey(House { ground: Outline { width: 9100, depth: 9100 } })
  for it in sketches {
    place = Place {
      level: :ground,
      axis: it.axis,
      line: it.line * 2275,
      start: it.start * 1820,
      length: 1820,
    }

    _ = survey.add_wall(place, it.origin) catch :overlaps(_) { continue }
  }

  as_found = assessment.checks(survey, :before)
  _ = follow_advice(edit survey)
  expect assessment.checks(survey, :before) == as_found
}

// It has a wall on each side. One pair can't be made stronger, so often only a cross wall can help.
fn four_walls(seed: Int) -> Survey {
  var rng = random.new(u64(seed))
  var survey = Survey(House { ground: Outline { width: 9100, depth: 9100 }, roof: :light })
  for axis in Axis.all {
    is_strongest = Int(axis) == seed % 2
    finding = Finding {
      construction: if is_strongest { :double_plywood } else { :plywood },
      joints: if is_strongest or rng.chance(0.5) { :hold_downs } else { :plates },
      decay: :sound,
    }

    for line in [0, 9100] {
      place = Place { level: :ground, axis, line, start: 0, length: 1820 + rng.below(1820) }
      _ = survey.add_wall(place, :existing(finding, :keep))
    }
  }

  survey
}

fn can_pass_by(survey: Survey, wall: Wall) -> Bool {
  :existing(finding, _) = wall.origin else panic("every wall is an old one")
  rebuilds = [Construction.plywood, :double_plywood].map(construction => Work.replace(Design {
    construction,
    joints: :hold_downs,
  }))

  (rebuilds + [Work.repair]).any(work => {
    changed = Wall { ..wall, origin: :existing(finding, work) }
    changed.strength(:after) > wall.strength(:after)
      and assessment.verdict(with_wall(survey, changed), :after) == :sound
  })
}

test "there's a suggestion whenever strengthening one wall would make the house pass" {
  var mendable = 0
  for seed in 0..500 {
    survey = four_walls(seed)
    if assessment.verdict(survey, :after) == :sound {
      expect next_step(survey) is none
    } else if survey.walls.any(wall => can_pass_by(survey, wall)) {
      expect next_step(survey) is not none
      mendable += 1
    }
  }

  expect mendable >= 100
}
