import ./assembler
import ./helpers { plain_outcomes, random_cartridge }

fn plain_choices(cartridge: Cartridge, start: Machine, hold: Int, lookahead: Int) -> List<Choice> {
  var choices = List<Choice>()
  for at, outcome in plain_outcomes(cartridge, start, hold, lookahead) {
    if edit choices.first_where(choice => choice.outcome == outcome) is some(choice) {
      choice.merged.push(Action.all[at])
    } else {
      choices.push(Choice { action: Action.all[at], merged: [], outcome })
    }
  }

  if choices.size == 1 { [] } else { choices }
}

test "trials that stop early find what whole trials do" {
  var sizes = Set<Int>(), late_merges = 0
  for seed in 0..400 {
    cartridge = random_cartridge(u64(seed))
    machine = console.replay(cartridge, [u8.wrap(seed), 0])
    for (hold, lookahead) in [(1, 1), (1, 2), (1, 5), (3, 3), (2, 12)] {
      choices = find_choices(cartridge, machine, hold, lookahead)
      expect choices == plain_choices(cartridge, machine, hold, lookahead)
      sizes.add(choices.size)
      if choices.size < plain_choices(cartridge, machine, hold, hold).size { late_merges += 1 }
    }
  }

  // The programs have to be varied enough for this test to mean something.
  expect sizes == Set.of([0, 2, 3, 4, 5, 6, 7, 8, 9]) and late_merges > 100
}

fn offered(source: Str, hold: TrialFrames, lookahead: TrialFrames) -> Text {
  choices = find_choices(assembler.assemble(source), Machine {}, hold, lookahead)
  choices.map(choice => Text(choice.action.name)).join(" ")
}

// Shifts each pad out of memory, by a bit in each frame.
const fading = "pad r0\nload r1 0\nshr r1 1\nmerge r1 r0\nstore r1 0"

// Keeps the pad of the third frame.
const third_frame = "load r0 0\nadd r0 1\nstore r0 0\njne r0 3 end\npad r1\nstore r1 1\nend:"

test offered {
  "", 1, 30                    => ""
  "pad r0\ntone r0", 1, 1      => ""
  "pad r0\nstore r0 255", 1, 1 => "wait up down left right a b select start"
  "pad r0\nstore r0 255", 1, 2 => ""
  fading, 1, 7                 => "wait select start"
  fading, 1, 8                 => "wait start"
  fading, 1, 9                 => ""
  third_frame, 2, 30           => ""
  third_frame, 3, 30           => "wait up down left right a b select start"
}

test "two buttons that do the same thing are one choice" {
  jumping = assembler.assemble("pad r0\nmask r0 17\njeq r0 0 end\nset r0 1\nstore r0 0\nend:")
  choices = find_choices(jumping, Machine {}, 1, 10)
  expect choices.map(choice => choice.action) == [:wait, :up]
  expect choices[0].merged == [:down, :left, :right, :b, :select, :start]
  expect choices[1].merged == [:a] and choices[1].outcome.memory[0] == 1
}
