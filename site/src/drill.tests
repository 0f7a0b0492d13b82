import ./caravan { deal_drill }

// A lopsided pin is 2.5 squares from the true point and a spilled one 2.6, both away from the bait.
pub type Aim = true_point | lopsided | spilled | bait

pub fn pin_for(round: Round, aim: Aim) -> Point {
  spot = round.bait?.spot else panic("no bait")
  way = spot.minus(round.balance)
  away = if way.x > 0 { -1 } else { 1 }
  match aim {
    :true_point => round.balance
    :lopsided => round.balance.plus(Point { x: 50 * away })
    :spilled => round.balance.plus(Point { x: 51 * away })
    :bait => spot
  }
}

pub fn rounds_of(drill: Drill) -> List<Round> {
  List.filled_by(round_count, index => deal_drill(drill.seed, drill.habit, index))
}

pub fn drill_of(practice: Practice) -> Drill { practice.drill else panic("there's no drill") }

// A drill that has moved on from each of these pins.
pub fn practiced(habit: Habit, aims: [Aim]) -> Practice {
  var practice = Practice()
  practice.begin(habit, 0)
  rounds = rounds_of(drill_of(practice))
  for i, aim in aims {
    practice.pin(pin_for(rounds[i], aim))
    practice.move_on(rounds)
  }

  practice
}

test "four clean pins in a row pass, even at the twelfth, and nothing else does" {
  (pattern, length, is_passed) = each(
    ("TTTTB", 4, true),
    ("LLLL", 4, true),
    ("TTTBTTTT", 8, true),
    ("BBBBBBBBTTTT", 12, true),
    ("TTTSTTTSTTTS", 12, false),
    ("BBBBBBBBBTTT", 12, false),
  )

  aims = pattern.bytes.map(letter => match letter {
    'T' => Aim.true_point
    'L' => Aim.lopsided
    'S' => Aim.spilled
    else => Aim.bait
  })

  practice = practiced(:biggest, aims)
  drill = drill_of(practice)
  expect drill.current() is none and drill.pins.size == length and drill.is_passed == is_passed
  expect Habit.all.map(habit => practice.times_passed(habit))
    == [0, if is_passed { 1 } else { 0 }, 0]
}

type Step = pin(Aim) | move_on | play(Aim) | play_well | begin(Habit, luck: u8) | end | reload

// The rules for drills, in the words of README.md.
data Diary {
  habit: Habit? = none,
  bundles: Int = 0,
  is_pinned: Bool = false,
  run: Int = 0,
  is_over: Bool = false,
  passed: List<Habit> = [],
  seeds: Set<Int> = Set(),
}

// The rules don't ask where a bundle came from, so one stands for all.
const bundles = List.filled(12, caravan.deal(1, 3))

fn take_step(edit practice: Practice, edit diary: Diary, step: Step) {
  match step {
    :pin(aim) => {
      practice.pin(pin_for(bundles[0], aim))
      if diary.habit is none or diary.is_over or diary.is_pinned { return }
      diary.is_pinned = true
      diary.run = if aim is :true_point | :lopsided { diary.run + 1 } else { 0 }
    }
    :move_on => {
      practice.move_on(bundles)
      if not diary.is_pinned { return }
      (diary.is_pinned, diary.bundles) = (false, diary.bundles + 1)
      diary.is_over = diary.run == 4 or diary.bundles == 12
      if diary.run == 4 and diary.habit is some(habit) { diary.passed.push(habit) }
    }
    :play(aim) => for part in [Step.pin(aim), :move_on] {
      take_step(edit practice, edit diary, part)
    }
    :play_well => for _ in 0..3 { take_step(edit practice, edit diary, :play(:true_point)) }
    :begin(habit, luck) => {
      practice.begin(habit, luck)
      diary = Diary { habit, passed: diary.passed, seeds: diary.seeds }
      expect not diary.seeds.has(drill_of(practice).seed)
      diary.seeds.add(drill_of(practice).seed)
    }
    :end => {
      practice.end()
      diary = Diary { passed: diary.passed, seeds: diary.seeds }
    }
    :reload => practice = json.try_decode<Practice>(json.encode(practice)) else panic("unreadable")
  }
}

test "any practice goes as a plain diary says" (first: Habit, steps: List<Step>) {
  var practice = Practice(), diary = Diary {}
  for step in [Step.begin(first, 0)] + steps {
    take_step(edit practice, edit diary, step)
    expect practice.drill?.habit == diary.habit
    expect Habit.all.all(it => practice.times_passed(it) == diary.passed.count(was => was == it))
    drill = practice.drill else continue
    expect drill.loaded == diary.bundles and (drill.current() is none) == diary.is_over
    expect run_of(drill.attempts(bundles)) == diary.run
  }
}
