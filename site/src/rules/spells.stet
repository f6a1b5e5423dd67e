// Cuts a night into stretches of minutes that are alike.
import ./run { Run }
import ./thermostat { Mode }

// It begins with the minute `from`, and ends just before the minute `to`.
pub data Spell { key from: Int, to: Int }

pub spec fn is_covered(spells: [Spell], minute: Int) -> Bool {
  any spell in spells { spell.from <= minute < spell.to }
}

pub fn spells_in(run: Run, mode: Mode) -> List<Spell> {
  claim every index, minute in run.minutes { is_covered(result, index) == (minute.mode == mode) }

  spells_of(run.minutes.map(minute => minute.mode == mode))
}

pub fn backup_spells(run: Run) -> List<Spell> {
  claim every index, minute in run.minutes { is_covered(result, index) == (minute.backup_heat > 0) }

  // The chart says that the backup joins where the first spell begins.
  claim if result.first() is some(first) {
    run.minutes[first.from].backup_heat > 0
      and every earlier in 0..first.from { run.minutes[earlier].backup_heat == 0 }
  }

  spells_of(run.minutes.map(minute => minute.backup_heat > 0))
}

fn spells_of(flags: [Bool]) -> List<Spell> {
  claim every index, flag in flags { is_covered(result, index) == flag }
  claim every spell in result { 0 <= result[0].from <= spell.from < spell.to <= flags.size }

  var spells = List<Spell>()
  for index, flag in flags {
    // The spells so far cover just the marked minutes so far.
    invariant every done in 0..index { is_covered(spells, done) == flags[done] }

    if not flag { continue }
    if spells.last()?.to == index {
      spells[spells.size - 1].to = index + 1
    } else {
      spells.push(Spell { from: index, to: index + 1 })
    }
  }

  spells
}

test "spells cover just the marked minutes, and never touch" (flags: List<Bool>) {
  spells = spells_of(flags)
  for index, flag in flags {
    expect spells.count(spell => spell.from <= index < spell.to) == if flag { 1 } else { 0 }
  }

  for index in 1..spells.size { expect spells[index - 1].to < spells[index].from }
}
