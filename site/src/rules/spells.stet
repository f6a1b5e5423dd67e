// Cuts a night into stretches of minutes that are alike.
import ./night { Run }
import ./thermostat { Minute, Mode }

// It begins with the minute `from`, and ends just before the minute `to`.
pub data Spell { key from: Int, to: Int }

pub fn spells_in(run: Run, mode: Mode) -> List<Spell> {
  spells_of(run.minutes.map(minute => minute.mode == mode))
}

pub fn backup_spells(run: Run) -> List<Spell> {
  spells_of(run.minutes.map(minute => minute.backup_heat > 0))
}

fn spells_of(flags: [Bool]) -> List<Spell> {
  var spells = List<Spell>()
  for index, flag in flags {
    if not flag { continue }
    if spells.last()?.to == index {
      spells[spells.size - 1].to = index + 1
    } else {
      spells.push(Spell { from: index, to: index + 1 })
    }
  }

  spells
}

test "spells cover just the marked minutes, and never touch" (flags: List<Bool>) {
  spells = spells_of(flags)
  for index, flag in flags {
    expect spells.count(spell => spell.from <= index < spell.to) == if flag { 1 } else { 0 }
  }

  for index in 1..spells.size { expect spells[index - 1].to < spells[index].from }
}
