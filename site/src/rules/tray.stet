// The pots in which one pod's seeds are raised.
must not panic

import ./pods { Pot, seeds_in_a_pod }

pub type Growth = sown | sprouted | blooming
pub type Chore = water | stake

pub table chore_for(growth: Growth) -> Chore? {
  :sown     => :water
  :sprouted => :stake
  :blooming => none
}

pub data Tray { pots: [Growth; seeds_in_a_pod] = [Growth.sown; seeds_in_a_pod] }

// A chore that a pot doesn't need does nothing, so a sweep of the can may pass over it twice.
pub fn Tray.tend(edit self, pot: Pot, chore: Chore) {
  claim @is_after(old self, pot, chore)

  if chore_for(@pots[pot]) == chore {
    @pots[pot] = if chore == :water { :sprouted } else { :blooming }
  }
}

// Water sprouts a seed, and a cane brings a sprout into bloom. No other pot changes.
pub spec fn Tray.is_after(self, was: Tray, tended: Pot, chore: Chore) -> Bool {
  every pot: Pot {
    @pots[pot] == match (pot == tended, was.pots[pot], chore) {
      (true, :sown, :water) => Growth.sprouted
      (true, :sprouted, :stake) => :blooming
      else => was.pots[pot]
    }
  }
}

pub fn Tray.count_needing(self, chore: Chore) -> Int { @pots.count(it => chore_for(it) == chore) }

pub fn Tray.is_in_bloom(self) -> Bool {
  claim result == every pot: Pot { @pots[pot] == :blooming }

  @pots.all(it => it == :blooming)
}

test "a seed needs water and then a cane, and nothing else hurries it" {
  var tray = Tray {}
  for (chore, growth) in [
    (Chore.stake, Growth.sown),
    (:water, :sprouted),
    (:water, :sprouted),
    (:stake, :blooming),
    (:water, :blooming),
  ] {
    tray.tend(3, chore)
    expect tray.pots[3] == growth
  }

  expect tray.count_needing(:water) == 15 and not tray.is_in_bloom()
}
