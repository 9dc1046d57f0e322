// The two pumps, and the one log of what they've given. The log belongs to the pumps and not to a
// controller, so a takeover has nothing to copy, and can't lose a dose or count one twice.
import ./measures { Amounts, Minute, MixingMinutes, Pulse, Pump, day_of }

// A pulse that really ran.
pub data Dose { minute: Minute, pulse: Pulse }

pub spec fn given_on(doses: [Dose], day: Int, pump: Pump) -> Int {
  doses.sum(dose => {
    if dose.pulse.pump == pump and day_of(dose.minute) == day { Int(dose.pulse.ml) } else { 0 }
  })
}

pub type Pumps {
  pub readonly limits: Amounts,
  pub readonly mixing_minutes: MixingMinutes,
  pub readonly now: Minute = 0,
  pub readonly doses: List<Dose> = [],
  pub readonly used_today: Amounts = Amounts {},
}
  // **Daily limits.** On no day does a pump give more than its limit.
  claim every day: Int {
    given_on(@doses, day, :nutrient) <= @limits.nutrient
      and given_on(@doses, day, :acid) <= @limits.acid
  }

  // **Counted once.** Today's counts are exactly the sums of today's doses.
  claim @used_today.nutrient == given_on(@doses, day_of(@now), :nutrient)
  claim @used_today.acid == given_on(@doses, day_of(@now), :acid)

  // **Kept apart.** Doses from different pumps are at least a mixing period apart.
  claim every i in 0..@doses.size {
    every j in i + 1..@doses.size {
      @doses[i].minute <= @doses[j].minute
        and (@doses[i].pulse.pump == @doses[j].pulse.pump
          or @doses[j].minute - @doses[i].minute >= @mixing_minutes)
    }
  }

  claim every dose in @doses { dose.minute <= @now }

pub fn Pumps.new(limits: Amounts, mixing_minutes: MixingMinutes) -> Pumps {
  claim result.limits == limits and result.now == 0 and result.doses.is_empty()
  claim result.mixing_minutes == mixing_minutes

  Pumps { limits, mixing_minutes }
}

// Returns how many mL this pump may give now.
pub fn Pumps.allowance(self, pump: Pump) -> Size {
  claim result
    == if @is_waiting(pump) {
      0
    } else {
      @limits.of_pump(pump) - given_on(@doses, day_of(@now), pump)
    }

  if @is_waiting(pump) { 0 } else { @left_today(pump) }
}

// Returns how many mL are left of this pump's daily limit.
pub fn Pumps.left_today(self, pump: Pump) -> Size {
  claim result == @limits.of_pump(pump) - given_on(@doses, day_of(@now), pump)

  @limits.of_pump(pump) - @used_today.of_pump(pump)
}

// Returns true while a dose from the other pump is still mixing.
pub fn Pumps.is_waiting(self, pump: Pump) -> Bool {
  claim result == any dose in @doses {
    dose.pulse.pump != pump and @now - dose.minute < @mixing_minutes
  }

  @doses.last() is some(last) and last.pulse.pump != pump and @now - last.minute < @mixing_minutes
}

pub fn Pumps.run(edit self, pulse: Pulse) {
  proved require pulse.ml <= @allowance(pulse.pump)
  claim @doses == old @doses + [Dose { minute: @now, pulse }]
  claim @now == old @now and @limits == old @limits
  claim @mixing_minutes == old @mixing_minutes

  @doses.push(Dose { minute: @now, pulse })
  match pulse.pump {
    :nutrient => @used_today.nutrient += pulse.ml
    :acid => @used_today.acid += pulse.ml
  }
}

pub fn Pumps.pass_minute(edit self) {
  claim @now == old @now + 1 and @doses == old @doses and @limits == old @limits
  claim @mixing_minutes == old @mixing_minutes

  if day_of(@now + 1) != day_of(@now) { @used_today = Amounts {} }
  @now += 1
}
