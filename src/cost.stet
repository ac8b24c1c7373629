// What a plan costs, if its switches are counted. No number of switches outweighs a handover.
pub data Cost { handovers: Int = 0, switches: Int = 0 }

// This is more than any plan costs, so as a floor it means that there's no plan.
pub const out_of_reach = Cost { handovers: 1 << 60 }

pub fn Cost.is_below(self, other: Cost) -> Bool {
  @handovers < other.handovers or (@handovers == other.handovers and @switches < other.switches)
}

pub spec fn Cost.is_at_most(self, handovers: Int, switches: Int) -> Bool {
  @handovers < handovers or (@handovers == handovers and @switches <= switches)
}

pub fn Cost.plus(self, other: Cost) -> Cost {
  Cost { handovers: @handovers + other.handovers, switches: @switches + other.switches }
}

pub fn Cost.minus(self, other: Cost) -> Cost {
  Cost { handovers: @handovers - other.handovers, switches: @switches - other.switches }
}
