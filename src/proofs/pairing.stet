// Why a leg that's left over by the passes for identical legs is oversold or undersold. Each pair
// takes one copy of a leg from each side, so the side that has a copy left had more of them.
part of pairing

// How many of the legs before `end` are marked, and are the same as `leg`.
spec fn marked(dated: [DatedLeg], marks: [Bool], leg: Leg, end: Int) -> Int {
  if end <= 0 or end > dated.size or end > marks.size { return 0 }
  marked(dated, marks, leg, end - 1) + Int(marks[end - 1] and dated[end - 1].local == leg)
}

spec fn Pairing.is_paired(self) -> [Bool] { @flown_as.map(operated => operated is not none) }

// Says that every pair is of twins, so both sides have paired as many copies of each leg.
spec fn Pairing.is_balanced(self) -> Bool {
  opaque
  (every at, operated in @flown_as {
    if operated is some(twin) { @operating.legs[twin].local == @partner.legs[at].local }
  })
    and every leg: Leg {
      marked(@partner.legs, @is_paired(), leg, @flown_as.size)
        == marked(@operating.legs, @is_sold, leg, @is_sold.size)
    }
}

proof fn one_more_marked(dated: [DatedLeg], marks: [Bool], at: Int, leg: Leg, end: Int) {
  require 0 <= at < marks.size and not marks[at] and end <= marks.size == dated.size
  claim marked(dated, marks.with_item_at(at, true), leg, end)
    == marked(dated, marks, leg, end) + Int(at < end and dated[at].local == leg)
}

proof fn all_marked(dated: [DatedLeg], marks: [Bool], leg: Leg, end: Int) {
  require 0 <= end <= marks.size == dated.size

  spec copies = dated[..end].count(each => each.local == leg)
  claim marked(dated, marks, leg, end) <= copies
  claim (marked(dated, marks, leg, end) == copies)
    == every at in 0..end { marks[at] or dated[at].local != leg }

  if end > 0 { all_marked(dated, marks, leg, end - 1) }
}

proof fn nothing_is_balanced(pairing: Pairing) {
  require every operated in pairing.flown_as { operated is none }
  require every is_sold in pairing.is_sold { not is_sold }
  claim pairing.is_balanced()
}

proof fn twins_keep_balance(before: Pairing, after: Pairing, published: Int, operated: Int) {
  require identical(after.operating, before.operating) and identical(after.partner, before.partner)
  require 0 <= published < before.flown_as.size and 0 <= operated < before.is_sold.size
  require before.flown_as[published] is none and not before.is_sold[operated]
  require after.flown_as.size == before.flown_as.size
  require every at, twin in after.flown_as {
    if at == published { twin is some(it) and it == operated } else { twin == before.flown_as[at] }
  }

  require after.is_sold == before.is_sold.with_item_at(operated, true)
  claim if before.is_balanced()
      and before.partner.legs[published].local == before.operating.legs[operated].local {
    after.is_balanced()
  }

  if before.is_balanced()
      and before.partner.legs[published].local == before.operating.legs[operated].local {
    prove after.is_paired() == before.is_paired().with_item_at(published, true)

    // Both counts go up by one for the twins' leg, and neither moves for any other.
    prove every leg: Leg {
      marked(after.partner.legs, after.is_paired(), leg, after.flown_as.size)
        == marked(after.operating.legs, after.is_sold, leg, after.is_sold.size)
    } by {
      one_more_marked(before.partner.legs, before.is_paired(), published, leg, before.flown_as.size)
      one_more_marked(before.operating.legs, before.is_sold, operated, leg, before.is_sold.size)
    }
  }
}

proof fn only_oversold_are_left(pairing: Pairing) {
  spec operating = pairing.operating
  spec partner = pairing.partner

  require pairing.is_balanced() and pairing.is_complete(pairing.flown_as.size)

  claim every at, leg in partner.legs {
    is_oversold(leg.local, operating, partner)
      or (pairing.flown_as[at] is some(twin) and operating.legs[twin].local == leg.local)
  } by {
    all_marked(partner.legs, pairing.is_paired(), leg.local, partner.legs.size)
    all_marked(operating.legs, pairing.is_sold, leg.local, operating.legs.size)
  }

  claim every at, leg in operating.legs {
    pairing.is_sold[at] or is_undersold(leg.local, operating, partner)
  } by {
    all_marked(partner.legs, pairing.is_paired(), leg.local, partner.legs.size)
    all_marked(operating.legs, pairing.is_sold, leg.local, operating.legs.size)
  }
}
