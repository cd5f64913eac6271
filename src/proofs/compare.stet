// Lemmas that go between legs as the code holds them, and as claims see them.
part of compare

proof fn same_legs_are_same_hops(a: Timetable, b: Timetable) {
  claim if is_permutation(a.legs.map(leg => leg.local), b.legs.map(leg => leg.local)) {
    is_permutation(a.hops(), b.hops())
  }

  permutation_map(
    a.legs.map(leg => leg.local),
    b.legs.map(leg => leg.local),
    leg => timetable.hop(leg, 0),
  )
  prove a.hops() == a.legs.map(leg => leg.local).map(leg => timetable.hop(leg, 0))
}

proof fn same_hops_are_same_legs(operating: Timetable, partner: Timetable) {
  require is_permutation(operating.hops(), partner.hops())
  claim faults.have_same_legs(operating, partner)

  prove every leg: Leg { operating.count_of(leg) == partner.count_of(leg) } by {
    // Each side has as many copies of the leg as of its hop.
    hops_count_legs(operating.legs, leg)
    hops_count_legs(partner.legs, leg)
  }
}

proof fn hops_count_legs(dated: [timetable.DatedLeg], local: Leg) {
  claim dated.map(leg => timetable.hop(leg.local, 0)).count_of(timetable.hop(local, 0))
    == dated.count(leg => leg.local == local)
}
