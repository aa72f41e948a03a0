// The proof that money never moves a bale or changes a round. The page never calls it.
part of valley

// Two valleys that differ only in their books still do after a tick.
pub fn money_changes_nothing_else(rich: Valley, poor: Valley) -> ProofOnly<Bool> {
  proved require differ_only_in_books(rich, poor)
  claim result

  var one = copy rich, other = copy poor
  _ = (one.tick(), other.tick())
  proof_only(differ_only_in_books(one, other))
}

spec fn differ_only_in_books(a: Valley, b: Valley) -> Bool {
  identical((a.district, a.trade, a.weather, a.wagons), (b.district, b.trade, b.weather, b.wagons))
    and identical(
      (a.chills, a.tally, a.offers_top_ups, a.rng),
      (b.chills, b.tally, b.offers_top_ups, b.rng),
    )
}
