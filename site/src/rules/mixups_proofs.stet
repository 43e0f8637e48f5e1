// What the loops keep true: no suspect is wrongly listed, and each wrong shelf is listed and
// settled.
part of mixups

spec fn is_plausible(it: Suspect, findings: [Finding]) -> Bool {
  findings.get(it.short) is some(short)
    and findings.get(it.over) is some(over)
    and may_pair(short, over)
    and it.cause == cause_of(short, over)
}

spec fn wrong_shelf(short: Size, over: Size) -> Suspect {
  Suspect { short, over, cause: :wrong_shelf, likeness: 100 }
}

spec fn has_wrong_shelves(
  suspects: [Suspect],
  findings: [Finding],
  short: Size,
  overages: [Size],
) -> Bool {
  every over in overages {
    if findings.get(short)?.place.sku == findings.get(over)?.place.sku {
      suspects.has(wrong_shelf(short, over))
    }
  }
}

// If this is a wrong shelf, one of its lines has nothing left to pair.
spec fn is_settled(it: Suspect, netting: Netting) -> Bool {
  it.cause != :wrong_shelf
    or (netting.left.get(it.short) else 0) >= 0
    or (netting.left.get(it.over) else 0) <= 0
}
