// Looks for shortages and overages that explain each other.
import json { Json }
import ./item { Place }
import ./likeness { Appearance, is_same_or_swapped }
import ./line { Finding }
import ./netting { Cause, Netting }

part mixups_proofs

// Someone has said that this shortage has nothing to do with this overage.
pub data Split is Json { short: Place, over: Place }

type Suspect { short: Size, over: Size, cause: Cause, likeness: Int }

// Paired lines have one SKU, or swapped ones, or neither costs over twice the other.
pub spec fn may_pair(a: Finding, b: Finding) -> Bool {
  (first, second) = (a.line.item.cost.units, b.line.item.cost.units)
  is_same_or_swapped(a.place.sku, b.place.sku) or max(first, second) <= 2 * min(first, second)
}

spec fn cause_of(short: Finding, over: Finding) -> Cause {
  if short.place.sku == over.place.sku { :wrong_shelf } else { :lookalike }
}

spec fn is_split(short: Finding, over: Finding, splits: [Split]) -> Bool {
  splits.has(Split { short: short.place, over: over.place })
}

spec fn may_be_misplaced(short: Finding, over: Finding, splits: [Split]) -> Bool {
  short.difference() < 0 < over.difference()
    and short.place.sku == over.place.sku
    and not is_split(short, over, splits)
}

// The same item on another shelf is the surest explanation, so it goes first, and it may explain
// just part of a difference. Lookalikes have to match exactly, or a chance overage could hide a
// loss.
pub fn find_mixups(findings: [Finding], splits: [Split]) -> Netting {
  claim result.differences == findings.map(finding => finding.difference())
  claim every it in result.pairs { may_pair(findings[it.short], findings[it.over]) }
  claim every it in result.pairs { it.cause == cause_of(findings[it.short], findings[it.over]) }
  claim every it in result.pairs { not is_split(findings[it.short], findings[it.over], splits) }
  claim every short, missing in result.left {
    every over, spare in result.left {
      if missing < 0 < spare {
        not may_be_misplaced(findings[short], findings[over], splits)
      }
    }
  }

  var netting = Netting(findings.map(finding => finding.difference()))
  suspects = find_suspects(findings, splits)
  for pass, (cause, must_match) in passes {
    for at, suspect in suspects {
      // The second pass settles each wrong shelf, and the last can't undo that.
      invariant if pass == 1 {
        every it in suspects[..at] { is_settled(it, netting) }
      }

      invariant if pass > 1 {
        every it in suspects { is_settled(it, netting) }
      }

      if suspect.cause != cause { continue }
      if must_match and not netting.cancels_out(suspect.short, suspect.over) { continue }
      netting.pair(suspect.short, suspect.over, cause)
    }
  }

  netting
}

const passes = [(Cause.wrong_shelf, true), (Cause.wrong_shelf, false), (Cause.lookalike, true)]

// Lists the most alike first, and of those, the nearest on the sheet.
fn find_suspects(findings: [Finding], splits: [Split]) -> List<Suspect> {
  claim every it in result { may_pair(findings[it.short], findings[it.over]) }
  claim every it in result { it.cause == cause_of(findings[it.short], findings[it.over]) }
  claim every it in result { not is_split(findings[it.short], findings[it.over], splits) }
  claim every short in 0..findings.size {
    every over in 0..findings.size {
      if may_be_misplaced(findings[short], findings[over], splits) {
        result.has(wrong_shelf(short, over))
      }
    }
  }

  appearances = findings.map(it => Appearance(it.place.sku, it.line.item.name, it.line.item.cost))
  shortages = positions(findings, difference => difference < 0)
  overages = positions(findings, difference => difference > 0)
  var suspects = List<Suspect>()
  for done, short in shortages {
    // Without this one, here and below, the proof needs a long search.
    invariant every it in suspects { is_plausible(it, findings) }
    invariant every it in shortages[..done] { has_wrong_shelves(suspects, findings, it, overages) }

    for at, over in overages {
      invariant every it in suspects { is_plausible(it, findings) }
      invariant every it in shortages[..done] {
        has_wrong_shelves(suspects, findings, it, overages)
      }

      invariant has_wrong_shelves(suspects, findings, short, overages[..at])

      if findings[short].place.sku == findings[over].place.sku {
        suspects.push(Suspect { short, over, cause: :wrong_shelf, likeness: 100 })
      } else if appearances[short].likeness(appearances[over]) is some(likeness) {
        suspects.push(Suspect { short, over, cause: :lookalike, likeness })
      }
    }
  }

  suspects.retain(it => not splits.has(Split {
    short: findings[it.short].place,
    over: findings[it.over].place,
  }))

  suspects.sort_by(it => (-it.likeness, (Int(it.short) - it.over).abs()))
  suspects
}

fn positions(findings: [Finding], is_wanted: fn(Int) -> Bool) -> List<Size> {
  claim every position, finding in findings {
    if is_wanted(finding.difference()) { result.has(position) }
  }

  var found = List<Size>()
  for position, finding in findings {
    if is_wanted(finding.difference()) { found.push(position) }
  }

  found
}
