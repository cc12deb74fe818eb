// Which buyers a revision of the rules would cost an orchard's stored fruit.
import json { Json }
import ./crop { Spray, Stored }
import ./meaning
import ./rulebook { Code, Rulebook }
import ./spray_log { SprayLog }

// It's `stranded` if no buyer is left, counting any that the revision brings.
pub data Loss is Json { picking: Text, bins_left: Int, lost_buyers: List<Code>, stranded: Bool }

// The pickings in `stock` that lose a buyer, in its order.
pub fn of(before: Rulebook, after: Rulebook, sprays: [Spray], stock: [Stored]) -> List<Loss> {
  claim are_losses(result, before, after, sprays, stock)

  if stock.is_empty() { return [] }
  (was, now) = (SprayLog(before, sprays), SprayLog(after, sprays))
  stock.filter_map(stored => loss_of(stored, was, now))
}

fn loss_of(stored: Stored, was: SprayLog, now: SprayLog) -> Loss? {
  claim if was.sprays == now.sprays {
    if result is some(loss) {
      is_true(loss, was.rules, now.rules, now.sprays, stored)
    } else {
      meaning.keeps_its_buyers(was.rules, now.rules, now.sprays, stored.lot)
    }
  }

  takers = now.takers(stored.lot)
  lost_buyers = was.takers(stored.lot).filter(buyer => not takers.has(buyer))
  if lost_buyers.is_empty() { return none }
  prove takers.is_empty() or takers.has(takers[0])
  Loss { picking: stored.picking, bins_left: stored.bins, lost_buyers, stranded: takers.is_empty() }
}

// Each picking that loses a buyer has one true entry, and there are no others.
pub spec fn are_losses(
  losses: [Loss],
  before: Rulebook,
  after: Rulebook,
  sprays: [Spray],
  stock: [Stored],
) -> Bool {
  misses_none = every stored in stock {
    meaning.keeps_its_buyers(before, after, sprays, stored.lot)
      or any loss in losses { is_true(loss, before, after, sprays, stored) }
  }

  has_each_once = if stock.all_distinct(stored => stored.picking) {
    losses.all_distinct(loss => loss.picking)
  } else {
    true
  }

  misses_none and has_each_once and every loss in losses {
    any stored in stock { is_true(loss, before, after, sprays, stored) }
  }
}

spec fn is_true(
  loss: Loss,
  before: Rulebook,
  after: Rulebook,
  sprays: [Spray],
  stored: Stored,
) -> Bool {
  loss.picking == stored.picking
    and loss.bins_left == stored.bins
    and not meaning.keeps_its_buyers(before, after, sprays, stored.lot)
    and (every buyer: Code {
      loss.lost_buyers.has(buyer) == meaning.loses_buyer(before, after, sprays, stored.lot, buyer)
    })
    and loss.stranded
      == every buyer: Code { not meaning.would_take(after, sprays, stored.lot, buyer) }
}
