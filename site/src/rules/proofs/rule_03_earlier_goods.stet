// Rule 3: a changed recipe applies only to goods made after the change.
//
// Book.change_recipe and Book.withdraw_change claim that of the recipes. This proves it of the
// draws themselves.
import time
import ../book { Book, differs_only_after }
import ../ledger { replay, untouched_lots }
import ../lots { Draw, Lot, Need }
import ../needs { are_needs_of, called_for, goes_before, is_as_logged, needed_by, needs_in_order }
import ../units { MaterialId }
import ./turn_order {
  has_had_turns, is_named_then_by_use, is_settled_by, only_earlier_needs_count, settled_by,
  shares_of,
}

spec fn settled_draws(lot: Lot, day: time.Date) -> [Draw] {
  lot.draws.filter(draw => is_settled_by(draw.need, day))
}

// Book.change_recipe and Book.withdraw_change both claim what this requires, for the change's day.
// So goods that were made up to then draw just what they did, from the same lots, and so do the
// entries that name a lot, whatever their dates.
pub proof fn earlier_goods_keep_their_draws(before: Book, after: Book, day: time.Date) {
  require differs_only_after(before, after, day)

  // These are calls that the replays make, so this only says that both of those finish.
  require needs_in_order(before) returns _ and needs_in_order(after) returns _
  claim replay(after).lots.size == replay(before).lots.size
  claim every at, lot in replay(after).lots {
    lot.id == replay(before).lots[at].id
      and settled_draws(lot, day) == settled_draws(replay(before).lots[at], day)
  }

  (old_lots, new_lots) = (replay(before).lots, replay(after).lots)
  (old_needs, new_needs) = (needs_in_order(before), needs_in_order(after))
  queue = untouched_lots(before)

  // Both replays start from the same lots, and have the same needs up to the day.
  prove identical(untouched_lots(after), queue)
  prove every material: MaterialId {
    identical(settled_by(old_needs, material, day), settled_by(new_needs, material, day))
  } by {
    same_settled_needs(before, after, old_needs, new_needs, material, day)
  }

  same_settled_draws(queue, old_needs, new_needs, old_lots, new_lots, day)
}

proof fn same_settled_draws(
  queue: [Lot],
  old_needs: [Need],
  new_needs: [Need],
  old_lots: [Lot],
  new_lots: [Lot],
  day: time.Date,
) {
  require has_had_turns(queue, old_needs, old_lots) and has_had_turns(queue, new_needs, new_lots)
  require is_named_then_by_use(old_needs) and is_named_then_by_use(new_needs)
  require every material: MaterialId {
    identical(settled_by(old_needs, material, day), settled_by(new_needs, material, day))
  }

  claim every at, lot in new_lots { settled_draws(lot, day) == settled_draws(old_lots[at], day) }

  prove every at, lot in new_lots {
    settled_draws(lot, day) == settled_draws(old_lots[at], day)
  } by {
    only_earlier_needs_count(queue, old_needs, lot.arrival.material, day)
    only_earlier_needs_count(queue, new_needs, lot.arrival.material, day)

    // That's said of shares, so it's carried over to the draws in both ledgers.
    filter_shares(old_lots[at].draws, day)
    filter_shares(lot.draws, day)
    same_shares(settled_draws(lot, day), settled_draws(old_lots[at], day))
  }
}

proof fn filter_shares(draws: [Draw], day: time.Date) {
  claim shares_of(draws).filter(it => is_settled_by(it.need, day))
    == shares_of(draws.filter(draw => is_settled_by(draw.need, day)))
}

proof fn same_shares(a: [Draw], b: [Draw]) {
  require shares_of(a) == shares_of(b)
  claim a == b
}

proof fn has_need(book: Book, needs: [Need], need: Need) {
  require are_needs_of(book, needs) and is_as_logged(book, need)
  claim needs.has(need)

  prove needed_by(needs, need.outflow, need.material) > 0
}

proof fn is_in_both(before: Book, after: Book, need: Need, day: time.Date) {
  require differs_only_after(before, after, day) and is_settled_by(need, day)
  claim is_as_logged(before, need) == is_as_logged(after, need)

  // Only goods have a recipe, and for this day of making it's the same in both books.
  outflow = before.outflows.get(need.outflow) else return
  :goods(goods) = outflow.contents else return
  if need.named_lot is not none or need.used_on != (goods.made_on else outflow.date) { return }
  prove before.products.has(goods.product)
  old_recipe = before.products[goods.product].recipe_for(need.used_on)
  new_recipe = after.products[goods.product].recipe_for(need.used_on)
  prove new_recipe == old_recipe
  prove new_recipe.get(need.material) == old_recipe.get(need.material)
  prove called_for(after, need.outflow, need.material)
    == called_for(before, need.outflow, need.material)
}

proof fn same_settled_needs(
  before: Book,
  after: Book,
  old_needs: [Need],
  new_needs: [Need],
  material: MaterialId,
  day: time.Date,
) {
  require differs_only_after(before, after, day)
    and are_needs_of(before, old_needs)
    and are_needs_of(after, new_needs)
  claim identical(settled_by(old_needs, material, day), settled_by(new_needs, material, day))

  (a, b) = (settled_by(old_needs, material, day), settled_by(new_needs, material, day))

  // A settled need that's as logged in one book is so in the other, and is then among its needs.
  prove every need in a { b.has(need) } by {
    prove old_needs.has(need) and is_settled_by(need, day)
    is_in_both(before, after, need, day)
    has_need(after, new_needs, need)
  }

  // The same goes the other way.
  prove every need in b { a.has(need) } by {
    prove new_needs.has(need) and is_settled_by(need, day)
    is_in_both(before, after, need, day)
    has_need(before, old_needs, need)
  }

  same_members_sorted(a, b, (x, y) => goes_before(x, y))
}
