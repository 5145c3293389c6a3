// Why only the items that depend on a listed slot are reported. The spare bits that the decoder
// doesn't trust all lie in the last listed slot that it passed, or beyond it.
part of erec

// Whether the item of a turn was laid in a listed slot, or passed over one.
spec fn Transfer.meets_damage(self, turn: Int) -> Bool {
  opaque

  any other in 0..@plan.count { @is_listed(other) and @plan.reaches(turn, other) }
}

// The last of the first turns whose slot is listed, or -1.
spec fn Transfer.last_listed(self, walked: Int) -> Int {
  claim result == -1 or (0 <= result < walked and @is_listed(result))

  if walked <= 0 {
    -1
  } else if @is_listed(walked - 1) {
    walked - 1
  } else {
    @last_listed(walked - 1)
  }
}

spec fn Transfer.explains_doubt(self, spare: Spare, places: [Int], walked: Int) -> Bool {
  opaque

  trusted = spare.trusted_size else return true
  @last_listed(walked) >= 0
    and every at in trusted..places.size { @plan.turn_at(places[at]) <= @last_listed(walked) }
}

proof fn offering_explains_doubt(
  transfer: Transfer,
  before: Spare,
  after: Spare,
  used: Int,
  turn: Int,
) {
  spec plan = transfer.plan

  require 0 <= turn < plan.count, used >= 0, transfer.explains_doubt(before, plan.spare(turn), turn)
  require transfer.is_listed(turn)
    or (used <= plan.slot_size
      and is_pushed(before, transfer.sent_in(plan.own(turn))[used..], after))

  claim transfer.explains_doubt(after, skipping(plan.offered(turn), used), turn + 1)

  layout.spare_places_differ(plan, turn)
}

// The item's first untrusted bit is in the listed slot or beyond it. It's either among the places
// that the item was offered, or past the point where the walk began.
proof fn offered_doubt_is_damage(transfer: Transfer, offered: Spare, turn: Int) {
  spec plan = transfer.plan

  require transfer.is_valid(), 0 <= turn < plan.count
  require transfer.explains_doubt(offered, plan.offered(turn), turn + 1)
  require offered.trusted_size is some(trusted) and trusted < plan.item(turn).size

  claim transfer.meets_damage(turn)

  at = offered.trusted_size else 0
  if at >= plan.offered(turn).size { layout.leftovers_come_from_later_turns(plan, turn) }
  listed = transfer.last_listed(turn + 1)
  prove listed >= 0
    and plan.stage(turn, listed) <= plan.stage(turn, plan.turn_at(plan.path(turn)[at]))
}

proof fn leftover_doubt_is_damage(transfer: Transfer, spare: Spare, turn: Int) {
  spec plan = transfer.plan

  require transfer.is_valid(), 0 <= turn < plan.count
  require transfer.explains_doubt(spare, plan.leftover(turn), plan.count)
  require spare.trusted_size is some(trusted) and trusted < plan.shortfall(turn)

  claim transfer.meets_damage(turn)

  layout.leftovers_come_from_later_turns(plan, turn)
  at = plan.offered(turn).size + (spare.trusted_size else 0)
  listed = transfer.last_listed(plan.count)
  prove turn < plan.turn_at(plan.path(turn)[at]) <= listed
}
