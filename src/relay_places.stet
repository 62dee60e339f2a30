// Shoppers' places: signing in, leaving, and offering a place to the next new shopper.
part of relay

// Returns none if the shoppers' places are all taken, and none is on offer.
pub fn Relay.add_shopper(edit self, edit tx: Tx, name: Str) -> ShopperId? {
  // Rule 9: a free place is never refused, and a new shopper takes just one, of its own.
  claim if (old @shoppers).size() < @max_shoppers { result is not none }
  claim if (old self).is_consistent() {
    @shoppers.size() == min((old @shoppers).size() + 1, @max_shoppers)
  }

  claim if (old self).is_consistent() and result is some(id) {
    @has_shopper(id) and not (old self).has_shopper(id)
  }

  // Rules 3 and 10: at most one goes, only to make room, and with no visit or reply to lose.
  claim if (old self).is_consistent() {
    every each: ShopperId {
      if (old self).has_shopper(each)
          and not identical(@shoppers.get(each), (old @shoppers).get(each)) {
        (old self).is_between_visits(each)
          and (old @offered).first() == each
          and (old @shoppers).size() == @max_shoppers
          and result is not none
      }
    }
  }

  if @shoppers.size() >= @max_shoppers {
    silent = try @offered.first()
    if not @is_between_visits(silent) { panic("a shopper withdraws its offer before it acts") }
    @remove_shopper(edit tx, silent)
    tx.wake_all(place_taken.derive(Int(silent)))
  }

  id = ShopperId(@next_id())
  @shoppers.put(id, Shopper(id, name))
  id
}

pub fn Relay.remove_shopper(edit self, edit tx: Tx, id: ShopperId) {
  claim every other: ShopperId { other == id or @is_on_course(old self, other) }

  // Rule 9: its place is free again, whatever it was doing.
  claim @shoppers.size() == (old @shoppers).size() - if (old self).has_shopper(id) { 1 } else { 0 }

  if not @shoppers.has(id) { return }  // A cleanup may run twice.
  @give_up(edit tx, id)
  if @shoppers.at(id).visit is some(visit) {
    @tallies.at_to_edit(visit.journey.name).end_visit(:abandoned, visit.work, visit.was_held)
  }

  @offered.remove(id)
  @shoppers.remove(id)
}

pub fn Relay.has_shopper(self, id: ShopperId) -> Bool { @shoppers.has(id) }

fn Relay.is_between_visits(self, id: ShopperId) -> Bool {
  @shoppers.get(id) is some(shopper) and shopper.visit is none and shopper.stage is :idle
}

pub fn Relay.keeps_place_until(self, id: ShopperId) -> MonotonicTime {
  @shoppers.at(id).keeps_place_until()
}

// Lets a new shopper take this one's place, until `withdraw_offer`.
pub fn Relay.offer_place(edit self, id: ShopperId, now: MonotonicTime) {
  require @is_between_visits(id) and now >= @keeps_place_until(id)

  @offered.push_back(id)
}

pub fn Relay.is_on_offer(self, id: ShopperId) -> Bool { @offered.has(id) }

pub fn Relay.withdraw_offer(edit self, id: ShopperId) { @offered.remove(id) }
