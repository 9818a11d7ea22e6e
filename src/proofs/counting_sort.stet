// Why Replay.keep's counting sort gives each walker a role, in order. `needs` has the junction that
// each walker is needed until.
part of replay

// Where the roles for this junction begin.
spec fn block_start(needs: [u32], junction: Int) -> Int {
  claim 0 <= result <= needs.size

  needs.count(until => until > junction)
}

// Where the next one goes, once the first `done` walkers have theirs.
spec fn next_place(needs: [u32], junction: Int, done: Int) -> Int {
  decreases done
  claim result >= block_start(needs, junction)

  if done <= 0 or done > needs.size { return block_start(needs, junction) }
  next_place(needs, junction, done - 1) + Int(needs[done - 1] == junction)
}

spec fn are_placed(needs: [u32], roles: [Role], places: [u32], done: Int) -> Bool {
  0 <= done <= needs.size
    and roles.size == needs.size
    and (every junction, place in places {
      place == next_place(needs, junction, done) and every at, role in roles {
        if block_start(needs, junction) <= at < place { role.until == junction }
      }
    })
    and every who in 0..done {
      at = next_place(needs, needs[who], who)
      needs[who] < places.size
        and at < places[needs[who]]
        and at < roles.size
        and roles[at].who == who
        and roles[at].until == needs[who]
    }
}

proof fn places_count(needs: [u32], junction: Int, done: Int) {
  require 0 <= done <= needs.size
  claim next_place(needs, junction, done) + needs[..done].count(until => until > junction)
    == block_start(needs, junction) + needs[..done].count(until => until > junction - 1)

  if done > 0 { places_count(needs, junction, done - 1) }
}

proof fn blocks_adjoin(needs: [u32], junction: Int) {
  claim next_place(needs, junction, needs.size) == block_start(needs, junction - 1)

  places_count(needs, junction, needs.size)
}

proof fn blocks_are_apart(needs: [u32], junction: Int, lower: Int, done: Int) {
  require 0 <= done <= needs.size
  claim if lower < junction {
    next_place(needs, junction, done) <= block_start(needs, lower)
  }

  blocks_adjoin(needs, junction)
}

proof fn placing_harms_no_other(needs: [u32], roles: [Role], places: [u32], role: Role) {
  require are_placed(needs, roles, places, role.who), role.who < needs.size
  require role.until == needs[role.who], role.until < places.size

  spec at = places[role.until]
  claim every junction, place in places {
    junction == role.until or at < block_start(needs, junction) or place <= at
  } by {
    blocks_are_apart(needs, junction, role.until, role.who)
    blocks_are_apart(needs, role.until, junction, role.who + 1)
  }
}

proof fn is_in_its_block(needs: [u32], roles: [Role], places: [u32], at: Int, junction: Int) {
  require are_placed(needs, roles, places, needs.size)
  require 0 <= junction <= places.size, 0 <= at < block_start(needs, junction - 1)
  decreases places.size - junction
  claim block_start(needs, roles[at].until) <= at < block_start(needs, roles[at].until - 1)

  blocks_adjoin(needs, junction)
  if at < block_start(needs, junction) { is_in_its_block(needs, roles, places, at, junction + 1) }
}

proof fn all_placed_are_in_order(needs: [u32], roles: [Role], places: [u32]) {
  require are_placed(needs, roles, places, needs.size)
  claim cast.are_in_order(roles)

  prove every later in 0..roles.size {
    every earlier in 0..later { roles[earlier].until >= roles[later].until }
  } by {
    is_in_its_block(needs, roles, places, earlier, 0)
    is_in_its_block(needs, roles, places, later, 0)
  }
}
