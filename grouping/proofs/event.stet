// Lemmas about the minimums that an event has to meet.

part of event

// What one more station's P, S or both add to the counts.
pub proof fn station_adds(before: [Pick], own: [Pick], station: Int, has_p: Bool, has_s: Bool) {
  require own.size == Int(has_p) + Int(has_s)
  require if has_p { own[0].phase == :p and own[0].station == station }
  require if has_s {
    own[own.size - 1].phase == :s and own[own.size - 1].station == station
  }

  require has_no_repeat(before), every pick in before { pick.station != station }

  spec after = before + own

  claim has_no_repeat(after) and every pick in own { pick.station == station }
  claim after.count(pick => pick.phase == :p) == before.count(pick => pick.phase == :p) + Int(has_p)
  claim after.count(pick => completes_pair(after, pick))
    >= before.count(pick => completes_pair(before, pick)) + Int(has_p and has_s)
}

pub proof fn order_keeps_minimums(before: [Pick], after: [Pick], settings: Settings) {
  require meets_minimums(before, settings),
    has_no_repeat(after),
    every pick in before { after.has(pick) }

  claim meets_minimums(after, settings)

  pigeonhole(before, pick => pick, after)
  pigeonhole(
    before.filter(pick => pick.phase == :p),
    pick => pick,
    after.filter(pick => pick.phase == :p),
  )
  pigeonhole(
    before.filter(pick => completes_pair(before, pick)),
    pick => pick,
    after.filter(pick => completes_pair(after, pick)),
  )
}

pub proof fn minimums_take_two_stations(picks: [Pick], settings: Settings) {
  require meets_minimums(picks, settings), settings.min_stations >= 2

  claim spans_two_stations(picks)
}
