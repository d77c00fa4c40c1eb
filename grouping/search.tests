import random
import ../helpers/networks { eight, sensors_of }
import ../helpers/quake { Quake, in_order, pick_at }

fn fitted(picks: [Pick], anchor: Pick, settings: Settings = Settings {}) -> List<Pick>? {
  fit = try best_fit(settings, sensors_of(eight), picks, anchor, 0.0)
  in_order(fit.members.map(position => picks[position]))
}

test "all of an earthquake's picks are found from any one of them, inland, offshore or deep" {
  quake = each(
    Quake { time_s: 10.0 },
    Quake { time_s: 10.0, longitude: -72.2 },
    Quake { time_s: 10.0, depth_km: 110.0 },
    Quake { time_s: 10.0, latitude: -31.6, longitude: -71.5, depth_km: 1.0 },
  )
  picks = quake.picks()
  expect fitted(picks, picks[each(0, 5, 15)]) == picks
}

test "a pick that doesn't fit is left out" {
  picks = Quake { time_s: 10.0 }.picks(5)
  strays = [pick_at(6, :p, 12.0), pick_at(7, :s, 40.0), pick_at(0, :p, 15.0)]
  expect fitted(in_order(picks + strays), picks[0]) == picks
}

test "an event needs enough stations, pairs and picks" {
  three = Quake { time_s: 10.0 }.picks(3)
  expect fitted(three, three[0]) == three
  stricter =
    each(Settings { min_stations: 4 }, Settings { min_pairs: 4 }, Settings { min_picks: 7 })
  expect fitted(three, three[0], stricter) is none
}

test "an earthquake beyond the greatest range isn't fitted" {
  picks = Quake { time_s: 10.0, depth_km: 110.0 }.picks()
  expect fitted(picks, picks[0], Settings { max_range_km: 60.0 }) is none
}

test "no source in a region beats the region's score" (seed: Int) {
  var rng = random.new(seed)
  picks = List.filled_by(40, _ => {
    pick_at(rng.below(8), if rng.chance(0.5) { :p } else { :s }, 20.0 * rng.float())
  })

  settings = Settings { min_stations: 2, min_pairs: 0, min_picks: 2 }
  search = Search(settings, picks[0], witnesses_of(settings, sensors_of(eight), picks, picks[0]))

  for _ in 0..50 {
    source = Point { x: 60.0 * rng.normal(), y: 60.0 * rng.normal(), z: -60.0 * rng.float() }
    scale = 20.0 * rng.float().powi(3)
    shift = Point { x: scale * rng.normal(), y: scale * rng.normal(), z: scale * rng.normal() }
    score = search.score(region(source, 0.0)) else continue
    bound = search.score(region(source.minus(shift), shift.length()))
    expect bound is some(most) and most >= score - 1e-9
  }
}
