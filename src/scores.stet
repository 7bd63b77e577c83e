// The arithmetic of attention. Every percentage is rounded down.
import json { Json }
import ./visits { Percent }

// Of the visits during which a tile was on display, how many opened it.
pub data Counts { visits: Size = 0, opened: Size = 0 } where opened <= visits

// Fewer visits, readers or openings than these say more about chance than about a story.
pub const min_visits = 30
pub const min_readers = 10
const min_openings = 10

// Expected openings are counted in millionths.
pub const million = 1_000_000

// A tile's own counts, beside those that other stories got in its position.
pub data Comparison { own: Counts, others: Counts } where others.visits >= min_visits

// The openings that the tile would have had at the other stories' rate, in millionths.
pub fn Comparison.expected(self) -> Int {
  claim result == @own.visits * million * @others.opened / @others.visits

  (@own.visits * million).mul_div(@others.opened, @others.visits, :floor) else never
}

// This is positive if the tile was opened at a higher rate than the others, and negative if lower.
spec fn lead(tile: Comparison) -> Int {
  tile.own.opened * tile.others.visits - tile.others.opened * tile.own.visits
}

spec fn did_as_usual(tile: Comparison) -> Bool { lead(tile) == 0 }

pub spec fn expected_millionths(visits: Int, others_opened: Int, others_visits: Int) -> Int {
  if others_visits > 0 { visits * 1_000_000 * others_opened / others_visits } else { 0 }
}

pub spec fn total_expected(tiles: [Comparison]) -> Int {
  tiles.sum(tile => expected_millionths(tile.own.visits, tile.others.opened, tile.others.visits))
}

pub spec fn pull_of(opened: Int, expected_millionths: Int) -> Int {
  if opened == 0 and expected_millionths < 1_000_000 { return 100 }
  100 * opened * 1_000_000 / max(expected_millionths, 1_000_000)
}

// A story's openings, as a percentage of what its positions usually get. If that's less than one
// opening, each counts as at least one, so a position that nobody opens gives neither 0 nor
// infinity.
pub fn pull_percent(tiles: [Comparison]) -> Int {
  claim result == pull_of(tiles.sum(tile => tile.own.opened), total_expected(tiles))

  // A story gets no credit for a prominent position, and no blame for a poor one.
  claim if tiles.all(tile => did_as_usual(tile)) { result == 100 }

  // However few openings it had, it isn't marked down if it did at least as well as the others.
  claim if tiles.all(tile => lead(tile) >= 0) { result >= 100 }

  // Nor is it marked down if its positions wouldn't usually have got it even one opening.
  claim if total_expected(tiles) < 1_000_000 { result >= 100 }

  // However many it had, it isn't marked up if it did no better than them.
  claim if tiles.all(tile => lead(tile) <= 0) { result <= 100 }

  var opened = 0, expected = 0
  for done, tile in tiles {
    // Without this one, the proof needs a long search.
    invariant expected == total_expected(tiles[..done])
    invariant if tiles.all(each => lead(each) >= 0) { expected <= opened * million }
    invariant if tiles.all(each => lead(each) <= 0) { expected >= opened * million }

    opened += tile.own.opened
    expected += tile.expected()
  }

  if expected < million { 100 * max(opened, 1) } else { opened * million * 100 / expected }
}

// Whether a story can be ranked by its pull. Few openings do say something, if many were expected.
pub fn has_enough_openings(tiles: [Comparison]) -> Bool {
  claim result == (tiles.sum(tile => tile.own.opened) >= 10 or total_expected(tiles) >= 10_000_000)

  tiles.sum(tile => tile.own.opened) >= min_openings
    or tiles.sum(tile => tile.expected()) >= min_openings * million
}

// How well a story keeps those who open it: the mean of the share who finished it, and the share
// of its length that they stayed for. Flicking to the end earns only half, as does staying put.
pub fn hold_percent(completion: Percent, stay: Percent) -> Percent { (completion + stay) / 2 }

pub fn attention(pull: Int, hold: Percent) -> Int { pull * hold / 100 }

pub type Verdict =
  | overlooked
  | loses_readers
  | unremarkable
  | too_few_visits
  | no_baseline
  | too_few_readers

pub Verdict is Json

// The verdict on a story that has enough visits and readers.
pub fn verdict(pull: Int, hold: Percent) -> Verdict {
  if pull <= 80 and hold >= 60 {
    :overlooked
  } else if pull >= 120 and hold <= 40 {
    :loses_readers
  } else {
    :unremarkable
  }
}
