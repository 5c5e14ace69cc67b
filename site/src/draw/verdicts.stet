// Finds each clue a spot for its verdict, which is a tick or a red mark. That's to the upper right
// of the clue, if there's room.
import math { pi }
import ../rules/clues { Clue }
import ./layout { polar }
import ./spots { Fit, Obstacle, Spot, writing }
import ./tokens { Token }

pub data Verdict { clue: Clue, spot: Spot, is_kept: Bool }

const badge_radius = 10.5

// Two verdicts leave more than this between them, for their outlines.
const outline_room = 2.0

// A verdict keeps this far from other clues, if that covers nothing.
const elbow_room = 15.0

// It has to be this much nearer to its own clue's edge than to any other's.
const plain_margin = 4.0

// A clue whose middle is this far from another's is too far off to affect that one's verdict.
const neighborhood = 120.0

// The turns away from a verdict's usual direction that are tried, in twelfths of a circle.
const detours = [0.0, 1.0, -1.0, 2.0, -2.0, 3.0, -3.0, 4.0, -4.0, 5.0, -5.0, 6.0]

// The ways from a clue to its verdict, best first. Only a crowded clue needs the later ones, which
// are between those turns, or farther out, or closer in.
const bearings = [1.0, 1.1, 0.8].flat_map(share => [0.0, 0.5].flat_map(more => {
  detours.map(turn => polar((turn + more - 1.5) * pi / 6.0, share))
}))

// Each broken clue gets a red mark, and each of the others a tick.
pub fn verdicts_on(tokens: [Token], broken: [Clue], fish: [Obstacle]) -> List<Verdict> {
  choices = tokens.map(token => spots_beside(token, tokens))

  // Each gets a spot as if there were no fish, so that an audit can try every case in which one
  // might find none. Then it makes way for the fish, and can always stay where it is.
  var spots = List<Spot>()
  for own in choices { spots.push(best_free(own, spots, [])) }
  var verdicts = List<Verdict>()
  for at, token in tokens {
    spots.remove(at)
    spots.insert(at, best_free(choices[at], spots, fish))
    verdicts.push(Verdict {
      clue: token.clue,
      spot: spots[at],
      is_kept: not broken.has(token.clue),
    })
  }

  verdicts
}

// Where a verdict can go without being taken for another clue's, and how bad each place is.
fn spots_beside(token: Token, tokens: [Token]) -> List<Fit> {
  others = tokens.filter(
    it => it.clue != token.clue and (it.center - token.center).length() < neighborhood
  )
  obstacles = writing(token.labels()) + others.flat_map(other => other.obstacles())
  reach = token.print.between(28.3, 37.0)
  bearings
    .map(way => Spot { center: token.center + way * reach, radius: badge_radius })
    .filter(spot => token.gap(spot) < spot.radius and others.all(it => is_nearer(spot, token, it)))
    .map(spot => {
      closeness = others.sum(other => max(0.0, elbow_room - other.gap(spot)))
      Fit { spot, cost: spot.harm(obstacles) + closeness }
    })
}

// Whether a spot is plainly nearer to its own clue than to another, by their middles and edges.
fn is_nearer(spot: Spot, own: Token, other: Token) -> Bool {
  (spot.center - own.center).length() < (spot.center - other.center).length()
    and own.gap(spot) + plain_margin < other.gap(spot)
}

fn best_free(choices: [Fit], taken: [Spot], fish: [Obstacle]) -> Spot {
  free = choices.filter(it => taken.all(other => it.spot.gap(other) > outline_room))
  free.min_by(it => it.cost + it.spot.harm(fish))?.spot else panic("every reef has been audited")
}
