// Makes formats, chances and scores for the comparisons with the umpire's model.
import random
import ../odds { Player }
import ../rules { Lead }
import ./umpire { Card, Format, OnServe, SetFormat, start_of_set }

pub type UpToFour = Int where 0 <= it <= 4
pub type Few = Int where 1 <= it <= 4
pub type SmallBestOf = Int where 1 <= it <= 5, it % 2 == 1
pub type SmallEnding = tiebreak(delay: UpToFour, target: Few) | advantage | deciding_game

pub fn small_set(set_target: Few, ending: SmallEnding) -> SetFormat {
  SetFormat {
    target: set_target,
    ending: match ending {
      :tiebreak(delay, target) => :tiebreak(set_target - 1 + delay, target)
      :advantage => :advantage
      :deciding_game => :deciding_game
    },
  }
}

// A format that's small enough for the model to solve quickly. A test draws one as a parameter.
pub data SmallFormat {
  game: (Few, Lead),
  set: (Few, SmallEnding),
  final_set: (Few, SmallEnding),
  best_of: SmallBestOf,
}

pub fn SmallFormat.format(self) -> Format {
  Format {
    game_target: @game.0,
    game_lead: @game.1,
    set: small_set(@set.0, @set.1),
    final_set: small_set(@final_set.0, @final_set.1),
    best_of: @best_of,
  }
}

// The points that each player wins and loses on serve, so their chances can have different wholes.
pub data SmallServers { a: (UpToFour, UpToFour), b: (UpToFour, UpToFour) }

pub fn SmallServers.on_serve(self) -> OnServe { [small_chance(@a), small_chance(@b)] }

fn small_chance(record: (Int, Int)) -> (Int, Int) { (record.0, max(record.0 + record.1, 1)) }

// Chances that are drawn at random are seldom both 0, or both 1.
pub fn deadlocked_servers(always_win: Bool) -> OnServe {
  if always_win { [(1, 1), (3, 3)] } else { [(0, 1), (0, 3)] }
}

// Returns the card after up to `length` points. The player who's behind is favored, so ties run
// long.
pub fn play_at_random(format: Format, first: Player, seed: u64, length: Int) -> Card {
  var card = Card { board: start_of_set(Int(first)) }, rng = random.new(seed)
  for _ in 0..length {
    board = card.board
    score = if board.points[0] == board.points[1] { board.games } else { board.points }
    lead = (score[0] - score[1]).sign()
    card = format.marked(card, if rng.below(6) < 3 + lead { 1 } else { 0 }) else continue
  }

  card
}

// Lists every card that play can come to with no number above `most`.
pub fn every_card(format: Format, most: Int) -> Set<Card> {
  var waiting: List<Card> = [Card { board: start_of_set(0) }], found = Set<Card>()
  while waiting.pop() is some(card) {
    if card.board.highest() > most or found.has(card) { continue }
    waiting += [0, 1].filter_map(winner => format.marked(card, winner))
    found.add(card)
  }

  found
}
