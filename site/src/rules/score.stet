// Tennis's scoring, for a short match.
import ./rally { Side }

pub const games_to_win = 2

// A count for each side.
pub data Tally { human: Int = 0, computer: Int = 0 }

pub fn Tally.get(self, side: Side) -> Int {
  if side == :human { @human } else { @computer }
}

pub fn Tally.add(edit self, side: Side, amount: Int) {
  if side == :human { @human += amount } else { @computer += amount }
}

fn Tally.lead(self, side: Side) -> Int { @get(side) - @get(side.other()) }

fn takes_game(points: Tally, side: Side) -> Bool {
  points.get(side) >= 4 and points.lead(side) >= 2
}

pub type Score { pub readonly games: Tally = Tally {}, pub readonly points: Tally = Tally {} }

pub fn Score.new() -> Score { Score {} }

pub fn Score.award_point(edit self, side: Side) {
  @points.add(side, 1)
  if takes_game(@points, side) {
    @games.add(side, 1)
    @points = Tally {}
  }
}

pub fn Score.winner(self) -> Side? {
  Side.all.first_where(side => @games.get(side) >= games_to_win)
}

// The person serves first, since a serve has no time limit.
pub fn Score.server(self) -> Side {
  if (@games.human + @games.computer) % 2 == 0 { :human } else { :computer }
}

pub fn Score.is_between_games(self) -> Bool { @points == Tally {} }

// A side's points as a scoreboard shows them.
pub fn Score.points_text(self, side: Side) -> Text {
  match @points.get(side) {
    0 => "0"
    1 => "15"
    2 => "30"
    3 => "40"
    else => if @points.lead(side) > 0 { "AD" } else { "40" }
  }
}

// What hangs on the next point, if anything does.
pub fn Score.stakes(self) -> Text? {
  for side in Side.all {
    var after = copy self
    after.award_point(side)
    if not after.is_between_games() { continue }
    if after.winner() is not none { return "Match point" }
    return if side == @server() { "Game point" } else { "Break point" }
  }

  if @points.human >= 3 { "Deuce" } else { none }
}
