// Tennis's scoring, for a short match.
import ./rally { Side }

pub const games_to_win = 2

// A count for each side.
pub data Tally { human: Int = 0, computer: Int = 0 }

pub fn Tally.get(self, side: Side) -> Int {
  if side == :human { @human } else { @computer }
}

pub fn Tally.add(edit self, side: Side, amount: Int) {
  if side == :human { @human += amount } else { @computer += amount }
}

fn Tally.lead(self, side: Side) -> Int { @get(side) - @get(side.other()) }

fn takes_game(points: Tally, side: Side) -> Bool {
  points.get(side) >= 4 and points.lead(side) >= 2
}

pub type Score { pub readonly games: Tally = Tally {}, pub readonly points: Tally = Tally {} }
  // Nobody gets a third game, and only one side gets a second.
  claim 0 <= @games.human <= 2 and 0 <= @games.computer <= 2 and @games.human + @games.computer <= 3
  // A game that has been won is never left on the board.
  claim 0 <= @points.human <= max(3, @points.computer + 1)
  claim 0 <= @points.computer <= max(3, @points.human + 1)
  claim if @games.human == 2 or @games.computer == 2 { @points == Tally {} }

pub fn Score.new() -> Score { Score {} }

// Once the match is won, this does nothing.
pub fn Score.award_point(edit self, side: Side) {
  claim @board() == (old self).board().after(side)

  if @winner() is not none { return }
  @points.add(side, 1)
  if takes_game(@points, side) {
    @games.add(side, 1)
    @points = Tally {}
  }
}

pub fn Score.winner(self) -> Side? {
  claim (result == :human) == (@games.human == 2)
  claim (result == :computer) == (@games.computer == 2)

  Side.all.first_where(side => @games.get(side) >= games_to_win)
}

// The person serves first, since a serve has no time limit.
pub fn Score.server(self) -> Side {
  claim result == @board().server()

  if (@games.human + @games.computer) % 2 == 0 { :human } else { :computer }
}

pub fn Score.is_between_games(self) -> Bool { @points == Tally {} }

// A side's points as a scoreboard shows them.
pub fn Score.points_text(self, side: Side) -> Text {
  spec own = if side == :human { @points.human } else { @points.computer }
  spec other = @points.human + @points.computer - own
  claim (result == "0") == (own == 0)
  claim (result == "15") == (own == 1)
  claim (result == "30") == (own == 2)
  claim (result == "40") == (own == 3 or 3 < own <= other)
  claim (result == "AD") == (other >= 3 and own == other + 1)

  match @points.get(side) {
    0 => "0"
    1 => "15"
    2 => "30"
    3 => "40"
    else => if @points.lead(side) > 0 { "AD" } else { "40" }
  }
}

// What hangs on the next point, if anything does.
pub fn Score.stakes(self) -> Text? {
  spec now = @board()
  spec if_held = now.after(now.server())
  spec if_lost = now.after(now.server().other())
  spec ends_match = not now.is_won() and (if_held.is_won() or if_lost.is_won())
  claim (result == "Match point") == ends_match
  claim (result == "Game point") == (if_held.games_played() > now.games_played() and not ends_match)
  claim (result == "Break point")
    == (if_lost.games_played() > now.games_played() and not ends_match)
  claim (result == "Deuce") == (@points.human >= 3 and @points.human == @points.computer)

  if @winner() is not none { return none }
  for side in Side.all {
    var after = copy self
    after.award_point(side)
    if not after.is_between_games() { continue }
    if after.winner() is not none { return "Match point" }
    return if side == @server() { "Game point" } else { "Break point" }
  }

  if @points.human >= 3 { "Deuce" } else { none }
}

// The claims' own account of tennis's scoring, which shares no code with Score.
pub spec data Board {
  human_games: Int = 0,
  computer_games: Int = 0,
  human_points: Int = 0,
  computer_points: Int = 0,
}

pub spec fn Board.is_won(self) -> Bool { @human_games == 2 or @computer_games == 2 }

spec fn Board.games_played(self) -> Int { @human_games + @computer_games }

pub spec fn Board.server(self) -> Side {
  if @games_played() is 0 | 2 { :human } else { :computer }
}

// A game takes four points and a lead of two, so it goes to a winner who had three and was ahead.
pub spec fn Board.after(self, winner: Side) -> Board {
  if @is_won() { return self }
  match winner {
    :human if @human_points >= 3 and @human_points > @computer_points => Board {
      human_games: @human_games + 1,
      computer_games: @computer_games,
    }
    :computer if @computer_points >= 3 and @computer_points > @human_points => Board {
      human_games: @human_games,
      computer_games: @computer_games + 1,
    }
    :human => Board { ..self, human_points: @human_points + 1 }
    :computer => Board { ..self, computer_points: @computer_points + 1 }
  }
}

pub spec fn Score.board(self) -> Board {
  Board {
    human_games: @games.human,
    computer_games: @games.computer,
    human_points: @points.human,
    computer_points: @points.computer,
  }
}
