// How long each side has to answer. All of the game's times are in milliseconds.

pub table Pace | title: Str | percent: Int {
  relaxed      | "Relaxed"  | 200
  standard     | "Standard" | 100
  quick        | "Quick"    | 60
}

fn standard_time(run: Int) -> Int { 20_000 - 3_000 * run }

pub fn human_time(run: Int, pace: Pace) -> Int { standard_time(run) * pace.percent / 100 }

// The computer has no typing to do, and nobody wants to watch it think for twenty seconds.
pub fn computer_time(run: Int) -> Int { standard_time(run) / 8 }

pub proof fn longer_run_leaves_less_time(shorter: Int, longer: Int, pace: Pace) {
  require 0 <= shorter < longer <= 4
  claim human_time(longer, pace) < human_time(shorter, pace)
  claim 0 < computer_time(longer) < computer_time(shorter)

  // Even the longest run leaves enough time to type five letters.
  claim human_time(longer, pace) >= 4_000
}

expect [0, 1, 2, 3, 4].map(run => human_time(run, :standard) / 1000) == [20, 17, 14, 11, 8]
expect human_time(4, :relaxed) == 16_000 and human_time(4, :quick) == 4_800
expect computer_time(0) == 2_500 and computer_time(4) == 1_000
