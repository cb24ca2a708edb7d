import ../rules/dictionary { Level }

pub const ink = "#101a2b"
pub const chalk = "#fffdf4"
pub const ball_yellow = "#e3f53c"
pub const alarm_red = "#ff5a52"

// The page's lists use these too, so that a letter has the same color everywhere.
pub const lane_colors: [Literal; 5] = ["#ff8f8a", "#ffc247", "#b5ec5a", "#5fdcf0", "#cfa8ff"]

pub data Venue { court: Str, surround: Str, wall: Str, stands: Str, shirt: Str, attendance: F64 }

// Each level plays on its own surface, and draws a bigger crowd than the one before.
pub fn venue_for(level: Level) -> Venue {
  (court, surround, wall, stands, shirt, attendance) = match level {
    :rookie => ("#2f74b5", "#3f8f6b", "#17483c", "#1b3340", "#ffb020", 0.55)
    :club => ("#c2602f", "#a94f27", "#1d4a36", "#2c2a30", "#28c3b0", 0.7)
    :pro => ("#3d8b40", "#2e7236", "#3b2566", "#172a26", "#b58cff", 0.85)
    :legend => ("#33308f", "#1b1b4f", "#0d0d2b", "#0c0f22", "#ff4f79", 1.0)
  }

  Venue { court, surround, wall, stands, shirt, attendance }
}
