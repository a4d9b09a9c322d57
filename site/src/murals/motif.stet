// The stencils that the patches are cut from.

pub type Motif = sun | whale | tree | boat | cloud | gull

// An SVG path that stays within 50 of the origin. A shape inside another one is a hole.
pub fn Motif.outline(self) -> Str {
  match self {
    :sun => """
      M-31 0a31 31 0 1 0 62 0a31 31 0 1 0-62 0Z M-7-36 0-50 7-36Z M-7 36 0 50 7 36Z
      M-36-7-50 0-36 7Z M36-7 50 0 36 7Z M20.5-30.4 35.4-35.4 30.4-20.5Z
      M-20.5-30.4-35.4-35.4-30.4-20.5Z M20.5 30.4 35.4 35.4 30.4 20.5Z
      M-20.5 30.4-35.4 35.4-30.4 20.5Z
      """
    :whale => """
      M-50 6C-50-14-34-20-16-19C6-18 12 2 26 0Q33-2 32-11Q21-14 21-26Q32-25 36-18Q40-26 50-26
      Q51-14 42-10C44 14 22 27-4 27Q-2 33 3 36Q-12 36-17 27C-40 27-50 20-50 6Z
      M-35 5a3 3 0 1 0 6 0a3 3 0 1 0-6 0Z
      """
    :tree => """
      M-5 50V24C-22 32-44 20-36 0C-46-16-34-34-20-32C-16-55 16-55 20-32C34-34 46-16 36 0
      C44 20 22 32 5 24V50Z M-24-10a3 3 0 1 0 6 0a3 3 0 1 0-6 0Z M10-22a3 3 0 1 0 6 0a3 3 0 1 0-6 0Z
      M17 7a3 3 0 1 0 6 0a3 3 0 1 0-6 0Z
      """
    :boat =>
      "M-48 24H48Q42 44 26 44H-26Q-42 44-48 24Z M14-48V18H-42Q-28-26 14-48Z M20-30Q40-10 44 18H20Z"
    :cloud => "M-32 26A18 18 0 0 1-32-10A24 24 0 0 1 13-18A16 16 0 0 1 35-4A15 15 0 0 1 34 26Z"
    :gull => """
      M-50 14-22 8Q-38-10-34-40Q-4-34 8-6Q16-22 30-20Q37-19 40-13L50-9 40-5
      C36 24 8 34-18 25L-40 36-37 23Z M28-11a2 2 0 1 0 4 0a2 2 0 1 0-4 0Z
      """
  }
}
