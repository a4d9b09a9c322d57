// The stencils that the patches are cut from.

pub type Motif =
  | sun
  | whale
  | tree
  | boat
  | cloud
  | gull
  | tulip
  | leaf
  | butterfly
  | pear
  | mushroom
  | watering_can
  | moon
  | balloon
  | door
  | star
  | cat
  | clock

pub fn Motif.noun(self) -> Text { @name.replace("_", " ") }

// An SVG path that stays within 50 of the origin. A shape inside another one is a hole.
pub fn Motif.outline(self) -> Str {
  match self {
    :sun => """
      M-31 0a31 31 0 1 0 62 0a31 31 0 1 0-62 0Z M-7-36 0-50 7-36Z M-7 36 0 50 7 36Z
      M-36-7-50 0-36 7Z M36-7 50 0 36 7Z M20.5-30.4 35.4-35.4 30.4-20.5Z
      M-20.5-30.4-35.4-35.4-30.4-20.5Z M20.5 30.4 35.4 35.4 30.4 20.5Z
      M-20.5 30.4-35.4 35.4-30.4 20.5Z
      """
    :whale => """
      M-50 6C-50-14-34-20-16-19C6-18 12 2 26 0Q33-2 32-11Q21-14 21-26Q32-25 36-18Q40-26 50-26
      Q51-14 42-10C44 14 22 27-4 27Q-2 33 3 36Q-12 36-17 27C-40 27-50 20-50 6Z
      M-35 5a3 3 0 1 0 6 0a3 3 0 1 0-6 0Z
      """
    :tree => """
      M-5 50V24C-22 32-44 20-36 0C-46-16-34-34-20-32C-16-55 16-55 20-32C34-34 46-16 36 0
      C44 20 22 32 5 24V50Z M-24-10a3 3 0 1 0 6 0a3 3 0 1 0-6 0Z M10-22a3 3 0 1 0 6 0a3 3 0 1 0-6 0Z
      M17 7a3 3 0 1 0 6 0a3 3 0 1 0-6 0Z
      """
    :boat =>
      "M-48 24H48Q42 44 26 44H-26Q-42 44-48 24Z M14-48V18H-42Q-28-26 14-48Z M20-30Q40-10 44 18H20Z"
    :cloud => "M-32 26A18 18 0 0 1-32-10A24 24 0 0 1 13-18A16 16 0 0 1 35-4A15 15 0 0 1 34 26Z"
    :gull => """
      M-50 14-22 8Q-38-10-34-40Q-4-34 8-6Q16-22 30-20Q37-19 40-13L50-9 40-5
      C36 24 8 34-18 25L-40 36-37 23Z M28-11a2 2 0 1 0 4 0a2 2 0 1 0-4 0Z
      """
    :tulip => """
      M-26-46-12-33 0-50 12-33 26-46C34-14 22 2 4 5V36Q14 12 42 12Q38 48 4 50H-4Q-38 48-42 12
      Q-14 12-4 36V5C-22 2-34-14-26-46Z
      """
    :leaf =>
      "M-47 42-36 31C-54-18-8-48 46-45C50 8 18 54-31 36L-42 47Z M-24 24Q2 2 24-24Q-2-2-24 24Z"
    :butterfly => """
      M0-14C14-48 50-48 50-24C50-6 38 2 26 4C52 16 40 48 20 42Q6 38 0 18Q-6 38-20 42
      C-40 48-52 16-26 4C-38 2-50-6-50-24C-50-48-14-48 0-14Z M25-21a6 6 0 1 0 12 0a6 6 0 1 0-12 0Z
      M-37-21a6 6 0 1 0 12 0a6 6 0 1 0-12 0Z M19 25a4 4 0 1 0 8 0a4 4 0 1 0-8 0Z
      M-27 25a4 4 0 1 0 8 0a4 4 0 1 0-8 0Z
      """
    :pear => """
      M-2-35-6-48-1-50 2-40Q10-54 26-47Q18-34 4-35C20-32 15-14 26-2C46 22 30 50 0 50S-46 22-26-2
      C-15-14-20-33-2-35Z
      """
    :mushroom => """
      M-49 2C-49-60 49-60 49 2Q49 9 13 10L19 39Q0 54-19 39L-13 10Q-49 9-49 2Z
      M-33-10a6 6 0 1 0 12 0a6 6 0 1 0-12 0Z M-15-29a4 4 0 1 0 8 0a4 4 0 1 0-8 0Z
      M15-16a7 7 0 1 0 14 0a7 7 0 1 0-14 0Z
      """
    :watering_can => """
      M-15-22H27L28-14C58-20 56 24 31 25L32 38H-20L-19 24-41-9-50-9-35-26-34-16-17 2Z
      M28.5-7 30.5 18C47 16 49-11 28.5-7Z
      """
    :moon => "M8-47A48 48 0 1 0 46 16A37 37 0 0 1 8-47Z"
    :balloon => """
      M-10 28C-20 14-36 4-36-16C-36-61 36-61 36-16C36 4 20 14 10 28L9 38H11L9 50H-9L-11 38H-9Z
      M-7 29-6 38H6L7 29Z
      """
    :door => """
      M-31 43V-19A31 31 0 0 1 31-19V43H39V50H-39V43Z M-20-17H-4V-38Q-20-34-20-17Z
      M20-17H4V-38Q20-34 20-17Z M17 13a3 3 0 1 0 6 0a3 3 0 1 0-6 0Z
      """
    :star => "M0-48 15-17 49-12 25 12 30 46 0 30-30 46-25 12-49-12-15-17Z"
    :cat => """
      M-27-50-12-38H4L19-50 22-26Q23-12 12-5Q28 14 27 41Q44 38 37 14Q41 7 45 13Q55 50 22 50H-30
      Q-42 20-20-5Q-31-12-30-26Z M-18-24a3 3 0 1 0 6 0a3 3 0 1 0-6 0Z
      M4-24a3 3 0 1 0 6 0a3 3 0 1 0-6 0Z
      """
    :clock => """
      M-47 0a47 47 0 1 0 94 0a47 47 0 1 0-94 0Z M0 5-21-10-18-14 0-2 24-24 27-20Z
      M-42-2h8v4h-8Z M34-2h8v4h-8Z M-2-42h4v8h-4Z M-2 34h4v8h-4Z
      """
  }
}
