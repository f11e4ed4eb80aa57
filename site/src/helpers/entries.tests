// Each field, with two things to enter in it that each change `unusual_design`.

// A number only counts once it's finished.
pub const number_entries = [
  ("Stitches around", "48", "60"),
  ("Stitches to 10 cm", "22.5", ""),
  ("Rounds to 10 cm", "", "30"),
  ("Meters in a ball", "100", "200"),
  ("Length in cm", "", "180"),
  ("Meters you have of yarn B", "0", ""),
]

// These change the design as she goes.
pub const running_entries = [
  ("Seed", "Mine", "Yours"),
  ("Yarn weight", "Sport", "Bulky"),
  ("Longest float", "9", "11"),
  ("Name of yarn C", "Sea", "Lake"),
  ("Color of yarn C", "#112233", "#445566"),
]
