// Naming a dive, in an address or in the logbook.
import ./chart { Grade }
import ./dives { dives }

// One of the dives that come with the page, counted from 1, or a new cave that a seed gives.
pub type DiveId = listed(number: Int) | uncharted(grade: Grade, seed: u32)

// Such as "3" or "sump-1234".
pub fn DiveId.code(self) -> Text {
  match self {
    :listed(number) => "{number}"
    :uncharted(grade, seed) => "{grade.name}-{seed}"
  }
}

pub fn DiveId.read(code: Str) -> DiveId? {
  (first, rest) = code.cut('-')
  if rest is some(seed) {
    return :uncharted(try Grade.from_name(first), try u32.of(try seed.to_int()))
  }

  number = try first.to_int()
  if 1 <= number <= dives.size { :listed(number) } else { none }
}

pub table grade_title(grade: Grade) -> Str {
  :cavern    => "Cavern"
  :sump      => "Sump"
  :labyrinth => "Labyrinth"
}

pub fn DiveId.title(self) -> Text {
  match self {
    :listed(number) => dives[number - 1].name
    :uncharted(grade, seed) => "{grade_title(grade)} {seed}"
  }
}

pub fn DiveId.series(self) -> Text {
  if self is :listed(number) { "Dive {number} of {dives.size}" } else { "Uncharted cave" }
}

pub fn DiveId.advice(self) -> Text {
  if self is :listed(number) { return dives[number - 1].advice }
  "This cave was made on the spot. It has one solution, and needs no guessing. Share this page's address to send a friend down the same one."
}

// After the last listed dive, there are always more uncharted ones.
pub fn DiveId.next(self, seed: u32) -> DiveId {
  match self {
    :listed(number) if number < dives.size => :listed(number + 1)
    :listed(_) => :uncharted(:labyrinth, seed)
    :uncharted(grade, _) => :uncharted(grade, seed)
  }
}
