// The dives that come with the page, from the easiest to the hardest. They were picked from many
// that `chart` made.
import ./cave { Cave }
import ./notation { read_puzzle }
import ./puzzle { Puzzle }

pub data Dive { name: Text, advice: Text, puzzle: Puzzle }

fn dive(name: Str, advice: Str, markers: Str) -> Dive {
  Dive { name, advice, puzzle: read_puzzle(markers) else panic("a dive's markers can't be read") }
}

pub fn Dive.cave(self) -> Cave { Cave.of(@puzzle) else panic("a dive can't be reasoned out") }

pub const dives: List<Dive> = [
  dive(
    "Daylight Zone",
    "Each arrow points along the shortest swim to an exit. Shade every cell as water or rock to make them all true. Start with water in front of each arrow.",
    """
      .    >2   .    E    .
      .    .    .    .    .
      .    ><6  .    >4   .
      .    .    .    .    v3
      >2   .    E    .    .
      """,
  ),
  dive(
    "The Long Way",
    "If water in a cell would let a marker reach an exit in fewer steps than it says, that cell is rock.",
    """
      .    >5   .    .    v2
      E    .    .    .    .
      .    .    ^v6  .    E
      .    .    v5   .    .
      .    <4   .    .    .
      """,
  ),
  dive(
    "Even Split",
    "A single arrow is strictly the best way, so even a tie is ruled out. Only a double arrow marks a tie.",
    """
      .    v4   .    E    .
      v    .    .    .    <
      .    .    ^3   .    .
      E    .    .    .    .
      .    >    .    ><6  .
      """,
  ),
  dive(
    "Sixteen Strokes",
    "All water connects to an exit. A cell that's walled in has to be rock, and a marker's only way out has to be water.",
    """
      .    .    .    <4   .    v16
      E    .    .    .    .    .
      .    .    ^v5  .    .    .
      .    <3   .    .    .    v11
      v2   .    ^5   .    .    .
      .    E    .    ^7   .    .
      """,
  ),
  dive(
    "Worn Numbers",
    "A marker with no distance still tells you that every other way out of it is longer.",
    """
      .    E    .    v    .    .
      >    .    .    .    .    .
      .    .    .    .    >9   .
      ^v   ><   ^>4  .    .    .
      .    .    .    .    .    .
      .    .    E    .    .    ^11
      """,
  ),
  dive(
    "The Keyhole",
    "Two markers with very different distances can't be joined by a short swim.",
    """
      .    .    E    .    .    .    .
      .    .    .    >v6  .    .    .
      .    <5   ><6  .    .    .    E
      .    .    .    .    .    ^2   .
      .    .    .    .    .    .    <4
      ^v15 .    >    .    v9   .    .
      .    .    .    .    >8   .    ^6
      """,
  ),
  dive(
    "Three Springs",
    "A marker points toward whichever exit is the nearest by water, which may not be the one that looks nearest.",
    """
      .    E    .    .    ><   .    .
      .    .    .    .    ^v4  .    E
      .    .    ><   .    .    .    .
      .    .    .    .    .    .    .
      .    .    .    .    ><9  .    .
      ^10  .    .    .    .    .    v6
      .    E    .    .    .    .    .
      """,
  ),
  dive(
    "Thirty Back",
    "The deepest marker is two steps from an exit as the drill goes, and thirty as the diver swims.",
    """
      .    .    .    .    .    .    <30  .
      .    .    .    .    <27  .    .    E
      .    .    ^    .    .    .    .    .
      .    v18  .    .    .    ^    .    .
      .    .    .    ^7   .    .    .    .
      v15  .    .    ^>   .    ^>   >5   .
      .    .    .    .    .    .    .    v
      .    .    ^    .    E    .    .    .
      """,
  ),
  dive(
    "Silt Out",
    "Few markers are left here. Work outward from the exits, where the counts are tightest.",
    """
      v12  .    E    .    v    .    .    .
      .    .    .    .    .    .    .    ^
      .    .    .    .    ><   .    .    .
      .    .    .    .    ^5   .    .    E
      .    .    .    .    ^<   .    .    .
      .    .    .    .    .    ^v   .    .
      .    .    .    .    .    .    .    .
      .    .    ><11 .    .    .    .    .
      """,
  ),
  dive(
    "The Braid",
    "Both ways out of a double arrow take exactly as many steps. If you know one, you know the other.",
    """
      .    <13  v<   .    E    .    .    .    .
      .    .    .    .    .    .    ^7   .    .
      .    .    <    .    .    .    .    .    .
      .    .    .    .    .    .    ^v   .    .
      .    >7   .    .    .    .    .    .    E
      .    .    v    .    >    .    .    .    .
      .    .    ><5  .    .    .    .    .    .
      .    .    .    .    .    .    .    .    v10
      .    E    .    .    .    .    .    .    .
      """,
  ),
  dive(
    "Cathedral Sump",
    "A long route has to fold up to fit, and each fold needs a wall.",
    """
      .    ><   .    .    .    <    .    .    .    .
      .    .    .    .    .    .    .    .    .    ^30
      >18  .    .    .    v22  .    >18  .    .    .
      .    .    .    >22  .    .    .    .    .    .
      .    >15  .    .    .    .    .    v11  .    .
      E    .    .    >    .    ><   .    .    <    .
      .    .    v    .    .    .    .    .    .    .
      .    .    .    .    .    >8   .    <8   .    E
      .    .    .    .    v8   .    .    .    .    .
      .    ^    .    <    .    .    .    .    >    .
      """,
  ),
  dive(
    "End of the Line",
    "Everything that you've learned, and a long way from air.",
    """
      >25  .    .    E    .    .    <    .    .    v14  .    .
      .    v    .    .    .    .    .    ^v   .    .    .    .
      .    v    .    .    .    .    .    .    .    .    >19  .
      .    .    .    .    .    .    .    >v   >8   .    .    .
      .    .    v    .    .    .    <    .    .    .    .    E
      .    .    .    .    .    .    .    .    .    .    .    .
      .    .    ^v15 .    >    .    >    ^v   .    .    .    .
      .    .    .    .    .    .    .    .    .    .    .    .
      .    .    .    .    .    .    <23  .    .    .    .    .
      .    ^    .    .    .    .    .    .    <3   v<   .    .
      .    .    .    .    .    v20  .    .    .    .    .    .
      >24  .    .    .    .    .    .    E    .    .    .    ^10
      """,
  ),
]
