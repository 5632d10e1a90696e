// The town's highway code: each kind of sign, what it's about, and what it costs to ignore.
import ./sight { Point }

// A red sign forbids something. A white or a blue one never does.
pub type Color = red | white | blue

pub table Kind    | title: Str                | color: Color {
  limit_20        | "Speed limit 20"          | :red
  limit_30        | "Speed limit 30"          | :red
  limit_50        | "Speed limit 50"          | :red
  end_of_limit    | "End of speed limit"      | :white
  expressway      | "Expressway"              | :blue
  no_left         | "No left turn"            | :red
  left_allowed    | "Left turns allowed"      | :blue
  no_right        | "No right turn"           | :red
  right_allowed   | "Right turns allowed"     | :blue
  no_sliding      | "No sliding"              | :red
  sliding_allowed | "Sliding allowed"         | :blue
  no_blue         | "No reading blue signs"   | :red
  library         | "Library"                 | :blue
  parking         | "Parking"                 | :blue
  do_not_read     | "Do not read this sign"   | :red
  end_of_all      | "End of all restrictions" | :white
}

pub data Sign { kind: Kind, at: Point }

// Two signs conflict when they're about the same subject.
pub type Subject = speed | left_turns | right_turns | sliding | blue_signs | this_sign

pub table governs(kind: Kind, subject: Subject) -> Bool {
  :limit_20 or :limit_30 or :limit_50 | :speed       => true
  :end_of_limit or :expressway        | :speed       => true
  :no_left or :left_allowed           | :left_turns  => true
  :no_right or :right_allowed         | :right_turns => true
  :no_sliding or :sliding_allowed     | :sliding     => true
  :no_blue or :library                | :blue_signs  => true
  :do_not_read                        | :this_sign   => true
  :end_of_all                         | _            => true
  _                                   | _            => false
}

pub table speed_limit(kind: Kind) -> Int? {
  :limit_20 => 20
  :limit_30 => 30
  :limit_50 => 50
  else      => none
}

// Something that the driver did, which a sign may forbid.
pub type Deed =
  | drove(kmh: Int)
  | turned_left
  | turned_right
  | slid
  | read_blue(Kind)
  | read_it_anyway

pub fn Deed.subject(self) -> Subject {
  match self {
    :drove(_) => :speed
    :turned_left => :left_turns
    :turned_right => :right_turns
    :slid => :sliding
    :read_blue(_) => :blue_signs
    :read_it_anyway => :this_sign
  }
}

// The fine in dollars while this kind of sign is in force, or none if it allows the deed.
pub fn penalty(kind: Kind, deed: Deed) -> Int? {
  claim if result is some(dollars) {
    dollars > 0 and kind.color == :red and governs(kind, deed.subject())
  }

  match (kind, deed) {
    (_, :drove(kmh)) => {
      limit = try speed_limit(kind)
      if kmh > limit { 10 + (kmh - limit) } else { none }
    }
    (:no_left, :turned_left) | (:no_right, :turned_right) => 120
    (:no_sliding, :slid) => 45
    (:no_blue, :read_blue(_)) => 35
    (:do_not_read, :read_it_anyway) => 99
    else => none
  }
}
