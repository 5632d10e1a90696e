// How the page puts the law into words.
import ../law/signs { Deed, Kind, penalty }

pub table meaning(kind: Kind) -> Str {
  :limit_20                    => "Keep to 20 km/h."
  :limit_30                    => "Keep to 30 km/h."
  :limit_50                    => "Keep to 50 km/h."
  :end_of_limit or :expressway => "Lifts the speed limit."
  :no_left                     => "Don't turn left at any junction. Bends are fine."
  :left_allowed                => "Lifts the ban on left turns."
  :no_right                    => "Don't turn right at any junction. Bends are fine."
  :right_allowed               => "Lifts the ban on right turns."
  :no_sliding                  => "Don't slide sideways."
  :sliding_allowed             => "Lifts the ban on sliding."
  :no_blue                     => "Don't read any blue sign. If you do, it still applies."
  :library                     => "Lifts the ban on reading blue signs. It is, regrettably, blue."
  :parking                     => "Means nothing to you, but it's blue."
  :do_not_read                 => "Too late. Now look away, and don't look back."
  :end_of_all                  => "Lifts everything that you've read so far."
}

pub fn price_tag(kind: Kind) -> Text {
  match kind {
    :limit_20 | :limit_30 | :limit_50 => "$10 + $1 per km/h over, every 1.5 s"
    :no_left => price(kind, :turned_left)
    :no_right => price(kind, :turned_right)
    :no_sliding => "{price(kind, :slid)} every 0.5 s"
    :no_blue => price(kind, :read_blue(:parking))
    :do_not_read => "{price(kind, :read_it_anyway)}, at most once a look"
    else => "None"
  }
}

fn price(kind: Kind, deed: Deed) -> Text {
  money(penalty(kind, deed) else panic("the sign allows that"))
}

pub fn money(dollars: Int) -> Text { "${dollars.with_commas()}" }

pub fn seconds(hundredths: Int) -> Text { "{hundredths / 100}.{(hundredths % 100).zero_pad(2)} s" }

expect seconds(2405) == "24.05 s" and money(1200) == "$1,200"

pub fn signed_seconds(hundredths: Int) -> Text {
  sign = if hundredths > 0 { "+" } else if hundredths < 0 { "−" } else { "" }
  "{sign}{seconds(hundredths.abs())}"
}

expect [600, -4, 0].map(signed_seconds) == ["+6.00 s", "−0.04 s", "0.00 s"]

pub fn charge(deed: Deed) -> Text {
  match deed {
    :drove(kmh) => "Drove at {kmh} km/h"
    :turned_left => "Turned left"
    :turned_right => "Turned right"
    :slid => "Slid sideways"
    :read_blue(kind) => "Read “{kind.title}”"
    :read_it_anyway => "Read it anyway"
  }
}

expect charge(:turned_left) == "Turned left" and charge(:turned_right) == "Turned right"

pub fn star_marks(stars: Int) -> Text { "★".repeat(stars) + "☆".repeat(3 - stars) }
