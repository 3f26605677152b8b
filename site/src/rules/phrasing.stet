// How times and places are put into words.
import ./anatomy { Area }
import ./balance { AreaTime }
import ./credits { Credit }
import ./sides { Side }

// 80 seconds is "1:20".
pub fn clock(seconds: Int) -> Text { "{seconds / 60}:{(seconds % 60).zero_pad(2)}" }

// 80 seconds is "1 minute 20 seconds".
pub fn spelled_out(seconds: Int) -> Text {
  (minutes, rest) =
    ((seconds / 60).with_noun("minute", "minutes"), (seconds % 60).with_noun("second", "seconds"))
  if seconds < 60 { rest } else if seconds % 60 == 0 { minutes } else { "{minutes} {rest}" }
}

// Nobody has a left head.
fn place_name(area: Area, side: Side) -> Text {
  if area.is_midline { "{side.name} side of the {area.label}" } else { "{side.name} {area.label}" }
}

pub fn describe_credit(credit: Credit, passage: Side) -> Text {
  area = credit.place.area
  place = match credit.place.reach {
    :near => place_name(area, passage)
    :far => place_name(area, passage.other())
    :both => "{area.label}, both sides"
  }

  "{clock(credit.seconds)} {place}"
}

pub fn describe_gap(time: AreaTime) -> Text {
  short = time.short_side() else return "Both sides get the same time."
  gap = spelled_out(time.gap())
  "The {place_name(time.area, short)} gets {gap} less than the {short.other().name}."
}

expect clock(5) == "0:05" and clock(3725) == "62:05"
expect spelled_out(1) == "1 second" and spelled_out(120) == "2 minutes"
expect spelled_out(80) == "1 minute 20 seconds"

expect describe_gap(AreaTime { area: :neck, left: 0, right: 5 })
  == "The left side of the neck gets 5 seconds less than the right."
