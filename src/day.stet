// Times of day in whole minutes, in UTC, and the hours in which a chore is allowed.

pub const day_minutes = 1_440

pub type Minute = Int where 0 <= it < day_minutes  // since midnight
pub type Length = Int where 1 <= it <= day_minutes

// These cross midnight if they close before they open, and last all day if the two are equal.
pub data Hours { opens: Minute, closes: Minute }

pub fn Hours.is_all_day(self) -> Bool { @opens == @closes }

pub fn Hours.length(self) -> Length {
  if @closes > @opens { @closes - @opens } else { @closes - @opens + day_minutes }
}

pub fn Hours.since_opening(self, minute: Minute) -> Minute {
  if minute >= @opens { minute - @opens } else { minute - @opens + day_minutes }
}

pub fn Hours.after_opening(self, offset: Int) -> Minute { (@opens + offset).floor_mod(day_minutes) }

// Whether a run that starts at this minute is inside the hours until it ends.
pub fn Hours.allow(self, start: Minute, minutes: Length) -> Bool {
  claim result == every passed in 0..minutes { @are_open((start + passed) % day_minutes) }

  // A run that isn't allowed either starts outside the hours or is still going when they close.
  spec first_closed = max(@length() - @since_opening(start), 0)
  prove if not @is_all_day() { not @are_open((start + first_closed) % day_minutes) }
  @is_all_day() or @since_opening(start) + minutes <= @length()
}

pub spec fn Hours.are_open(self, minute: Int) -> Bool {
  if @opens < @closes { @opens <= minute < @closes } else { minute >= @opens or minute < @closes }
}

pub fn clock_text(minute: Minute) -> Text {
  "{(minute / 60).zero_pad(2)}:{(minute % 60).zero_pad(2)}"
}

fn parse_clock(text: Str) -> Minute? {
  (hour_text, rest) = text.cut(':')
  minute_text = try rest
  if hour_text.size != 2 or minute_text.size != 2 { return none }
  (hour, minute) = (try hour_text.parse_digits(10), try minute_text.parse_digits(10))
  if hour < 24 and minute < 60 { Int(hour) * 60 + Int(minute) } else { none }
}

pub Hours is Shown {
  fn text(self) -> Text { "{clock_text(@opens)}-{clock_text(@closes)}" }
}

pub Hours is FromText {
  misfit = "must be hours such as 22:00-04:00"

  fn read(text: Str) -> Hours? {
    (opens, rest) = text.cut('-')
    closes = try rest
    Hours {
      opens: try parse_clock(opens),
      closes: if closes == "24:00" { 0 } else { try parse_clock(closes) },
    }
  }
}
