// The load of runs that come round each week.
//
// A load here covers the week from Monday 00:00. If all its runs are on every day, it may cover
// just one day, which stands for all seven and is a seventh of the work.
import ./day { Length, Minute, day_minutes }
import ./load { Limits, Load, Span, Strains, amount_of }
import ./week { Days, every_day, week_minutes }

// When a placed chore runs. `days` are those on which it starts, by the calendar.
pub data Slot { start: Minute, minutes: Length, days: Days = every_day }

// Whether it's running in this minute of the week.
pub spec fn Slot.covers(self, minute: Int) -> Bool {
  (day, time) = (minute.floor_div(day_minutes), minute.floor_mod(day_minutes))
  (@days.flags[day.floor_mod(7)] and @start <= time < @start + @minutes)
    or (@days.flags[(day - 1).floor_mod(7)] and time + day_minutes < @start + @minutes)
}

pub fn empty_load(limits: Limits, are_days_alike: Bool) -> Load {
  claim result.size == if are_days_alike { day_minutes } else { week_minutes }
  claim every resource: Text { result.limit(resource) == (limits.get(resource) else 0) }
  claim every resource: Text, minute: Int { used_at(result, resource, minute) == 0 }

  Load(limits, if are_days_alike { day_minutes } else { week_minutes })
}

// Where a load has this minute, which counts from Monday 00:00 and goes round the week.
pub fn position(load: Load, minute: Int) -> Int {
  if load.size == day_minutes {
    minute.floor_mod(day_minutes)
  } else {
    minute.floor_mod(week_minutes)
  }
}

pub spec fn used_at(load: Load, resource: Text, minute: Int) -> Int {
  size = if load.size == day_minutes { day_minutes } else { week_minutes }
  load.used(resource, minute.floor_mod(size))
}

spec fn Slot.suits(self, load: Load) -> Bool {
  load.size == week_minutes or (load.size == day_minutes and @days == every_day)
}

// A slot covers two spans of a day: that of the day's own run, and what's left of yesterday's after
// midnight. Either may be empty.
fn Slot.today(self, day: Int) -> Span {
  end = if @days.has(day) { min(@start + @minutes, day_minutes) } else { 0 }
  Span { from: day * day_minutes + @start, to: day * day_minutes + end }
}

fn Slot.yesterday(self, day: Int) -> Span {
  end = if @days.has(day - 1) { @start + @minutes - day_minutes } else { 0 }
  Span { from: day * day_minutes, to: day * day_minutes + end }
}

// Adds the load of its runs, or with `times` of -1 takes it away.
pub fn Slot.add_to(self, edit load: Load, strains: Strains, times: Int = 1) {
  proved require @suits(load)
  claim load.size == old load.size
  claim every resource: Text { load.limit(resource) == (old load).limit(resource) }
  claim every resource: Text {
    every minute in 0..week_minutes {
      added = if @covers(minute) { times * amount_of(strains, resource) } else { 0 }
      used_at(load, resource, minute) == used_at(old load, resource, minute) + added
    }
  }

  for day in 0..load.size / day_minutes {
    invariant every resource: Text {
      every minute in 0..load.size {
        is_added = minute < day * day_minutes and @covers(minute)
        added = if is_added { times * amount_of(strains, resource) } else { 0 }
        load.used(resource, minute) == (old load).used(resource, minute) + added
      }
    }

    load.add(strains, @today(day), times)
    load.add(strains, @yesterday(day), times)
  }
}

pub spec fn Slot.has_room(self, load: Load, strains: Strains) -> Bool {
  every resource, amount in strains {
    every minute in 0..week_minutes {
      if @covers(minute) {
        used_at(load, resource, minute) + amount <= load.limit(resource)
      }
    }
  }
}

pub fn Slot.fits(self, load: Load, strains: Strains) -> Bool {
  proved require @suits(load)
  claim result == @has_room(load, strains)

  for day in 0..load.size / day_minutes {
    invariant every resource, amount in strains {
      every minute in 0..day * day_minutes {
        if @covers(minute) { load.used(resource, minute) + amount <= load.limit(resource) }
      }
    }

    if load.blocker(strains, @today(day)) is not none
        or load.blocker(strains, @yesterday(day)) is not none {
      return false
    }
  }

  true
}
