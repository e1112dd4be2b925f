// How much of each resource is in use, minute by minute, over a stretch of time.

pub type Limit = Int where 0 <= it <= 1_000_000_000
pub type Amount = Int where 1 <= it <= 1_000_000_000

// Both are by the resource's name.
pub type Limits = Map<Text, Limit>
pub type Strains = Map<Text, Amount>

// The minutes from `from` up to, but not including, `to`.
pub data Span { from: Int, to: Int }

pub spec fn Span.covers(self, minute: Int) -> Bool { @from <= minute < @to }

pub type Profile { pub readonly limit: Limit, pub readonly used: List<Int> }

// Covers minutes 0 to `size`. Any part of a span that's outside those is left out.
pub type Load { pub readonly size: Size, pub readonly profiles: Map<Text, Profile> }
  claim every _, profile in @profiles { profile.used.size == @size }

pub spec fn Load.used(self, resource: Text, minute: Int) -> Int {
  profile = @profiles.get(resource) else return 0
  profile.used.get(minute) else 0
}

pub spec fn Load.limit(self, resource: Text) -> Int { @profiles.get(resource)?.limit else 0 }

pub spec fn amount_of(strains: Strains, resource: Text) -> Int { strains.get(resource) else 0 }

pub fn Load.new(limits: Limits, size: Size) -> Load {
  claim result.size == size
  claim every resource: Text { result.limit(resource) == (limits.get(resource) else 0) }
  claim every resource: Text, minute: Int { result.used(resource, minute) == 0 }

  var profiles = Map<Text, Profile>()
  for resource, limit in limits {
    profiles[resource] = Profile { limit, used: List.filled(size, 0) }
  }

  Load { size, profiles }
}

pub fn Load.profile(self, resource: Str) -> read Profile {
  @profiles.get(resource) else panic("only declared resources are strained")
}

// Adds a run's load, or with `times` of -1 takes it away.
pub fn Load.add(edit self, strains: Strains, span: Span, times: Int = 1) {
  claim @size == old @size
  claim every resource: Text { @limit(resource) == (old self).limit(resource) }
  claim every resource: Text {
    every minute in 0..@size {
      added = if span.covers(minute) { times * amount_of(strains, resource) } else { 0 }
      @used(resource, minute) == (old self).used(resource, minute) + added
    }
  }

  for resource, amount in strains {
    invariant every other: Text {
      every minute in 0..@size {
        is_added = span.covers(minute) and not _rest.has(other)
        added = if is_added { times * amount_of(strains, other) } else { 0 }
        @used(other, minute) == (old self).used(other, minute) + added
      }
    }

    edit profile = @profiles.get(resource) else panic("only declared resources are strained")
    profile.add(times * amount, span)
  }
}

fn Profile.add(edit self, amount: Int, span: Span) {
  claim @limit == old @limit and @used.size == old @used.size
  claim every minute in 0..@used.size {
    @used[minute] == (old @used)[minute] + if span.covers(minute) { amount } else { 0 }
  }

  for minute in max(span.from, 0)..min(span.to, @used.size) { @used[minute] += amount }
}

pub spec fn Load.has_room(self, resource: Text, amount: Int, span: Span) -> Bool {
  every minute in 0..@size {
    if span.covers(minute) { @used(resource, minute) + amount <= @limit(resource) }
  }
}

// Returns a resource that a run would take past its limit, or none if the run fits.
pub fn Load.blocker(self, strains: Strains, span: Span) -> Text? {
  claim if result is some(resource) {
    strains.get(resource) is some(amount) and not @has_room(resource, amount, span)
  }

  claim if result is none {
    every resource, amount in strains { @has_room(resource, amount, span) }
  }

  for resource, amount in strains {
    profile = @profile(resource)
    for minute in max(span.from, 0)..min(span.to, @size) {
      if profile.used[minute] > profile.limit - amount { return resource }
    }
  }

  none
}

pub fn Profile.peak(self) -> Int { @used.max() else 0 }
