// The limits that a server may set on an upload.

must not panic

import ./parse/file_name
import ./parse/headers { Part }
import ./parse/problem { Problem }

// Each limit may be left out. Exactly the limit is allowed, and zero is a real limit.
pub data Limits {
  // Every byte counts, even in a skipped part or after the closing boundary.
  max_body_bytes: Int? = none,
  // Every part counts, even an empty or skipped one.
  max_parts: Int? = none,
  // The content of each file, unless it's skipped.
  max_file_bytes: Int? = none,
  // The content of each field, unless it's skipped.
  max_field_bytes: Int? = none,
  // No name may be listed twice.
  named: [NamedLimit] = [],
  // Each cleaned file name, in UTF-8. A longer one is shortened, and never refused.
  max_file_name_bytes: Int? = none,
}

// Replaces the file or field limit, for each part whose `name` is exactly these bytes.
pub data NamedLimit { name: [u8], max_bytes: Int }

pub spec fn Limits.are_good(self) -> Bool {
  opaque

  limits = [@max_body_bytes, @max_parts, @max_file_bytes, @max_field_bytes, @max_file_name_bytes]
  limits.all(limit => (limit else 0) >= 0) and every at, entry in @named {
    entry.max_bytes >= 0 and every before in 0..at { @named[before].name != entry.name }
  }
}

// The most content that a part may have.
pub spec fn Limits.for_part(self, part: Part) -> Int? {
  opaque

  if @named.find_where(entry => entry.name == part.name) is some(at) { return @named[at].max_bytes }
  if part.is_file { @max_file_bytes } else { @max_field_bytes }
}

pub type Limit = Int where it >= 0

// A splitter's own copy of limits that were found to be good.
pub type CheckedLimits {
  pub readonly max_body_bytes: Limit?,
  pub readonly max_parts: Limit?,
  pub readonly max_file_name_bytes: Limit?,
  max_file_bytes: Limit?,
  max_field_bytes: Limit?,
  // It's in order of name. With a Map, every server would have to supply a random seed.
  named: List<CheckedName>,
}
  claim is_in_order(@named)

type CheckedName { name: List<u8>, max_bytes: Limit }

spec fn CheckedName.is_copy_of(self, entry: NamedLimit) -> Bool {
  @name == entry.name and @max_bytes == entry.max_bytes
}

spec fn is_in_order(named: [CheckedName]) -> Bool {
  opaque

  every at in 0..named.size {
    every before in 0..at { named[before].name < named[at].name }
  }
}

pub spec fn CheckedLimits.for_part(self, part: Part) -> Int? {
  opaque

  if @named.find_where(entry => entry.name == part.name) is some(at) { return @named[at].max_bytes }
  if part.is_file { @max_file_bytes } else { @max_field_bytes }
}

pub spec fn CheckedLimits.is_copy_of(self, limits: Limits) -> Bool {
  @max_body_bytes == limits.max_body_bytes
    and @max_parts == limits.max_parts
    and @max_file_name_bytes == limits.max_file_name_bytes
    and every part: Part { @for_part(part) == limits.for_part(part) }
}

pub fn Limits.check(self) -> CheckedLimits {
  claim if @are_good() { succeeds } else { fails Problem.bad_limit }
  claim if succeeds { result.is_copy_of(self) }

  var named = List<CheckedName>()
  for at, entry in @named {
    invariant named.size == at and every index in 0..at { named[index].is_copy_of(@named[index]) }

    max_bytes = Limit.of(entry.max_bytes) else fail Problem.bad_limit
    named.push(CheckedName { name: entry.name, max_bytes })
  }

  named.sort_with((a, b) => a.name < b.name)
  for at in 1..named.size {
    if named[at - 1].name == named[at].name { fail Problem.bad_limit }
  }

  prove is_in_order(named)
  prove every kept in named {
    any entry in @named { kept.is_copy_of(entry) }
  }

  CheckedLimits {
    max_body_bytes: check_limit(@max_body_bytes),
    max_parts: check_limit(@max_parts),
    max_file_name_bytes: check_limit(@max_file_name_bytes),
    max_file_bytes: check_limit(@max_file_bytes),
    max_field_bytes: check_limit(@max_field_bytes),
    named,
  }
}

fn check_limit(limit: Int?) -> Limit? { Limit.of(try limit) else fail Problem.bad_limit }

pub fn CheckedLimits.max_content_bytes(self, part: Part) -> Limit? {
  claim result == @for_part(part)

  at = @named.partition_point(entry => entry.name < part.name)
  if @named.get(at) is some(entry) and entry.name == part.name { return entry.max_bytes }
  if part.is_file { @max_file_bytes } else { @max_field_bytes }
}

// Whether `given` is the part that a client `described`, with no change but to a long file name.
pub spec fn CheckedLimits.gives(self, given: Part, described: Part) -> Bool {
  identical(Part { ..given, file_name: described.file_name }, described)
    and if @max_file_name_bytes is some(most) and described.file_name is some(name) {
      file_name.is_shortened(given.file_name, name.bytes, most)
    } else {
      given.file_name == described.file_name
    }
}

pub fn CheckedLimits.shorten_file_name(self, edit part: Part) {
  claim @gives(part, old part)

  if @max_file_name_bytes is some(most) and part.file_name.take() is some(name) {
    part.file_name = file_name.shorten(name, most)
  }
}

// What's left of a limit. That's none if there's no limit, and then nothing is counted.
pub data Allowance { left: Limit? }

pub spec fn Allowance.is_rest_of(self, limit: Int?, spent: Int) -> Bool {
  if @left is some(left) { limit is some(most) and left + spent == most } else { limit is none }
}

// Returns how much of `wanted` there's room for.
pub fn Allowance.room_for(self, wanted: Size) -> Size {
  if @left is some(left) and left < wanted { left } else { wanted }
}

// Uses up as much of `wanted` as there's room for, and returns that amount.
pub fn Allowance.spend(edit self, wanted: Size) -> Size {
  spent = @room_for(wanted)
  if edit @left is some(left) { left -= spent }
  spent
}
