// The limits that a server may set on an upload.

must not panic

import ./parse/headers { Part }
import ./parse/problem { Problem }

// Each limit may be left out. Exactly the limit is allowed, and zero is a real limit.
pub data Limits {
  // Every byte counts, even in a skipped part or after the closing boundary.
  max_body_bytes: Int? = none,
  // Every part counts, even an empty or skipped one.
  max_parts: Int? = none,
  // The content of each file, unless it's skipped.
  max_file_bytes: Int? = none,
  // The content of each field, unless it's skipped.
  max_field_bytes: Int? = none,
  // No name may be listed twice.
  named: [NamedLimit] = [],
}

// Replaces the file or field limit, for each part whose `name` is exactly these bytes.
pub data NamedLimit { name: [u8], max_bytes: Int }

pub type Limit = Int where it >= 0

// A splitter's own copy of limits that were found to be good.
pub data CheckedLimits {
  max_body_bytes: Limit?,
  max_parts: Limit?,
  max_file_bytes: Limit?,
  max_field_bytes: Limit?,
  // It's in order of name. With a Map, every server would have to supply a random seed.
  named: List<CheckedName>,
}

pub data CheckedName { name: List<u8>, max_bytes: Limit }

pub fn Limits.check(self) -> CheckedLimits {
  var named = List<CheckedName>()
  for entry in @named {
    max_bytes = Limit.of(entry.max_bytes) else fail Problem.bad_limit
    named.push(CheckedName { name: entry.name, max_bytes })
  }

  named.sort_with((a, b) => a.name < b.name)
  for at in 1..named.size {
    if named[at - 1].name == named[at].name { fail Problem.bad_limit }
  }

  CheckedLimits {
    max_body_bytes: check_limit(@max_body_bytes),
    max_parts: check_limit(@max_parts),
    max_file_bytes: check_limit(@max_file_bytes),
    max_field_bytes: check_limit(@max_field_bytes),
    named,
  }
}

fn check_limit(limit: Int?) -> Limit? { Limit.of(try limit) else fail Problem.bad_limit }

pub fn CheckedLimits.max_content_bytes(self, part: Part) -> Limit? {
  at = @named.partition_point(entry => entry.name < part.name)
  if @named.get(at) is some(entry) and entry.name == part.name { return entry.max_bytes }
  if part.is_file { @max_file_bytes } else { @max_field_bytes }
}

// What's left of a limit. That's none if there's no limit, and then nothing is counted.
pub data Allowance { left: Limit? }

// Returns how much of `wanted` there's room for.
pub fn Allowance.room_for(self, wanted: Size) -> Size {
  if @left is some(left) and left < wanted { left } else { wanted }
}

// Uses up as much of `wanted` as there's room for, and returns that amount.
pub fn Allowance.spend(edit self, wanted: Size) -> Size {
  spent = @room_for(wanted)
  if edit @left is some(left) { left -= spent }
  spent
}
