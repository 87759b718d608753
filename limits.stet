// The limits that a server may set on an upload.

must not panic

import ./parse/headers { Part }
import ./parse/problem { Problem }

// Each limit may be left out. Exactly the limit is allowed, and zero is a real limit.
pub data Limits {
  // Every byte counts, even in a skipped part or after the closing boundary.
  max_body_bytes: Int? = none,
  // Every part counts, even an empty or skipped one.
  max_parts: Int? = none,
  // The content of each file, unless it's skipped.
  max_file_bytes: Int? = none,
  // The content of each field, unless it's skipped.
  max_field_bytes: Int? = none,
  // No name may be listed twice.
  named: [NamedLimit] = [],
}

// Replaces the file or field limit, for each part whose `name` is exactly these bytes.
pub data NamedLimit { name: [u8], max_bytes: Int }

pub type Limit = Int where it >= 0

// A splitter's own copy of limits that were found to be good.
pub data CheckedLimits {
  max_body_bytes: Limit?,
  max_parts: Limit?,
  max_file_bytes: Limit?,
  max_field_bytes: Limit?,
  named: Map<List<u8>, Limit>,
}

pub fn Limits.check(self) -> CheckedLimits {
  var named = Map<List<u8>, Limit>()
  for entry in @named {
    if named.has(entry.name) { fail Problem.bad_limit }
    named[entry.name] = Limit.of(entry.max_bytes) else fail Problem.bad_limit
  }

  CheckedLimits {
    max_body_bytes: check_limit(@max_body_bytes),
    max_parts: check_limit(@max_parts),
    max_file_bytes: check_limit(@max_file_bytes),
    max_field_bytes: check_limit(@max_field_bytes),
    named,
  }
}

fn check_limit(limit: Int?) -> Limit? { Limit.of(try limit) else fail Problem.bad_limit }

pub fn CheckedLimits.max_content_bytes(self, part: Part) -> Limit? {
  if @named.get(part.name) is some(limit) { return limit }
  if part.is_file { @max_file_bytes } else { @max_field_bytes }
}

// What's left of a limit. That's none if there's no limit, and then nothing is counted.
pub data Allowance { left: Limit? }

// Returns how much of `wanted` there's room for.
pub fn Allowance.room_for(self, wanted: Size) -> Size {
  if @left is some(left) and left < wanted { left } else { wanted }
}

// Uses up as much of `wanted` as there's room for, and returns that amount.
pub fn Allowance.spend(edit self, wanted: Size) -> Size {
  spent = @room_for(wanted)
  if edit @left is some(left) { left -= spent }
  spent
}
