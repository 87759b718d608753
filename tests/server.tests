// A pretend server for model.tests, whose chunks, pauses and skips are generated. It checks the
// order of the events as they come.

import ../limits { Limits }
import ../upload { Splitter, default_max_header_bytes }
import ./forms { Few }
import ./plain { ModelPart, Outcome }

// How a server skips a part, and after how many of its `content` events.
pub type Skip = by_reply(Few) | in_pause(Few) | between_pushes(Few)

pub table Chunk | size: Size {
  byte          | 1
  medium        | 255
  whole         | 1 << 40
}

// How a server drives the splitter. It takes chunk sizes from the list and then `last_chunk`, and
// starts again. It takes pauses in the same way, and has one item of `skips` for each part.
pub data Server {
  chunk_sizes: ChunkSizes,
  last_chunk: Chunk,
  pauses: List<Bool>,
  skips: List<Skip?>,
}

// The sizes may all be zero, so a long list could mean thousands of empty pushes for each byte.
pub type ChunkSizes = List<u8> where it.size <= 20

fn Server.skip_of(self, part: Int) -> Skip? { try @skips.get(part) }

pub fn Server.split(
  self,
  body: [u8],
  boundary: Str,
  limit: Size = default_max_header_bytes,
  limits: Limits = Limits {},
) -> Outcome {
  var splitter = Splitter.with_limits("multipart/form-data; boundary={boundary}", limit, limits)
  var parts = List<ModelPart>(), rest = body, pushes = 0, events = 0, content_events = 0
  while not rest.is_empty() {
    size = @chunk_sizes.get(pushes % (@chunk_sizes.size + 1))
    chunk = rest.first_items(size.map(n => Int(n)) else @last_chunk.size)
    pushes += 1
    var is_paused = false, will_skip = false
    progress = splitter.push(chunk, event => {
      expect not is_paused
      if event is :part_begin(head) {
        expect parts.all(part => part.has_ended or part.is_skipped)
        parts.push(ModelPart { head })
        (content_events, will_skip) = (0, false)
      }

      skip = @skip_of(parts.size - 1)
      edit part = parts[parts.size - 1]
      expect not part.has_ended and not part.is_skipped
      part.has_ended = event is :part_end
      if event is :content(bytes) {
        expect not bytes.is_empty()
        part.content.extend(bytes)
        content_events += 1
      }

      if skip == :by_reply(content_events.clamp(0, 3)) {
        part.is_skipped = not part.has_ended
        return :skip
      }

      is_paused = @pauses.get(events % (@pauses.size + 1)) else false
      events += 1
      if skip is some(:in_pause(n) | :between_pushes(n)) and n == content_events {
        will_skip = true
        if skip is some(:in_pause(_)) { is_paused = true }
      }

      if is_paused { :pause } else { :proceed }
    }) catch problem {
      expect not is_paused
      expect splitter.push(rest, _ => panic("an event came after a refusal")) fails problem
      expect splitter.finish() fails problem
      return Outcome { parts, ending: problem.name }
    }

    expect progress.is_paused == is_paused and (is_paused or progress.used == chunk.size)
    rest = rest[progress.used..]
    if will_skip {
      splitter.skip_part()
      edit part = parts[parts.size - 1]
      part.is_skipped = not part.has_ended
    }
  }

  splitter.finish() catch problem {
    // Any other problem would have come from the push that made it certain.
    expect problem == :incomplete
    return Outcome { parts, ending: problem.name }
  }

  Outcome { parts, ending: "complete" }
}
