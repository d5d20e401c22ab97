// Wraps each part of a record in a frame, so that one that was cut short can be told from one that
// was damaged. A frame has these fields, and each number is 8 bytes, highest first:
//
//     link | size of the body | that size, inverted | body | checksum of the body
//
// The link is the checksum of the frame before, and each checksum carries on from its link. So a
// frame only fits at its own place in its own record. The size is there twice because a damaged one
// could otherwise reach past the record's end, and pass for a frame that was cut short.

import crc

pub type BadRecord =
  // It's empty, or stops within its first part, so nothing can have been printed for its job.
  | never_begun
  // It isn't what a job wrote. Don't begin the job afresh, since letters may have gone out.
  | damaged

// The first frame's link, which spells "ENVLINE1".
pub const first_link: u64 = 0x454e_564c_494e_4531

const size_at = 8
const inverted_size_at = 16
const header_size = 24
const checksum_size = 8

// The whole frames of a record.
pub data Frames {
  bodies: List<[u8]>,
  // How many bytes they take up.
  size: Size,
  next_link: u64,
}

// Returns the frame for `body`, and moves `link` on for the next.
pub fn wrap(body: [u8], edit link: u64) -> List<u8> {
  claim is_whole(result, old link) and frame_size(result) == result.size
  claim body_of(result) == body and link == crc.crc64_of(old link, body)

  var frame = List<u8>()
  frame.reserve(header_size + body.size + checksum_size)
  frame.put_be64(link)
  frame.put_be64(u64(body.size))
  frame.put_be64(~u64(body.size))
  frame.extend(body)
  link = crc.crc64(link, body)
  frame.put_be64(link)
  frame
}

// Checks a record, and leaves out a last frame that was cut short.
pub fn split(record: [u8]) -> Frames fails BadRecord {
  claim succeeds == (whole_size(record, first_link) is not none)
  claim if fails { fails :damaged }
  claim if succeeds { whole_size(record, first_link) == result.size }
  claim if succeeds { result.bodies.is_empty() == (result.size == 0) }

  var bodies = List<[u8]>(), size: Size = 0, link = first_link
  loop {
    invariant whole_size(record, first_link)
      == whole_size(record[size..], link).map(more => size + more)
    decreases record.size - size

    match look_at(record[size..], link) {
      :whole(body, checksum) => {
        bodies.push(body)
        size += header_size + body.size + checksum_size
        link = checksum
      }
      :cut_short => return Frames { bodies, size, next_link: link }
      :damaged => fail :damaged
    }
  }
}

type Frame = whole([u8], u64) | cut_short | damaged

// Reads the frame at the start of `rest`, which should have this link.
fn look_at(rest: [u8], link: u64) -> Frame {
  claim (result is :whole(_, _)) == is_whole(rest, link)
  claim (result is :cut_short) == is_cut_short(rest, link)
  claim if result is :whole(body, checksum) {
    body == body_of(rest) and checksum == crc.crc64_of(link, body)
  }

  if not link.be_bytes().starts_with(rest.first_items(size_at)) { return :damaged }
  size = rest.be64(size_at) else return :cut_short
  inverted_size = rest.be64(inverted_size_at) else return :cut_short
  if inverted_size != ~size { return :damaged }
  if size > rest.size - header_size - checksum_size { return :cut_short }

  body = rest[header_size..header_size + Int(size)]
  checksum = crc.crc64(link, body)
  if rest.be64(header_size + body.size) == checksum { :whole(body, checksum) } else { :damaged }
}

// The size of the frame at the start of `rest`, according to its header.
pub spec fn frame_size(rest: [u8]) -> Int {
  claim result >= header_size + checksum_size

  header_size + Int(rest.be64(size_at) else 0) + checksum_size
}

pub spec fn body_of(rest: [u8]) -> [u8] {
  if frame_size(rest) <= rest.size {
    rest[header_size..frame_size(rest) - checksum_size]
  } else {
    []
  }
}

// Whether as much of a header as there is could be right.
spec fn starts_well(rest: [u8], link: u64) -> Bool {
  (every at in 0..min(rest.size, size_at) { rest[at] == link.be_bytes()[at] })
    and (if rest.be64(size_at) is some(size) and rest.be64(inverted_size_at) is some(inverted) {
      inverted == ~size
    })
}

pub spec fn is_cut_short(rest: [u8], link: u64) -> Bool {
  starts_well(rest, link) and rest.size < frame_size(rest)
}

pub spec fn is_whole(rest: [u8], link: u64) -> Bool {
  starts_well(rest, link)
    and frame_size(rest) <= rest.size
    and rest.be64(frame_size(rest) - checksum_size) == crc.crc64_of(link, body_of(rest))
}

// How many bytes the whole frames take up, or none if there's damage.
pub spec fn whole_size(rest: [u8], link: u64) -> Int? {
  claim if result is some(size) { 0 <= size <= rest.size }
  decreases rest.size

  if is_cut_short(rest, link) { return 0 }
  if not is_whole(rest, link) { return none }
  more = try whole_size(rest[frame_size(rest)..], crc.crc64_of(link, body_of(rest)))
  frame_size(rest) + more
}

// A changed byte in any whole frame is damage. It never passes for a frame that was cut short.
pub proof fn changed_byte_is_damage(rest: [u8], link: u64, at: Int, byte: u8) {
  require whole_size(rest, link) is some(size) and 0 <= at < size and byte != rest[at]

  claim whole_size(rest.with_item_at(at, byte), link) is none
  decreases rest.size

  end = frame_size(rest)
  if at < end {
    changed_frame_is_damaged(rest, link, at, byte)
  } else {
    changed_byte_is_damage(rest[end..], crc.crc64_of(link, body_of(rest)), at - end, byte)
  }
}

proof fn changed_frame_is_damaged(rest: [u8], link: u64, at: Int, byte: u8) {
  require is_whole(rest, link) and 0 <= at < frame_size(rest) and byte != rest[at]

  spec changed = rest.with_item_at(at, byte)
  claim not is_whole(changed, link) and not is_cut_short(changed, link)

  if header_size <= at < frame_size(rest) - checksum_size {
    // Any other byte is compared with one that's expected. This one has to alter the checksum.
    crc.crc64_shows_change(link, body_of(rest), at - header_size, byte)
  }
}

// A record that's sound is never damaged by losing its end.
pub proof fn cut_is_not_damage(rest: [u8], link: u64, size: Int) {
  require whole_size(rest, link) is not none and 0 <= size <= rest.size

  claim whole_size(rest[..size], link) is not none
  decreases rest.size

  end = frame_size(rest)
  if size >= end {
    cut_is_not_damage(rest[end..], crc.crc64_of(link, body_of(rest)), size - end)
  }
}
