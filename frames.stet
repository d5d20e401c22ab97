// Wraps each part of a record in a frame, so that one that was cut short can be told from one that
// was damaged. A frame has these fields, and each number is 8 bytes, highest first:
//
//     link | size of the body | that size, inverted | body | checksum of the body
//
// The link is the checksum of the frame before, and each checksum carries on from its link. So a
// frame only fits at its own place in its own record. The size is there twice because a damaged one
// could otherwise reach past the record's end, and pass for a frame that was cut short.

import crc

pub type BadRecord =
  // It's empty, or stops within its first part, so nothing can have been printed for its job.
  | never_begun
  // It isn't what a job wrote. Don't begin the job afresh, since letters may have gone out.
  | damaged

// The first frame's link, which spells "ENVLINE1".
pub const first_link: u64 = 0x454e_564c_494e_4531

const size_at = 8
const inverted_size_at = 16
const header_size = 24
const checksum_size = 8

// The whole frames of a record.
pub data Frames {
  bodies: List<[u8]>,
  // How many bytes they take up.
  size: Size,
  next_link: u64,
}

// Returns the frame for `body`, and moves `link` on for the next.
pub fn wrap(body: [u8], edit link: u64) -> List<u8> {
  var frame = List<u8>()
  frame.reserve(header_size + body.size + checksum_size)
  frame.put_be64(link)
  frame.put_be64(u64(body.size))
  frame.put_be64(~u64(body.size))
  frame.extend(body)
  link = crc.crc64(link, body)
  frame.put_be64(link)
  frame
}

// Checks a record, and leaves out a last frame that was cut short.
pub fn split(record: [u8]) -> Frames fails BadRecord {
  var bodies = List<[u8]>(), size: Size = 0, link = first_link
  loop {
    match look_at(record[size..], link) {
      :whole(body, checksum) => {
        bodies.push(body)
        size += header_size + body.size + checksum_size
        link = checksum
      }
      :cut_short => return Frames { bodies, size, next_link: link }
      :damaged => fail :damaged
    }
  }
}

type Frame = whole([u8], u64) | cut_short | damaged

// Reads the frame at the start of `rest`, which should have this link.
fn look_at(rest: [u8], link: u64) -> Frame {
  if not link.be_bytes().starts_with(rest.first_items(size_at)) { return :damaged }
  size = rest.be64(size_at) else return :cut_short
  inverted_size = rest.be64(inverted_size_at) else return :cut_short
  if inverted_size != ~size { return :damaged }
  if size > rest.size - header_size - checksum_size { return :cut_short }

  body = rest[header_size..header_size + Int(size)]
  checksum = crc.crc64(link, body)
  if rest.be64(header_size + body.size) == checksum { :whole(body, checksum) } else { :damaged }
}
