// Returns a frame for each body, linked in that order.
fn frames_of(bodies: [Text]) -> List<List<u8>> {
  var link = first_link, frames = List<List<u8>>()
  for body in bodies { frames.push(wrap(body, edit link)) }
  frames
}

const sample_bodies: List<Text> = ["first", "again", "again", "last"]

test "a record that's cut anywhere gives its whole frames, and can be added to" {
  frames = frames_of(sample_bodies)
  count = each(0..4)
  whole = frames[..count].join([])
  record = whole + frames[count][..each(0..frames[count].size)]
  found = split(record)
  expect found.bodies.map(body => body.utf8_lossy()) == sample_bodies[..count]
  expect found.size == whole.size

  var link = found.next_link
  expect wrap(sample_bodies[count], edit link) == frames[count]
}

test "any change to any byte is damage" {
  var record = frames_of(sample_bodies).join([])
  at = each(0..record.size)
  right = record[at]
  for flipped in 1..=255 {
    record[at] = right ^ u8(flipped)
    expect split(record) fails :damaged
  }
}

test "a frame that's out of its place is damage, even if it's also cut short" {
  frames = frames_of(sample_bodies) + frames_of(["other", "again"])[1..]
  (count, next) = (each(0..=4), each(0..5))
  if next == count and count < 4 { return }
  stray = frames[next][..each(8, 30, frames[next].size)]
  expect split(frames[..count].join([]) + stray) fails :damaged
}

test "a few bytes of something else are damage" {
  expect split(each("x", "ENVx", "\0\0\0\0")) fails :damaged
}

test "a frame of any size can be cut short" {
  var record = List<u8>()
  size: u64 = each(9, 1 << 62, ~u64(0))
  for number in [first_link, size, ~size, 0, 0] { record.put_be64(number) }
  expect split(record).size == 0
}
