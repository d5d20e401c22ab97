import bytes
import ../envelopes { Job }
import ../frames
import ../ledger { Entry }
import ../machine { Layout, Paper }
import ../record { FirstPart, Part }
import ../snapshot { Changes }
import ./runs { Run, up_to_third_letter }
import ./samples { alike, controller_layout, controller_paper, paper }

test "a record that's cut short gives the job of its whole parts, and can be added to" {
  run = up_to_third_letter()
  count = each(0..run.parts.size)
  whole = run.parts[..count].join([])
  cut = whole + run.parts[count][..each(0..run.parts[count].size)]
  if count == 0 {
    expect Job.restore(cut) fails :never_begun
    return
  }

  var restored = Job.restore(cut), of_whole = Job.restore(whole)
  expect restored.size_to_keep == whole.size
  expect restored.job.reconcile() == of_whole.job.reconcile()
  expect restored.job.take_reprints() == of_whole.job.take_reprints()

  restored.job.withdraw(10)
  again = Job.restore(cut[..restored.size_to_keep] + restored.job.next_part())
  expect again.job.look_up(10)?.stage == :withdrawn
  expect again.job.reconcile() == restored.job.reconcile()
}

test "a record with a changed byte is refused as damaged" {
  var stored = up_to_third_letter().record()
  stored[each(0..stored.size)] ^= each(1, 0x80, 0xff)
  expect Job.restore(stored) fails :damaged
}

test "a record with a part that's missing, repeated or another job's is refused as damaged" {
  [first, second, third, last] = up_to_third_letter().parts else panic("it has four parts")
  parts: List<List<u8>> = each(
    [second, third, last],
    [first, third, last],
    [first, third, second, last],
    [first, second, third, last, last],
    [first, second, third, last, first],
    [first, second, third, up_to_third_letter(8).parts[3]],
  )

  expect Job.restore(parts.join([])) fails :damaged
}

test "a part in which nothing happened can't be repeated or left out either" {
  var run = Run.new(alike(10))
  for _ in 0..3 { run.store() }
  expect Job.restore(run.record() + run.parts[2]) fails :damaged
  expect Job.restore(run.parts[0] + run.parts[2]) fails :damaged
}

test "a record with a hole is damaged, unless that leaves it shorter than its first part" {
  var run = Run.new(alike(1000, 2), controller_paper)
  run.store()
  run.job.withdraw(1)
  run.store()
  stored = run.record()
  expect Job.restore(stored).job.look_up(1)?.stage == :withdrawn
  expect Job.restore(concat([stored[..4096], stored[8192..]])) fails :never_begun
  expect Job.restore(concat([stored[..4096], stored[4097..]])) fails :damaged
  expect Job.restore(stored + List.filled(60, u8(0))) fails :damaged
}

test "a later part is as small for a long list, even with all its reprints waiting" {
  sizes = [300, 30_000].map(count => {
    var run = Run.new(alike(count))
    run.job.end_of_feed()
    run.store()
    run.job.withdraw(1)
    run.job.next_part().size
  })

  expect sizes[0] == sizes[1] and sizes[0] < 100
}

// Returns a record whose checksums are right, whatever is in its parts.
fn forge(bodies: [List<u8>]) -> List<u8> {
  var link = frames.first_link, stored = List<u8>()
  for body in bodies { stored.append(frames.wrap(body, edit link)) }
  stored
}

fn first_part(entry: Entry, is_closed: Bool = false) -> FirstPart {
  changes = Changes { entries: [entry], kept_reprints: 0, new_reprints: [] }
  FirstPart { job: 7, layout: controller_layout, paper, progress: Part { changes, is_closed } }
}

test "a forged record that no job could have written is refused as damaged" {
  entry = Entry { letter: alike(1)[0], printing: 1, stage: :on_line }
  sound = first_part(entry)
  expect Job.restore(forge([bytes.encode(sound)])).job.look_up(1)?.printing == 2

  forged = each(
    first_part(entry, is_closed: true),
    first_part(Entry { ..entry, printing: Int.max_value() }),
    FirstPart { ..sound, layout: Layout { ..controller_layout, gate: 0 } },
    FirstPart { ..sound, paper: Paper { ..paper, tolerance: 150 } },
    FirstPart { ..sound, paper: Paper { ..paper, allowance: 60 } },
  )

  expect Job.restore(forge([bytes.encode(forged)])) fails :damaged
}

test "no bytes crash a restore, even under checksums that are right" (at: u16, junk: List<u8>) {
  stored = up_to_third_letter().record()
  var bodies = frames.split(stored).bodies.map(body => copy body)
  edit body = bodies[each(0..bodies.size)]
  for offset, byte in junk.first_items(each(1, 8)) { body[(at + offset) % body.size] = byte }
  for input in [junk, forge([junk]), forge(bodies)] {
    _ = Job.restore(input) catch _ { continue }
  }
}

test "no values crash a restore" (progress: Part, later: List<Part>) {
  first = bytes.encode(FirstPart { job: 7, layout: controller_layout, paper, progress })
  _ = Job.restore(forge([first] + later.map(part => bytes.encode(part)))) catch _ { return }
}
