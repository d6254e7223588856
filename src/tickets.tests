import system { FakeDisk }

with Fs, Disk, FileInfo, FileControl = FakeDisk.new()

// These are the first and the last few tickets, so that they often repeat or lie side by side.
type Near = Int where -4 <= it <= 3

fn ticket_at(near: Near) -> Ticket { near.floor_mod(ticket_count) }

test "a lock is found just if its ticket isn't a known one" (known: List<Near>, held: List<Near>) {
  holder = io.open_to_write("locks")
  for near in held {
    expect Disk.lock(holder.handle, ticket_at(near), 1, :exclusive) is :done
  }

  expect is_locked_outside(io.open("locks"), known.map(ticket_at))
    == held.any(near => not known.has(near))
}
