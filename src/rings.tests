import system { FakeDisk }
import ./fixtures { new_records }

with Fs, Disk, FileInfo, FileControl = FakeDisk.new()

type Step = push_back | push_front | remove(u8)

test "a ring agrees with a plain list" (steps: List<Step>) {
  ring = Ring.waiting_list
  var stored = new_records(), model = List<Id>()
  for step in steps {
    match step {
      :push_back => {
        model.push(stored.add(:guest))
        ring.push_back(edit stored, root, model[model.size - 1])
      }
      :push_front => {
        model.insert(0, stored.add(:guest))
        ring.push_front(edit stored, root, model[0])
      }
      :remove(at) => if not model.is_empty() {
        ring.remove(edit stored, root, model.remove(Int(at) % model.size))
      }
    }

    expect ring.members(edit stored, root) == model
  }
}

test "a ring that loops short of its start is reported, and doesn't hang" {
  var stored = new_records()
  for _ in 1..=3 {
    Ring.waiting_list.push_back(edit stored, root, stored.add(:guest))
  }

  stored.set_link(3, :next_waiting, 2)
  expect Ring.waiting_list.members(edit stored, root) fails Damaged {
    what: "record 2 doesn't link back to record 3",
  }
}
