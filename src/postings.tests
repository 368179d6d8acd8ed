import ./plan
import ./sketch
import ./warehouse { SlotId }
import ./worlds { Kind, outside, random_world }

fn rows(bookings: Str, readings: Str) -> Text {
  warehouse = sketch.warehouse(bookings)
  text = as_csv(warehouse, plan.make(warehouse, sketch.scan(readings)))
  text.trim_prefix("action,slot,pallet,after_move\n")
}

test "both slots of a swap are freed before either is filled" {
  expect rows("AL10=a AL20=b", "AL10=b AL20=a")
    == "unbook,AL10,a,\nunbook,AL20,b,\nbook,AL20,a,\nbook,AL10,b,\n"
}

test "a slot is blocked before it's freed, and a moved pallet's rows name its move" {
  expect rows("AL10=heavy", "AL11=heavy AL20")
    == "block,AL10,,\nunbook,AL10,heavy,1\nbook,AL20,heavy,1\n"
}

test "a booking that's kept has no row" {
  expect rows("AL10=a,1 AL20=a,1", "AL10=a,1 AL20") == "unbook,AL20,\"a,1\",\n"
}

test "a pallet that's found in the racks is taken off the dock before it's booked" {
  expect rows("DOCK=a DOCK=b", "AL10=a") == "unbook,DOCK,a,\nbook,AL10,a,\n"
}

test "a pallet that waits on the floor is posted after its last move" {
  expect rows("=tall_heavy =a", "AL10=a AL13=tall_heavy")
    == "book,AL10,tall_heavy,3\nbook,AL13,a,2\n"
}

test "posted a row at a time, the CSV is safe at each step, and ends as the plan does" (seed: u64) {
  world = random_world(each(Kind.all), seed)
  made = world.plan()
  (known, _) = world.after_moves(made)
  var booked = Map.of(world.warehouse.records.keys(), pallet => (pallet, world.booked(pallet)))
  var blocked = List<SlotId>()
  for line in as_csv(world.warehouse, made).lines()[1..] {
    [action, slot_label, pallet_label, after_move] = line.split(',').list() else panic("four cells")
    slot = SlotId(slot_label)
    pallet = PalletId(pallet_label)
    last_move = made.moves.find_last_where(move => move.pallet == pallet)
    expect after_move.to_int() == last_move.map(at => at + 1)
    match action {
      "block" => blocked.push(slot)
      "unbook" => {
        expect booked[pallet].has(slot)
        booked[pallet].retain(other => other != slot)

        // A slot in the racks may only look empty if it is, or if it's about to get the pallet
        // that's in it.
        expect outside.has(slot)
          or booked.any((_, slots) => slots.has(slot))
          or blocked.has(slot)
          or known.get(slot) == :empty
          or (known.get(slot) is some(:pallet(held)) and world.booked_after(made, held) == [slot])
      }
      else => {
        expect action == "book" and booked[pallet].is_empty() and not blocked.has(slot)
        expect booked.all((_, slots) => not slots.has(slot))
        expect known.get(slot) == :pallet(pallet) and world.holds(slot, pallet)
        booked[pallet].push(slot)
      }
    }
  }

  expect blocked == made.blocks
  expect booked.all((pallet, slots) => slots == world.booked_after(made, pallet))
}
