import ./plan
import ./sketch

fn rows(bookings: Str, readings: Str) -> Text {
  warehouse = sketch.warehouse(bookings)
  text = as_csv(warehouse, plan.make(warehouse, sketch.scan(readings)))
  text.trim_prefix("action,slot,pallet,after_move\n")
}

test "both slots of a swap are freed before either is filled" {
  expect rows("AL10=a AL20=b", "AL10=b AL20=a")
    == "unbook,AL10,a,\nunbook,AL20,b,\nbook,AL20,a,\nbook,AL10,b,\n"
}

test "a slot is blocked before it's freed, and a moved pallet's rows name its move" {
  expect rows("AL10=heavy", "AL11=heavy AL20")
    == "block,AL10,,\nunbook,AL10,heavy,1\nbook,AL20,heavy,1\n"
}

test "a booking that's kept has no row" {
  expect rows("AL10=a,1 AL20=a,1", "AL10=a,1 AL20") == "unbook,AL20,\"a,1\",\n"
}
