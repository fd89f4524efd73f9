import ./brief { Loom }

test "a loom may have from 1 to 64 shafts and pedals" {
  (shafts, pedals) = (each(0, 1, 64, 65), each(0, 1, 64, 65))
  line = `{"id":"a","call":"fit","grid":["#"],"max_float":{"warp":1,"weft":1},"loom":`
    + "\{\"shafts\":{shafts},\"pedals\":{pedals}}}"
  if shafts is 1 | 64 and pedals is 1 | 64 {
    expect parse(line) is :fit(call) and call.loom == Loom { shafts, pedals }
  } else {
    expect parse(line) fails _
  }
}

test "an id may have 64 bytes, and no more" {
  line = `{"id":"ID","call":"cancel"}`
  expect id_of(line.replace("ID", "ɔ".repeat(32))) == "ɔ".repeat(32)
  expect id_of(line.replace("ID", "ɔ".repeat(32) + "a")) fails :no_id
}
