with Travels = travel_cache.new(), Reserved = new()

test "work that's short of memory gets a second try, and every reservation is given back" {
  failures = each(0..3)
  var reserved = List<Int>()
  _other = reserve(5)
  is_done = with_reserved(10, () => {
    reserved.push(Reserved.bytes())
    if reserved.size <= failures { fail Refusal { code: :full, message: "" } }
    true
  }) catch _ {
    false
  }

  expect is_done == (failures < 2) and reserved.size == min(failures + 1, 2)
  expect reserved[0] == 15 and reserved[1..].all(bytes => bytes > travel_cache.max_bytes)
  expect Reserved.bytes() == 5
}
