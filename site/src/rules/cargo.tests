const quay = Platform { town: :marlow, gauge: :broad }

fn ids(crates: [Crate]) -> List<Int> { crates.map(crate => crate.id) }

test "a train takes the first of the crates that it wants, up to its limit" {
  var cargo = Cargo()
  for to in [Town.pippin, :skarn, :pippin, :pippin] { cargo.ship(quay, to, 0) }
  cargo.transfer_where(:heap(quay), :train(4), 2, crate => crate.to == :pippin)
  expect ids(cargo.at(:train(4))) == [0, 2] and ids(cargo.at(:heap(quay))) == [1, 3]
  expect cargo.under_way() == 4
}

test "a crate is only delivered in the town that it's addressed to" {
  var cargo = Cargo()
  for to in [Town.pippin, :skarn] { cargo.ship(quay, to, 0) }
  expect cargo.deliver(quay).is_empty()

  there = Platform { town: :pippin, gauge: :broad }
  cargo.transfer_where(:heap(quay), :heap(there), 9, _ => true)
  expect ids(cargo.deliver(there)) == [0] and ids(cargo.at(:heap(there))) == [1]
  expect (cargo.shipped, cargo.delivered) == (2, 1)
}

test "cargo reads back as it was written, unless a crate has been lost, copied or made up" {
  var cargo = Cargo()
  for to in [Town.pippin, :skarn, :pippin] { cargo.ship(quay, to, 0) }
  cargo.transfer(:heap(quay), 1, :porter(7))
  text = json.encode(cargo)
  expect json.try_decode<Cargo>(text) == some(cargo)

  (was, now) = each(
    (`"shipped":3`, `"shipped":4`),
    (`"delivered":0`, `"delivered":1`),
    (`"shipped":3,"delivered":0`, `"shipped":2,"delivered":-1`),
    (`"id":1`, `"id":0`),
    (`"id":2`, `"id":0`),
    (`"id":2`, `"id":3`),
    (`"id":2`, `"id":-1`),
  )
  expect text.contains(was) and json.try_decode<Cargo>(text.replace(was, now)) is none
}
