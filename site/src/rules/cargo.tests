const quay = Platform { town: :marlow, gauge: :broad }

fn ids(crates: [Crate]) -> List<Int> { crates.map(crate => crate.id) }

test "a train takes the first of the crates that it wants, up to its limit" {
  var cargo = Cargo()
  for to in [Town.pippin, :skarn, :pippin, :pippin] { cargo.ship(quay, to) }
  cargo.transfer_where(:heap(quay), :train(4), 2, crate => crate.to == :pippin)
  expect ids(cargo.at(:train(4))) == [0, 2] and ids(cargo.at(:heap(quay))) == [1, 3]
  expect cargo.under_way() == 4
}

test "a crate is only delivered in the town that it's addressed to" {
  var cargo = Cargo()
  for to in [Town.pippin, :skarn] { cargo.ship(quay, to) }
  expect cargo.deliver(quay).is_empty()

  there = Platform { town: :pippin, gauge: :broad }
  cargo.transfer_where(:heap(quay), :heap(there), 9, _ => true)
  expect ids(cargo.deliver(there)) == [0] and ids(cargo.at(:heap(there))) == [1]
  expect (cargo.shipped, cargo.delivered) == (2, 1)
}
