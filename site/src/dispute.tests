import ./helpers { dispute_of }

test "the estate stays between nothing and all the claims" {
  var dispute = dispute_of([30, 70], 10)
  dispute.set_estate(101)
  expect dispute.estate == 100
  dispute.set_estate(-1)
  expect dispute.estate == 0
}

test "the estate comes down only when the claims fall below it" {
  var dispute = dispute_of([30, 70, 20], 80)
  dispute.set_amount(1, 40)
  expect dispute.amounts() == [30, 40, 20] and dispute.estate == 80
  dispute.remove(0)
  expect dispute.amounts() == [40, 20] and dispute.estate == 60
}

test "a claimant with no name goes by their letter" {
  var dispute = dispute_of([30, 70], 10)
  dispute.add()
  dispute.rename(0, " Leah ")
  dispute.rename(1, "  ")
  expect [dispute.name(0), dispute.name(1), dispute.name(2)] == ["Leah", "Claimant B", "Claimant C"]
  expect dispute.amounts() == [30, 70, 70]
}

test "a dispute that can't be divided can't be read" {
  expect json.try_decode<Dispute>(json.encode(dispute_of([1, 2], 3))) == dispute_of([1, 2], 3)
  for text in [
    `{"claimants":[{"name":"","amount":1},{"name":"","amount":2}],"estate":4}`,
    `{"claimants":[{"name":"","amount":0},{"name":"","amount":2}],"estate":1}`,
    `{"claimants":[{"name":"","amount":1}],"estate":1}`,
    `{"claimants":[{"name":"","amount":1000001},{"name":"","amount":2}],"estate":1}`,
    `{"claimants":[{"name":"","amount":1.5},{"name":"","amount":2}],"estate":1}`,
    `{"claimants":[{"name":"","amount":1},{"name":"","amount":2}],"estate":-1}`,
  ] {
    expect json.try_decode<Dispute>(text) is none
  }
}

test "eight claimants can be read, but not nine" {
  size = each(8, 9)
  claimants = List<Text>.filled(size, `{"name":"","amount":1000000}`).join(",")
  text = `{"claimants":[ALL],"estate":8000000}`.replace("ALL", claimants)
  expect (json.try_decode<Dispute>(text) is none) == (size == 9)
}
