import ./samples { july, july_nights, sample_trail }

test "a nightly capacity replaces the usual one, on its night alone" {
  camp = Camp { km: 5, capacity: 4, nightly_capacity: Map.of_pairs([(july(2), 0), (july(3), 9)]) }
  expect [1, 2, 3, 4].map(day => camp.capacity_on(july(day))) == [4, 0, 9, 4]
}

test "a closure includes its first night and its last" {
  camp = Camp { km: 5, capacity: 4, closures: [july_nights(6, 6), july_nights(2, 4)] }
  expect [1, 2, 3, 4, 5, 6, 7].filter(day => camp.is_closed(july(day))) == [2, 3, 4, 6]
}

test "a camp is found by its name" { expect sample_trail().camp("Cedar").km == 30 }

test "nights that end before they begin can't be read" {
  expect json.decode<Nights>(`{"first":"2027-07-02","last":"2027-07-01"}`) fails json.Error { .. }
}
