test "a backlog grows by sixteen times while it's cached, and then by four" {
  expect next_bucket_bits(8, filed: 100, admitted: 100) == 12
  expect next_bucket_bits(12, filed: 100, admitted: 100) == 16
  expect next_bucket_bits(16, filed: 50, admitted: 100) == 18
}

test "it's given up if it can't grow, or if it's large and most offers are filed" {
  expect next_bucket_bits(max_bucket_bits, filed: 0, admitted: 100) is none
  expect next_bucket_bits(16, filed: 51, admitted: 100) is none
}
