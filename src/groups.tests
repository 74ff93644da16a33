fn limit_for(share: Percent, host_count: Size) -> Int {
  Group { name: "db", allowance: :percent(share), host_count }.limit()
}

test limit_for {
  25, 8   => 2
  25, 11  => 2
  29, 100 => 29
  99, 10  => 9
  100, 10 => 10
  1, 99   => 1
  50, 0   => 1
}
