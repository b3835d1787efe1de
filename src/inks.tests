test "a list has one to six different names, each formed like a job's" {
  expect Inks.parse("black")?.names == ["black"]
  expect Inks.parse("k,K,p.185,gold_2,-,f")?.names == ["k", "K", "p.185", "gold_2", "-", "f"]
  for list in ["", ",", "a,", ",a", "a,,b", "a,b,a", "a, b", "a=b", "é", "a,b,c,d,e,f,g"] {
    expect Inks.parse(list) is none
  }

  expect Inks.parse("a".repeat(64)) is not none and Inks.parse("a".repeat(65)) is none
}
