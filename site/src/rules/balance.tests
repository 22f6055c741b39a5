expect even.weight(1).exact() == "33⅓"
expect Balance { parts: [2, 1, 5] }.weight(2).exact() == "62.5"
expect Balance { parts: [0, 40, 60] }.reduced().parts == [0, 2, 3]
expect all_with_total(100).size == 5151
