import ./samples

test "a product is added in the order of codes, and nothing else changes" {
  (rules, kopra) = (samples.rules(), Product { name: "Kopra", ingredients: ["copper"] })
  var listed = rules.with_product("kopra", kopra)
  expect listed.products.keys() == ["cuprox", "duo", "kopra", "spino"]
  expect listed.products.swap_remove("kopra") == kopra and listed == rules
}
