expect parse_basket("jar,bread,dates") == full_basket
expect parse_basket("water, bread").items() == [:bread, :jar]
expect parse_basket("nothing").items().is_empty()
expect parse_basket("figs") fails :unknown_item("figs")
expect parse_basket("") fails :unknown_item("")
expect parse_basket("jar,water") fails :repeated(:jar)

test list_items {
  []                     => "nothing"
  [:jar]                 => "jar"
  [:bread, :dates, :jar] => "bread, dates and jar"
}

test "a basket holds just the items that are named, in any order" (named: List<Item>) {
  text = if named.is_empty() { "nothing" } else { named.map(item => item.name).join(",") }
  if Set.of(named).size < named.size {
    expect parse_basket(text) fails :repeated(_)
  } else {
    expect parse_basket(text).items() == Item.all.filter(item => named.has(item))
  }
}
