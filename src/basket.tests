expect parse_basket("jar,bread,dates") == full_basket
expect parse_basket("water, bread").items() == [:bread, :jar]
expect parse_basket("nothing").items().is_empty()
expect parse_basket("figs") fails :unknown_item("figs")
expect parse_basket("") fails :unknown_item("")
expect parse_basket("jar,water") fails :repeated(:jar)

test list_items {
  []                     => "nothing"
  [:jar]                 => "jar"
  [:bread, :dates, :jar] => "bread, dates and jar"
}
