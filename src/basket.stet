// What can be sent up for lunch.
import system

// An item spills when the basket swings wider than its `limit`, in degrees.
pub table Item | limit: Int {
  bread        | 65
  dates        | 40
  jar          | 20
}

pub data Basket { bread: Bool, dates: Bool, jar: Bool }

pub const full_basket = Basket { bread: true, dates: true, jar: true }

pub fn Basket.has(self, item: Item) -> Bool {
  match item {
    :bread => @bread
    :dates => @dates
    :jar => @jar
  }
}

pub fn Basket.items(self) -> List<Item> { Item.all.filter(item => @has(item)) }

pub fn Basket.without(self, item: Item) -> Basket {
  Basket {
    bread: @bread and item != :bread,
    dates: @dates and item != :dates,
    jar: @jar and item != :jar,
  }
}

// Returns a phrase such as "bread, dates and jar".
pub fn list_items(items: [Item]) -> Text {
  last = items.last() else return "nothing"
  others = items[..items.size - 1].map(item => item.name).join(", ")
  if others.is_empty() { last.name } else { "{others} and {last.name}" }
}

pub type BasketError = unknown_item(Text) | repeated(Item)

pub BasketError is Shown {
  fn text(self) -> LogLine {
    system.unquoted_line(match self {
      :unknown_item(word) => "the basket takes bread, dates and jar, or nothing, but not '{word}'"
      :repeated(item) => "the basket has room for {item.name} only once"
    })
  }
}

// Reads a list such as "bread,jar", or the word "nothing". The jar may also be called "water".
pub fn parse_basket(text: Str) -> Basket {
  var items = List<Item>()
  if text.trim() != "nothing" {
    for part in text.split(',') {
      word = part.trim()
      item = Item.from_name(if word == "water" { "jar" } else { word })
        else fail BasketError.unknown_item(word)
      if items.has(item) { fail BasketError.repeated(item) }
      items.push(item)
    }
  }

  Basket { bread: items.has(:bread), dates: items.has(:dates), jar: items.has(:jar) }
}
