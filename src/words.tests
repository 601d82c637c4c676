import ./basket { full_basket }
import ./notation { parse_line }

test "the hermit thanks you for whatever arrives, and names all of it" {
  arrived = Basket { bread: each(true, false), dates: each(true, false), jar: each(true, false) }
  (gifts, some(_)) = thanks(arrived).cut_text(". Thank you.") else panic("he gave no thanks")
  expect gifts.lower_ascii().contains("bread") == arrived.bread
  expect gifts.lower_ascii().contains("dates") == arrived.dates
  expect gifts.lower_ascii().contains("water") == arrived.jar
}

test "the report finds an off-beat spill in the line, and counts the marks left over" {
  text = report(Ascent(parse_line("//^.".repeat(7) + "//// ,/// ^^^ ..."), full_basket))
  expect text.contains(
    "The haul on beat 3½ spills the jar: 26° is past 20°. It's mark 36 of your line."
  )
  expect text.contains("The basket arrived with 3 marks left unplayed.")
}
