// Two pieces that come with the program.

pub table Example | title: Str        | marks: Str {
  // It leaves the beat just as the swing turns quick, and then trades pulls on and off it.
  safe            | "A Safe Ascent"   | "/./. //^. //^. ^.// /./^ ^.// //^. //^. /,/,/ ,/,^. ,^,//"
  // It keeps its groove one bar too long. The jar goes and the dates are at their very limit, until
  // two slips, a held breath and three off-beat pulls bring the rest home.
  near_disaster   | "A Near Disaster" | "//^. //^. //^. //^. //^. //^. //^. //// //^^ vv.. ,/^/"
}
