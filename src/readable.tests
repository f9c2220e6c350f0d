test has_visible_char {
  "Soft touch"                => true
  "?"                         => true
  "3"                         => true
  "水"                        => true
  "e\u{301}"                  => true
  "\u{200b} x \u{200b}"       => true
  "\u{1f3ca}\u{200d}\u{2640}" => true
  ""                          => false
  " \t\r\n"                   => false
  "\u{a0}\u{2003}\u{3000}"    => false
  "\u{200b}"                  => false
  "\u{200b} \u{200d}\u{feff}" => false
  "\u{ad}\u{2060}\u{202e}"    => false
  "\u{115f}\u{3164}\u{ffa0}"  => false
  "\u{2800}\u{fffc}\u{1d159}" => false
  "\u{301}\u{fe0f}\u{e0041}"  => false
  "\u{7}\u{7f}"               => false
}
