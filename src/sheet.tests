// Whether the library leaves a name alone, in each kind of cell that it can be in.
fn is_left_alone(name: Str) -> Bool {
  var writer = csv.Writer.for_people(',', line_ending: :lf)
  writer.write_row([name, name, "leg 1 ({name})", "for {name}, {name}"])
  writer.write_row([name, "-0.000", "for {name}; on"])
  writer.take_text()
    == "{name},{name},leg 1 ({name}),\"for {name}, {name}\"\n\"{name}\",\"-0.000\",\"for {name}; on\"\n"
}

test "the library leaves an ordinary name alone, whatever character it has" {
  for code in 0..0x900 {
    character = Char.of(u32(code)) else panic("it's below the surrogates")
    for name in ["{character}", "{character}-a", "a{character}", "a {character}1"] {
      expect not is_ordinary(name) or is_left_alone(name)
    }
  }
}

test "the library leaves an ordinary name alone, whatever signs it has side by side" {
  signs = "a1 _./()&%#:-é".char_list()
  for first in signs {
    for second in signs {
      for third in signs {
        name = "a{first}{second}{third}"
        expect not is_ordinary(name) or is_left_alone(name)
      }
    }
  }
}

test is_ordinary {
  "RC-101"      => true
  "crème (2%)"  => true
  "=1+1"        => false
  "a -b"        => false
  "Genoa, dock" => false
  "ID-7"        => false
}
