// Links and saved games hold only a cup's code. So if one of these tests fails, don't just put in
// the new dice: every link and saved game with that code would become another puzzle.
import crc

// As in "1 3 / 1 2 4, up to 4".
fn hidden_by(code: Str) -> Text {
  hiding = (CupId.parse(code) else panic("{code} names no cup")).puzzle().cup
  faces = hiding.dice.map(die => die.map(face => "{face}").join(" "))
  "{faces.join(" / ")}, up to {hiding.top}"
}

test hidden_by {
  "1"                          => "1 3 / 1 2 4, up to 4"
  "2"                          => "1 2 2 / 1 4 4, up to 5"
  "3"                          => "1 1 4 / 1 1 2 5, up to 6"
  "4"                          => "1 2 2 3 / 1 3 3 5, up to 6"
  "5"                          => "1 2 6 8 / 1 4 4 9, up to 9"
  "6"                          => "1 3 4 6 / 1 2 2 5 5 6, up to 7"
  "7"                          => "1 4 / 1 2 2 / 1 3 5, up to 5"
  "8"                          => "1 2 2 3 3 4 / 1 3 4 5 6 8, up to 8"
  "9"                          => "1 2 5 6 / 1 3 3 5 5 7, up to 9"
  "10"                         => "1 2 6 / 1 3 5 / 1 4 6 7, up to 7"
  "11"                         => "1 2 2 7 8 8 / 1 4 5 8 9 12, up to 12"
  "12"                         => "1 2 4 5 / 1 3 6 8 / 1 2 2 5 6 6, up to 8"
  "apprentice-0"               => "1 1 3 6 / 1 3 6 7, up to 7"
  "apprentice-999999"          => "1 2 5 6 / 1 3 4 6, up to 7"
  "journeyman-0"               => "1 1 4 7 / 1 4 5 7 8 9, up to 9"
  "journeyman-999999"          => "1 2 7 8 / 1 1 2 7 7 8, up to 9"
  "master-0"                   => "1 1 4 6 / 1 4 6 8 / 1 5 7 8, up to 8"
  "master-999999"              => "1 2 6 7 / 1 3 5 7 / 1 3 6 8, up to 8"
  "master--1"                  => "1 2 6 7 / 1 2 6 7 / 1 2 6 7, up to 8"
  "master-9223372036854775807" => "1 2 4 5 / 1 3 6 8 / 1 2 5 6, up to 8"
  "2027-01-08"                 => "1 2 6 7 / 1 2 3 6 7 8, up to 9"
  "2027-01-09"                 => "1 6 8 9 / 1 1 5 7 8 9, up to 9"
  "2028-01-08"                 => "1 3 6 8 / 1 2 3 4 7 8, up to 9"
  "2028-02-29"                 => "1 4 8 9 / 1 2 2 2 3 4, up to 9"
  "9999-12-31"                 => "1 6 8 9 / 1 2 2 5 6 7, up to 9"
}

// A year of daily cups, or as many seeds of a grade.
fn many_cups(kind: Str) -> List<Text> {
  new_year = time.Date { year: 2027, month: 1, day: 1 }
  List.filled_by(365, i => {
    day = new_year.plus_days(i) else panic("it's in 2027")
    hidden_by(if kind == "daily" { "{day}" } else { "{kind}-{i * 2741}" })
  })
}

// A change to the maker may touch only the few seeds for which it throws a die away.
fn checksum(kind: Str) -> u32 { crc.crc32(0, many_cups(kind).join("\n")) }

test checksum {
  "daily"      => 701339374
  "apprentice" => 2960338120
  "journeyman" => 3838495937
  "master"     => 663013833
}

test "most days and most seeds hide dice of their own" {
  cups = many_cups(each("daily", "apprentice", "journeyman", "master"))
  expect Set.of(cups).size > cups.size / 2
}
