test ordinal {
  0    => "1st"
  1    => "2nd"
  2    => "3rd"
  3    => "4th"
  10   => "11th"
  11   => "12th"
  12   => "13th"
  20   => "21st"
  111  => "112th"
  1002 => "1,003rd"
}
