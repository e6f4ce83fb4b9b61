test read_number {
  "1"                       => some(1)
  "999999"                  => some(999_999)
  " 007 "                   => some(7)
  ""                        => none
  "0"                       => none
  "-3"                      => none
  "2.5"                     => none
  "1e3"                     => none
  "1 2"                     => none
  "1000000"                 => none
  "4294967297"              => none
  "99999999999999999999999" => none
}
