test read_rate {
  "0.0125"          => some(0.0125)
  "1.25e-2"         => some(0.0125)
  "0.0000000000001" => none
  "1,5"             => none
  ""                => none
}
