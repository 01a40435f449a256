test read_width {
  "1"                       => 1
  " 0768 "                  => 768
  "100000"                  => 100_000
  ""                        => none
  "0"                       => none
  "100001"                  => none
  "768.5"                   => none
  "-768"                    => none
  "768px"                   => none
  "1e3"                     => none
  "7 68"                    => none
  "99999999999999999999999" => none
}
