import ./samples { document_of }

fn blamed(text: Str) -> Text {
  sample = document_of(`<p class="5 w-1 w-1.5 w-1.5/2 md:w-1/2 md:flex 3/4">`)
  _ = parse(text) catch error { return class_around(text, error, sample) else "nothing" }
  "accepted"
}

test blamed {
  `a, :not(.w-1.5:hover) > b { }` => "w-1.5"
  `.w-1.5/2`                      => "w-1.5/2"
  `.w-1.5.3/4`                    => "w-1.5"
  `.w-1\.5.3/4`                   => "3/4"
  `.md\:w-1/2`                    => "md:w-1/2"
  `.w-1.5)`                       => "w-1.5"
  `.w-1.55`                       => "nothing"
  `.w-1/3`                        => "nothing"
  `.md:flex)`                     => "nothing"
  `#3/4`                          => "nothing"
  `.a\.3/4`                       => "nothing"
  `[a=".3/4]`                     => "nothing"
  `> .w-1.5`                      => "nothing"
}
