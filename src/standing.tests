// Each walk is a letter: p for a pass, and f for a fail.
fn line_after(walks: Str) -> Text {
  Standing.after(walks.bytes.map(letter => letter == 'p')).line()
}

test line_after {
  ""          => "Not signed off: 0 of 3 passes in a row"
  "pf"        => "Not signed off: 0 of 3 passes in a row"
  "ppfp"      => "Not signed off: 1 of 3 passes in a row"
  "ppfpp"     => "Not signed off: 2 of 3 passes in a row"
  "ppp"       => "Signed off: walks 1 to 3"
  "pppp"      => "Signed off: walks 1 to 3"
  "pfpppfppp" => "Signed off: walks 3 to 5"
}
