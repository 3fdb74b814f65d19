// Puts a | before each word but the first.
fn marked(text: Str) -> Text {
  chars = text.char_list()
  var out = ""
  for index, is_start in word_starts(chars) {
    if is_start and index > 0 { out.push('|') }
    out.push_char(chars[index])
  }

  out
}

expect marked("") == ""
expect marked("snake_case2 Ελλάδα\u{a0} שלום") == "snake_case2| |Ελλάδα|\u{a0} |שלום"
expect marked("'it’s' well-made!?") == "'|it’s|'| |well|-|made|!|?"
expect marked("1,000.5, a.b 2.") == "1,000.5|,| |a|.|b| |2|."
expect marked("ex\u{ad}am\u{200b}ple") == "ex\u{ad}am|\u{200b}|ple"
expect marked("東京のコーヒーはOK。") == "東京|の|コーヒー|は|OK|。"
