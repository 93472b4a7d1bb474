// What comes before a whole sentence's own words, and whether that leaves it whole.
table Lead | text: Str             | is_whole: Bool {
  nothing  | ""                    | true
  sentence | "Is `f` done? "       | true
  now      | "Now "                | true
  next     | "Done. NEXT, "        | true
  then     | "then\u{a0}"          | true
  finally  | "Finally <!-- c -->," | true
  comma    | ", "                  | false
  two      | "Then, now "          | false
  other    | "The output of "      | false
  code     | "`f` "                | false
  joined   | "Now"                 | false
  colon    | "Note: "              | false
}

// `%` stands for the first name.
table Sentence | text: Str                               | verb: Verb? {
  listing      | "your % should now look like this:"     | :check
  short        | "% SHOULD look like this :"             | :check
  full_stop    | "your % should look like this."         | none
  no_colon     | "your % should look like this"          | none
  delete       | "delete %."                             | :delete
  the_file     | "Delete the file % :"                   | :delete
  no_stop      | "DELETE % "                             | :delete
  just_file    | "delete file %."                        | none
  question     | "delete %?"                             | none
  ellipsis     | "delete %..."                           | none
  goes_on      | "delete % now."                         | none
  rename       | "rename % to `b.py`."                   | :rename
  rename_file  | "Rename the file % to `b`:"             | :rename
  rename_as    | "rename % as `b.py`."                   | none
  rename_both  | "rename % and `c.py` to `b.py`."        | none
  roughly      | "your % should look roughly like this:" | none
}

test "a whole sentence is an instruction if its name is like a file's, or was named" {
  (lead, sentence) = (each(Lead.all), each(Sentence.all))
  if lead is :joined and sentence.text.starts_with("%") { return }  // A backtick ends the word.
  (name, is_file) =
    each(("a.py", true), ("src/", true), ("my notes", true), ("x", false), ("cat a.py", false))
  printed = prose.print(lead.text + sentence.text.replace("%", "`{name}`"))
  found = find(printed, Set.of(["my notes"]))
  expect found?.verb == if lead.is_whole and is_file { sentence.verb } else { none }
  expect found is none or found?.file.text == name
}
