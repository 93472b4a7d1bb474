// Decides what a paragraph or a heading tells its reader to do. Its words may fit one of ./wordings
// and several of ./near_misses, and `read` says which wins.
import ./near_misses { Found, NearMiss }
import ./prose { Printed }
import ./wordings { Body, Instruction, Verb }

// How the words are printed. Indented ones are printed as code.
pub type Setting = paragraph | indented | heading

pub type Meaning = instruction(Verb) | near_miss(NearMiss)

// The names are as they're written, and may not be valid. `line` is the paragraph's line on which
// the step begins, and `body` is what the step takes from below the paragraph.
pub data Reading { meaning: Meaning, file: Text?, new_name: Text? = none, line: Size, body: Body }

// Returns none if the words begin no step. `named` has the files of the steps above them.
pub fn read(words: Printed, setting: Setting, has_code_below: Bool, named: Set<Text>) -> Reading? {
  // A heading is never more than a near miss.
  if setting is :heading {
    return if has_code_below { missed(near_misses.verb_and_file(words)) } else { none }
  }

  // What's printed as code neither renames nor deletes a file, and is no near miss of doing so.
  may_remove = setting is :paragraph
  var instruction = wordings.find(words, named)
  if not may_remove and instruction?.verb.has_code() == false { instruction = none }

  exact = instruction.map(found => followed(found, words))
  ending = if instruction is some(found) and found.verb.has_code() {
    missed(near_misses.named_place(words, found)) else exact
  } else if has_code_below {
    // A rename or a delete doesn't excuse "in `FILE`, add", whose code would be left out.
    missed(near_misses.misworded_in(words))
      else exact
      else missed(near_misses.verb_and_file(words))
      else missed(near_misses.lone_connector(words))
  } else {
    exact
  }

  // A near miss of a removal wins over all of those, and takes in the step that they would begin.
  if not may_remove { return ending }
  removal = missed(near_misses.removal(words, instruction?.start else words.text.size, named))
    else return ending
  other = ending else return removal
  Reading { ..removal, line: min(removal.line, other.line), body: other.body }
}

fn followed(instruction: Instruction, paragraph: Printed) -> Reading {
  Reading {
    meaning: :instruction(instruction.verb),
    file: instruction.file.text,
    new_name: instruction.new_name,
    line: instruction.line_in(paragraph),
    body: instruction.verb.body,
  }
}

fn missed(take found: Found?) -> Reading? {
  Found { near_miss, file, line } = try found
  Reading { meaning: :near_miss(near_miss), file, line, body: near_miss.body }
}
