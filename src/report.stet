// What a command answers with, and the wording that the commands share.

pub data Report {
  output: Text,               // for standard output
  remarks: List<Text> = [],   // lines for standard error
  has_problem: Bool = false,  // whether the answer is bad news, such as a refused stay
}

// The file is well formed, but can't answer what was asked.
pub data BadRequest { message: Text }

pub fn nights_text(count: Int) -> Text { count.with_noun("night", "nights") }

pub spec fn counted(count: Int, noun: [u8]) -> [u8] {
  decimal_with_commas(count) + " " + if count == 1 { noun } else { noun + "s" }
}
