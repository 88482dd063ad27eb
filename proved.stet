// The row "Restores" in README.md, which takes two calls to state. Nothing imports this file.

import ./hardwrap {
  Passage, Width, WordList, restore, unwrap, unwrap_finding_passages, unwrap_with_passages,
}

pub proof fn the_record_restores_the_original(text: Str, words: WordList, width: Width?) {
  claim if unwrap(text, words, width) returns found { restore(found.text, found.joins) == text }
}

pub proof fn the_record_of_found_passages_restores(text: Str, words: WordList) {
  claim if unwrap_finding_passages(text, words) returns found {
    restore(found.text, found.joins) == text
  }
}

pub proof fn the_record_of_given_passages_restores(text: Str, given: [Passage], words: WordList) {
  claim if unwrap_with_passages(text, given, words) returns found {
    restore(found.text, found.joins) == text
  }
}
