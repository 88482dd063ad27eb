// The rules that take more than one call to state. Nothing imports this file.

import ./hardwrap { Width, WordList, restore, unwrap }

pub proof fn the_record_restores_the_original(text: Str, words: WordList, width: Width?) {
  claim if unwrap(text, words, width) returns found { restore(found.text, found.joins) == text }
}
