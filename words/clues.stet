// Looks up all that a text and a word list say about the text's line-end hyphens.

import ../text/lines { Line }
import ./addresses
import ./pieces { Cut, Split }
import ./spellings { Spellings, Tally }

// What's known of one break. The tallies are for the whole word that it splits, if it splits one.
pub data Clue { is_in_address: Bool, in_document: Tally, in_list: Tally }

pub type Clues {
  document: Spellings,
  listed: read Spellings,

  // These go by the index of the line before a break.
  in_addresses: Set<Int>,
  in_document: Map<Int, Tally>,
  in_list: Map<Int, Tally>,
}

pub fn Clues.of(lines: [Line], listed: Spellings) -> Clues {
  // The claims on hyphens go by these clues, so this says where each comes from.
  claim if addresses.find_splits(lines) returns addressed
      and pieces.cut(lines) returns cut
      and Spellings.of_document(cut.rests) returns counted
      and counted.tally_all(cut.split_words) returns in_document
      and listed.tally_all(cut.split_words) returns in_list {
    every at in 0..lines.size {
      result.after(at) == Clue {
        is_in_address: addressed.has(at),
        in_document: in_document.get(at) else Tally {},
        in_list: in_list.get(at) else Tally {},
      }
    }
  }

  // The pieces of a split word are left out of the count, since they may not be words.
  Cut { split_words, rests } = pieces.cut(lines)
  document = Spellings.of_document(rests)
  Clues {
    in_addresses: addresses.find_splits(lines),
    in_document: document.tally_all(split_words),
    in_list: listed.tally_all(split_words),
    document,
    listed,
  }
}

// The clue for the break after the line at this index.
pub fn Clues.after(self, at: Int) -> Clue {
  Clue {
    is_in_address: @in_addresses.has(at),
    in_document: @in_document.get(at) else Tally {},
    in_list: @in_list.get(at) else Tally {},
  }
}

// Whether the two parts beside the hyphen are usually written with one, in whatever word.
pub fn Clues.parts_prefer_hyphen(self, split: Split) -> Bool? {
  (head, tail) = (split.head.part, split.tail.part)
  @document.tally_parts(head, tail).prefers_hyphen()
    else @listed.tally_parts(head, tail).prefers_hyphen()
}

pub fn Clues.has_part(self, part: Str) -> Bool {
  @document.has_part(part) or @listed.has_part(part)
}
