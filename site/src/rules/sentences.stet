// Joins sentences. Each is written whole, with no space before or after it. A function that may
// have nothing to say returns none, and never an empty sentence.

// Puts a space between the sentences, and leaves out any that's none.
pub fn paragraph(sentences: [Text?]) -> Text {
  claim every sentence in sentences {
    if sentence is some(words) { result.contains(words) }
  }

  claim if sentences.size > 0 and sentences[0] is some(first) {
    result.starts_with(first) and result.ends_with(each_after_a_space(said(sentences[1..])))
  }

  proof {
    if sentences.size > 0 and sentences[0] is not none {
      joining_spaces_all_but_the_first(said(sentences))
    }
  }

  sentences.filter_map(sentence => sentence).join(" ")
}

expect paragraph([none, "One.", none, "Two.", none]) == "One. Two."

spec fn said(sentences: [Text?]) -> [Text] { sentences.filter_map(sentence => sentence) }

spec fn each_after_a_space(sentences: [Text]) -> [u8] {
  sentences.flat_map(sentence => " ".bytes + sentence.bytes)
}

// By induction on the sentences.
proof fn joining_spaces_all_but_the_first(sentences: [Text]) {
  require sentences.size > 0
  claim sentences.join(" ").bytes == sentences[0].bytes + each_after_a_space(sentences[1..])

  if sentences.size > 1 {
    joining_spaces_all_but_the_first(sentences[..sentences.size - 1])
  }
}
