// Outlines the notes of a meeting, which have one sentence on each line.

import sections { Level, Options, TermUnit }
import unicode

const meeting: Str = embed "meeting.txt"

// Common words would make every sentence look like every other.
const stop_words =
  "a all also and are at be because by can for if in is of or so the then this to up was we will"

fn to_unit(sentence: Str) -> TermUnit {
  var counts = Map<Text, Int>()
  for word in unicode.words(sentence) {
    term = unicode.lower(unicode.trim_where(word, c => not unicode.is_letter(c)))
    if not stop_words.words().has(term) { counts.increment(term) }
  }

  TermUnit { counts, size: unicode.words(sentence).size }
}

fn main() {
  sentences = meeting.lines()

  // An answer stays with its question.
  var answers = List<Int>()
  for index, sentence in sentences {
    if sentence.ends_with("?") { answers.push(index + 1) }
  }

  options = Options {
    levels: [
      Level { min_size: 40, max_size: 100, threshold: 0.25 },
      Level { min_size: 20, max_size: 60 },
    ],
    forbidden_breaks: answers,
  }

  outline = sections.split_terms(sentences.map(to_unit), options)
  for topic in outline.sections {
    opening = if topic.strength is some(strength) {
      ", after a break of {strength.to_fixed(2)}"
    } else {
      ""
    }

    Console.print("Lines {topic.start + 1} to {topic.end} ({topic.size} words{opening})")
    for point in topic.children {
      Console.print("  {point.start + 1} to {point.end}: {sentences[point.representative]}")
    }
  }
}
