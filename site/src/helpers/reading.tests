// Reads prose for the tests. It goes by whole words, so there's no "tar" in "start".

const people = ["Mam", "Col", "Bernie", "Anselm", "Josie", "Bosun", "Kit"]

const counting = "one two three four five six seven eight nine ten eleven twelve thirteen fourteen fifteen sixteen seventeen eighteen nineteen twenty"

// The words in lower case, with one space on each side of every word.
fn spaced(text: Str) -> Text {
  var words = " "
  for letter in text.lower_ascii().chars {
    if letter is 'a'..='z' {
      words.push_char(letter)
    } else if not words.ends_with(" ") {
      words.push(' ')
    }
  }

  "{words.trim_end()} "
}

pub fn mentions(text: Str, phrase: Str) -> Bool { spaced(text).contains(spaced(phrase)) }

// The people that a text names, in the order that they came into the sleeper's life.
pub fn people_in(text: Str) -> List<Text> {
  people.filter(name => mentions(text, name)).map(name => "{name}")
}

// The highest number that a text counts to, or 0 if it has none.
pub fn counts_to(text: Str) -> Int {
  1 + (counting.split(' ').list().find_last_where(number => mentions(text, number)) else -1)
}

expect mentions("“Tar, wet rope.”", "tar wet") and not mentions("Start again", "tar")
expect people_in("Kit’s cold, says Mam.") == ["Mam", "Kit"]
expect counts_to("Thirteen, not four.") == 13 and counts_to("Someone") == 0
