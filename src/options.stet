// What `table` and `import` share in reading the values of their options.
import ./rock { Grade }
import ./units { Percent }

// The message starts with the option's name.
pub data BadOption { message: Text }

// `option` is the name of the option that the word was given to, such as --bands.
pub fn parse_grade(option: Str, word: Str) -> Grade {
  if Percent.read(word.trim()) is some(percent) and Grade.of(percent.units) is some(grade) {
    return grade
  }

  fail BadOption {
    message: "{option}: \"{word}\" isn't a percentage from 0 to 100, with up to 4 decimal places",
  }
}
