// The replies to `help` and `rules`.
import ./commands { Verb }

const rules_text: Str = embed "rules.txt"

pub fn help_lines() -> List<Text> {
  Verb.all.map(verb => "  {verb.usage.pad_end(39)}{verb.purpose}") + [
    "A SPOT is a row and a column, such as d12. Leave it out of a post, and the",
    "foreman chooses. First letters will do, as in \"p h m d12\".",
  ]
}

pub fn rules_lines() -> List<Text> { rules_text.lines().map(line => "{line}") }
