// Which names count as the same, as seen in a file's policies and in looking one up.
import json
import random
import ./config { minimal, parse, refused_field }

fn with_names(first: Str, second: Str) -> Text {
  minimal.replace(`"a"`, "\"{first}\", \"attempts\": 2 }, \{ \"name\": \"{second}\"")
}

test "a name is the same with spaces around it, or with its accents typed apart" {
  (first, second) = each(("a", "a "), (`a\u00a0`, "a"), (" a", "a"), (`\u00e9`, `e\u0301`))
  expect refused_field(with_names(first, second)) == "policies[1].name"
}

test "names that read differently are kept apart" {
  (first, second) = each(("a", "A"), ("e", `\u00e9`), ("a b", "ab"))
  expect refused_field(with_names(first, second)) == "nothing"
}

// Some of the many characters that a reader can't tell from others of their kind.
const invisible = "\u{ad}\u{34f}\u{61c}\u{180e}\u{200b}\u{200c}\u{200d}\u{200e}\u{200f}\u{2060}"
  + "\u{3164}\u{fe0f}\u{feff}\u{fff9}\u{13430}\u{e0041}"

const spaces = " \u{a0}\u{1680}\u{2000}\u{2003}\u{200a}\u{202f}\u{205f}\u{3000}"
const unprintable = "\u{0}\t\n\r\u{1b}\u{7f}\u{85}\u{2028}\u{202e}\u{2066}\u{fffd}\u{10fe80}"

// Names that all look different. `?` stands for the sign that an unprintable character is shown as.
const looks: List<Text> = ["ab", "Ab", "a b", "a  b", "a?b", "a??b", "ab?", "?ab", "eb", "\u{e9}b"]

fn one_of(characters: Str, edit rng: random.Rng) -> Char {
  all = characters.char_list()
  all[rng.below(all.size)]
}

// One of the ways to type a name that looks like this.
fn any_spelling(look: Str, edit rng: random.Rng) -> Text {
  letters = if rng.below(2) == 0 { look } else { look.replace("\u{e9}", "e\u{301}") }
  var name = ""
  for c in "{" ".repeat(rng.below(2))}{letters}{" ".repeat(rng.below(2))}".chars {
    if rng.below(4) == 0 { name.push_char(one_of(invisible, edit rng)) }
    name.push_char(match c {
      ' ' => one_of(spaces, edit rng)
      '?' => one_of(unprintable, edit rng)
      else => c
    })
  }

  if rng.below(4) == 0 { name.push_char(one_of(invisible, edit rng)) }
  name
}

fn with_all_names(names: [Text]) -> Text {
  policies = names.map(name => "\{ \"name\": {json.encode(name)}, \"attempts\": 1 }")
  minimal.replace(`{ "name": "a", "attempts": 1 }`, policies.join(", "))
}

test "a name is refused exactly if it looks like an earlier one" (seed: u64) {
  var rng = random.new(seed)
  names = looks.map(look => any_spelling(look, edit rng))
  expect parse(with_all_names(names)).candidates.map(candidate => candidate.name) == names

  again = any_spelling(looks[rng.below(looks.size)], edit rng)
  expect refused_field(with_all_names(names + [again])) == "policies[{looks.size}].name"
}

test "a policy is found by any name that looks like its own" (seed: u64) {
  var rng = random.new(seed)
  name = any_spelling(looks[seed % u64(looks.size)], edit rng)
  study = parse(with_all_names([name]))
  for at, look in looks {
    expect (study.named(any_spelling(look, edit rng)) is not none) == (at == seed % u64(looks.size))
  }
}
