// Reads a line that the angler has typed.
import ./amendment { Amendment }
import ./entry { Disposal, Entry, Fate, Fish, FishCount, Removal, SingleRemoval }
import ./rules { Length, Rule, has_species }
import ./words { normalize, parse_fish_length }

// Entries are numbered from 1.
pub type Change = record(Entry) | amend(number: Int, Amendment)

pub type Command = change(Change) | recall(number: Int) | status | cooler | ledger | help | quit

pub table Misread | hint: Str {
  not_text        | "that line isn't UTF-8 text"
  unknown         | "expected a line such as 'walleye 17.5 kept'; 'help' lists the others"
  bad_length      | "a length is a number above 0, with at most three decimals, such as 17.5"
  bad_number      | "expected the number of an entry, as in 'delete 3'"
  bad_removal     | "expected a number of fish from 1 up and a species, as in 'ate 2 walleye'"
}

pub const help = """
  walleye 17.5 kept      log a fish that you kept
  walleye 22 released    log one that you let go
  ate 2 walleye          take fish out of possession
  gave 1 walleye         the same, for fish that you gave away
  ate walleye 29         take out one fish of that length; a count takes the shortest
  gave walleye 29        the same, for one that you gave away
  next day               start a new day's bag
  fix 3 sauger 14 kept   put another entry in place of #3
  fix 3                  bring #3 back, to edit it
  insert 3 next day      put a forgotten entry, of any kind, just before #3
  delete 3               take #3 out of the ledger
  status                 show what remains under every rule
  cooler                 show the length of every fish that you hold
  ledger                 show the whole trip
  quit                   stop

  """

// Fails with a Misread. The rules matter only if they name a species that begins with `insert`.
pub fn parse(line: Str, rules: [Rule]) -> Command {
  text = normalize(line)
  match text.words().list() {
    ["status"] => :status
    ["cooler"] => :cooler
    ["ledger"] => :ledger
    ["help"] => :help
    ["quit"] => :quit
    ["fix", number] => :recall(parse_number(number))
    words => :change(parse_change(words, rules))
  }
}

fn parse_change(words: [Str], rules: [Rule]) -> Change {
  match words {
    ["fix", number, _, ..] => :amend(parse_number(number), :fix(parse_entry(words[2..])))
    ["insert", number, _, ..] if not is_catch_of_named_species(words, rules) =>
      :amend(parse_number(number), :insert(parse_entry(words[2..])))
    ["delete", number] => :amend(parse_number(number), :delete)
    else => :record(parse_entry(words))
  }
}

fn is_catch_of_named_species(words: [Str], rules: [Rule]) -> Bool {
  split_catch(words) is some(fish) and has_species(rules, fish.species)
}

// A catch whose length hasn't been read yet.
data CatchWords { species: Text, length: Str, fate: Fate }

// A catch is read from its end, since a species' name may have several words.
fn split_catch(words: [Str]) -> CatchWords? {
  if words.size < 3 { return none }
  fate = try Fate.from_name(words[words.size - 1])
  CatchWords { species: words[..words.size - 2].join(" "), length: words[words.size - 2], fate }
}

fn parse_number(word: Str) -> Int { word.trim_prefix("#").to_int() else fail Misread.bad_number }

fn parse_entry(words: [Str]) -> Entry {
  if words is ["next", "day"] { return :next_day }
  if split_catch(words) is some(fish) {
    return :caught(Fish {
      species: fish.species,
      length: fish_length(fish.length),
      fate: fish.fate,
    })
  }

  if words.first() is some(verb) and Disposal.from_name(verb) is some(disposal) {
    return parse_removal(disposal, words[1..])
  }

  fail Misread.unknown
}

// Reads what follows `ate` or `gave`: a count and a species, or else a species and a length.
fn parse_removal(disposal: Disposal, words: [Str]) -> Entry {
  if words.size < 2 { fail Misread.bad_removal }
  if words[0].to_int() is some(number) {
    count = FishCount.of(number) else fail Misread.bad_removal
    return :removed(Removal { species: words[1..].join(" "), count, disposal })
  }

  // A whole number that's too large to read is still meant as a count.
  if words[0].bytes.all(byte => byte.is_digit()) { fail Misread.bad_removal }

  last = words[words.size - 1]
  if not last.bytes.any(byte => byte.is_digit()) { fail Misread.bad_removal }
  species = words[..words.size - 1].join(" ")
  :removed_one(SingleRemoval { species, length: fish_length(last), disposal })
}

fn fish_length(word: Str) -> Length { parse_fish_length(word) else fail Misread.bad_length }
