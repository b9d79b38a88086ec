// Reads one line of the player's. Any word can be cut short, as long as it's still clear.
import ./budget { Share, Shares }
import ./household { Warning }
import ./villages { Village }

pub type Command =
  | next
  | spend(Shares)
  | warn(Warning, List<Village>)
  | pledge(is_offered: Bool, List<Village>)
  | look
  | visit(List<Village>)
  | census
  | chronicle
  | guide
  | help
  | resign

pub table Mistake | message: Str {
  unknown_command | "I don't know that command. Type \"help\" for the list."
  extra_words     | "That command takes nothing after it."
  bad_shares      | "Give three shares, as in \"spend 2 1 1\", or add a fourth for the chest."
  comma_in_share  | "Write shares without commas, as in \"spend 1000 500 500\"."
  huge_share      | "Shares are only proportions. Keep each one to a million or less."
  no_shares       | "The taxes have to go somewhere. Make at least one share more than 0."
  bad_villages    | "Name some villages, by their first letters if you like, or say \"all\"."
}

// An abbreviation means the first of these that it fits, so "c" is "calm".
type Verb =
  | next
  | spend
  | calm
  | watch
  | evacuate
  | pledge
  | unpledge
  | look
  | visit
  | census
  | chronicle
  | guide
  | help

pub fn parse(line: Str) -> Command {
  if line.is_blank() { return :next }
  lowered = line.lower_ascii().replace(",", " ")
  words = lowered.words().list()
  first = words.first() else fail Mistake.unknown_command
  rest = words[1..]

  // Ending the game takes a whole word, so that a slip of the finger can't do it.
  if first == "resign" or first == "quit" { return alone(:resign, rest) }
  verb =
    Verb.all.first_where(verb => verb.name.starts_with(first)) else fail Mistake.unknown_command
  match verb {
    :next => alone(:next, rest)
    :spend if has_comma_in_a_number(line) => fail Mistake.comma_in_share
    :spend => :spend(parse_shares(rest))
    :calm => :warn(:calm, parse_villages(rest))
    :watch => :warn(:watch, parse_villages(rest))
    :evacuate => :warn(:evacuate, parse_villages(rest))
    :pledge => :pledge(true, parse_villages(rest))
    :unpledge => :pledge(false, parse_villages(rest))
    :look => alone(:look, rest)
    :visit => :visit(parse_villages(rest))
    :census => alone(:census, rest)
    :chronicle => alone(:chronicle, rest)
    :guide => alone(:guide, rest)
    :help => alone(:help, rest)
  }
}

fn alone(take command: Command, rest: [Str]) -> Command {
  if not rest.is_empty() { fail Mistake.extra_words }
  command
}

// Commas separate words, so "1,000" would otherwise be read as two shares.
fn has_comma_in_a_number(line: [u8]) -> Bool {
  for at in 1..line.size - 3 {
    if line[at] == ','
        and line[at - 1].is_digit()
        and line[at + 1..at + 4].all(it => it.is_digit()) {
      return true
    }
  }

  false
}

fn parse_shares(words: [Str]) -> Shares {
  if words.size is not (3 | 4) { fail Mistake.bad_shares }
  (instruments, roads, boats) =
    (parse_share(words[0]), parse_share(words[1]), parse_share(words[2]))
  chest = if words.size == 4 { parse_share(words[3]) } else { 0 }
  if instruments + roads + boats + chest == 0 { fail Mistake.no_shares }
  Shares { instruments, roads, boats, chest }
}

fn parse_share(word: Str) -> Share {
  if not word.bytes.all(byte => byte.is_digit()) { fail Mistake.bad_shares }
  number = word.to_int() else fail Mistake.huge_share
  Share.of(number) else fail Mistake.huge_share
}

fn parse_villages(words: [Str]) -> List<Village> {
  if words is ["all"] { return copy Village.all }
  if words.is_empty() { fail Mistake.bad_villages }
  var named = List<Village>()
  for word in words {
    village =
      Village.all.first_where(it => it.name.starts_with(word)) else fail Mistake.bad_villages
    named.push_unique(village)
  }

  named
}
