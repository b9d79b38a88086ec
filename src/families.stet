// Draws the island's families from the seed.
import random
import ./household { Family }
import ./villages { Village }

const founding_names: List<Text> = names_in("""
  Abreu Amaral Baptista Barone Borges Cabral Caruso Conti Costa Duarte Esposito Faria Ferro Furtado
  Gallo Greco Leone Lima Machado Marino Medeiros Moniz Pacheco Rego Rizzo Russo Serra Silva Teixeira
  Vitale
  """)

const settlers_names: List<Text> = names_in("""
  Aalto Bakker Brennan Castell Dubois Eriksen Farrow Haddad Holm Ivanov Jansen Kaplan Keane Lind
  Mbeki Moreau Nakamura Novak Okafor Olsen Petrov Quinn Rahman Sato Tanaka Ulrich Varga Weber Yilmaz
  Zeller
  """)

fn names_in(text: Str) -> List<Text> { text.words().map(word => "{word}") }

// The volcano draws from stream 0, and each of these has a stream of its own.
const founders_stream = 1
const settlers_streams = 100

// Each village has one family of each old name. The villages take turns in the list, which is also
// the order of boarding, so that none has first call on the boats.
pub fn founders(seed: u64) -> List<Family> {
  var rng = random.stream(seed, founders_stream), families = List<Family>()
  for name in rng.sample(founding_names, founding_names.size) {
    for village in Village.all { families.push(draw_family(edit rng, name, village)) }
  }

  families
}

// Two families arrive before each council but the first.
pub fn settlers(seed: u64, year: Int) -> List<Family> {
  require 2 <= year <= settlers_names.size / 2 + 1

  var rng = random.stream(seed, settlers_streams + year), families = List<Family>()
  for name in settlers_names[2 * (year - 2)..2 * (year - 1)] {
    village = Village.all[rng.below(Village.all.size)]
    families.push(draw_family(edit rng, name, village))
  }

  families
}

fn draw_family(edit rng: random.Rng, name: Str, village: Village) -> Family {
  Family {
    name,
    village,
    members: rng.between(1, 4) + rng.between(0, 3),
    roots: rng.between(15, 85),
    stake: rng.between(10, 35),
  }
}
