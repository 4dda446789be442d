// Keeps just the words that fit a proto-language.
import ../proto { Proto }
import ../spelling { AnyWord }
import ./acceptor { Acceptor }
import ./budget { Budget }
import ./readings { Readings }
import ./sieve { sifted }

pub fn fitting(words: Acceptor, proto: Proto, edit budget: Budget) -> Acceptor {
  claim every word: AnyWord {
    if succeeds {
      result.accepts(word.sounds) == (words.accepts(word.sounds) and proto.allows(word.sounds))
    }
  }

  var readings = Readings(proto)
  sifted(words, edit readings, edit budget)
}
